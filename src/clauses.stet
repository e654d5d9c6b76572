// Finds which clause of a sentence became which, by the words that they share.
import ./extent { Extent }
import ./sentences
import ./words

// `words` are positions among the sentence's keys. `topic` has those that it's matched by.
pub data Clause { words: Extent, topic: Set<Text> }

// The words of an old clause, and of the new one that it matches.
pub data Match { last: Extent, draft: Extent }

const min_words = 3

// `keys` are the sentence's, and `terms` says where it uses a term of any scale.
pub fn split(sentence: Str, keys: [Text], terms: [Extent]) -> List<Clause> {
  var is_in_term = List.filled(keys.size, false)
  for term in terms {
    for at in term.start..term.end { is_in_term[at] = true }
  }

  // An item's label and a footnote's mark aren't words of any clause.
  label_size = words.split(sentences.label(sentence) else "").size
  mark_size = words.split(sentence[sentences.without_mark(sentence).size..]).size

  var found = List<Clause>(), start: Size = 0, count = 0, topic = Set<Text>()
  for at in label_size..keys.size - mark_size {
    if words.is_joint(keys[at]) {
      if is_in_term[at] or count < min_words { continue }
      found.push(Clause { words: Extent { start, end: at + 1 }, topic })
      (start, count, topic) = (at + 1, 0, Set())
    } else if words.has_word(keys[at]) {
      count += 1
      if not is_in_term[at] { topic.add(keys[at]) }
    }
  }

  found.push(Clause { words: Extent { start, end: keys.size }, topic })
  found
}

pub fn matches(last: [Clause], draft: [Clause]) -> List<Match> {
  // Two clauses match just if each is the other's likest.
  claim every found in result {
    any i, before in last {
      any j, after in draft {
        found == Match { last: before.words, draft: after.words }
          and is_likest(before, draft, j)
          and is_likest(after, last, i)
      }
    }
  }

  claim every i, before in last {
    every j, after in draft {
      if is_likest(before, draft, j) and is_likest(after, last, i) {
        result.has(Match { last: before.words, draft: after.words })
      }
    }
  }

  var found = List<Match>()
  for position, before in last {
    after = draft[likest(before, draft) else continue]
    if likest(after, last) == position {
      found.push(Match { last: before.words, draft: after.words })
    }
  }

  found
}

// The clause shares a word with the one at `position`, and shares fewer with any of the others.
spec fn is_likest(clause: Clause, others: [Clause], position: Int) -> Bool {
  0 <= position < others.size
    and in_common(clause, others[position]) > 0
    and every at, other in others {
      at == position or in_common(clause, other) < in_common(clause, others[position])
    }
}

fn likest(clause: Clause, others: [Clause]) -> Size? {
  claim if result is some(at) { is_likest(clause, others, at) }
  claim every at in 0..others.size {
    if is_likest(clause, others, at) { result == at }
  }

  var best: Size? = none, most = 0
  for at, other in others {
    invariant most >= 0 and every done in 0..at { in_common(clause, others[done]) <= most }
    invariant if best is some(leader) {
      leader < at
        and most > 0
        and in_common(clause, others[leader]) == most
        and every done in 0..at { done == leader or in_common(clause, others[done]) < most }
    }

    invariant most == 0 or any done in 0..at { in_common(clause, others[done]) == most }

    count = in_common(clause, other)
    if count == most { best = none }
    if count > most { (best, most) = (at, count) }
  }

  best
}

fn in_common(first: Clause, second: Clause) -> Size {
  first.topic.count(word => second.topic.has(word))
}
