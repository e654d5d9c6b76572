// Picks the passages in which to look for chains. That search is slow, and this quick look at the
// changed sentences spares most edits all of it.
import unicode
import ./comparison { Passage }
import ./sentences
import ./words

// Returns none if no sentences can have been regrouped.
pub fn passages_to_read(passages: [Passage]) -> Set<Size>? {
  var found = Set<Size>(), last = List<Text>(), draft = List<Text>()
  for index, passage in passages {
    if not has_change(passage) { continue }
    found.add(index)
    last += bare_sentences(passage.side(:last))
    draft += bare_sentences(passage.side(:draft))
  }

  if not may_be_regrouped(last, draft) { return none }

  var changed_words = Set<Text>()
  for sentence in last + draft {
    for word in sentence.words() { changed_words.add(word) }
  }

  // An unchanged sentence is only read if it could be a copy of a clause in a changed one.
  for index, passage in passages {
    if passage is not :kept(_) | :moved_here(..) or found.has(index) { continue }
    if bare(passage.side(:draft)).words().all(word => changed_words.has(word)) { found.add(index) }
  }

  found
}

fn has_change(passage: Passage) -> Bool {
  passage is :added(..) | :removed(..) or passage.spans().any(span => span.is_changed())
}

// Whether a sentence may end at a new place, or differs only in its case, punctuation or joints.
fn may_be_regrouped(last: [Text], draft: [Text]) -> Bool {
  may_run_on(last, draft) or may_run_on(draft, last) or Set.of(last).has_any(Set.of(draft))
}

// Whether one of these bare sentences begins or ends with a word that one of `others` runs on past.
fn may_run_on(own: [Text], others: [Text]) -> Bool {
  var firsts = Set<Text>(), finals = Set<Text>()
  for one in own {
    firsts.add(one.cut(' ').0)
    finals.add(one.words().last() else continue)
  }

  others.any(other => {
    var previous: Str? = none
    for word in other.words() {
      if previous is some(front) and (finals.has(front) or firsts.has(word)) { return true }
      previous = word
    }

    false
  })
}

fn bare_sentences(side: Str) -> List<Text> {
  sentences.split(side).map(part => bare(part.text_in(side)))
}

// Leaves out case, punctuation and joints. This may read every sentence for each key, which
// `words.keys` would be too slow for.
fn bare(text: Str) -> Text {
  folded = unicode.fold_simple(text) + " "
  var found = "", start: Size = 0
  for (at, char) in unicode.char_indices(folded) {
    if unicode.is_letter(char) or unicode.is_digit(char) { continue }
    if start < at and not words.is_joint(folded[start..at]) {
      found.add(folded[start..at])
      found.push(' ')
    }

    start = at + char.utf8_size()
  }

  found
}
