// Decides which sentence of the last statement became which sentence of the draft.
import diff
import graph
import ./words

// A sentence's position in each statement.
pub data Link { last: Size, draft: Size }

// No sentence is in two links. Both lists are in the draft's order, and `in_place` is in the last
// statement's order too.
pub data Pairing { in_place: List<Link>, moved: List<Link> }

// A sentence that has no partner yet, with its distinct words and their total weight.
type Single { position: Size, words: Set<Text>, weight: Int }

// Two singles that might be paired. `likeness` is the share of their words' weight that's in both.
type Candidate { link: Link, likeness: F64 }

// Pairs the surest matches first: identical sentences, then similar ones wherever they are, and
// last those that were greatly lengthened or shortened, which count only if they stayed in place.
pub fn pair(last: [Str], draft: [Str]) -> Pairing {
  claim if last == draft {
    result.moved.is_empty()
      and result.in_place.size == last.size
      and every position, link in result.in_place {
        link.last == position and link.draft == position
      }
  }

  // The diff would find this too, but it isn't proved to.
  if last == draft {
    return Pairing {
      in_place: List.filled_by(last.size, at => Link { last: at, draft: at }),
      moved: [],
    }
  }

  var links = equal_links(first_copies(last + draft), last.size)
  candidates = best_first(
    singles(last, Set.of(links.map(link => link.last))),
    singles(draft, Set.of(links.map(link => link.draft))),
    longest_in_order(links),
  )
  similar = candidates.filter(candidate => candidate.likeness >= 0.5)
  links += uncrossed(best_free(similar, links), similar)
  links = with_copies_in_place(links, last, draft)

  anchors = longest_in_order(links)
  is_anchor = Set.of(anchors)
  moved = links.filter(link => not is_anchor.has(link)).sorted_by(link => link.draft)

  nearby = candidates.filter(candidate => fits_between(anchors, candidate.link))
  in_place = anchors + longest_in_order(best_free(nearby, links))

  Pairing { in_place: in_place.sorted_by(link => link.draft), moved }
}

// A sentence that's repeated may have been linked by the wrong copy, which would look like a move.
// So this puts the sentences that are linked, or are copies, in one family, and links the members
// of each family again, in order.
fn with_copies_in_place(links: [Link], last: [Str], draft: [Str]) -> List<Link> {
  var families = graph.UnionFind()
  for link in links { _ = families.union(link.last, last.size + link.draft) }
  for position, first in first_copies(last) { _ = families.union(position, first) }
  for position, first in first_copies(draft) {
    _ = families.union(last.size + position, last.size + first)
  }

  equal_links(List.filled_by(last.size + draft.size, member => families.find(member)), last.size)
}

// For each sentence, returns the position of the first one that has the same text.
fn first_copies(sentences: [Str]) -> List<Size> {
  var firsts = Map<Text, Size>()
  List.filled_by(sentences.size, position => firsts.get_or_insert(sentences[position], position))
}

// Links sentences with equal ids, keeping as many as possible in order. The draft's ids come after
// the last statement's.
fn equal_links(ids: [Size], last_count: Size) -> List<Link> {
  (last, draft) = (ids[..last_count], ids[last_count..])
  var links = List<Link>(), removed = Map<Size, Deque<Size>>(), added = List<Size>()
  for change in diff.items(last, draft) {
    match change {
      :same(before, after) => links.push(Link { last: before, draft: after })
      :removed(before) => removed.get_or_insert(last[before], Deque()).push_back(before)
      :added(after) => added.push(after)
    }
  }

  for after in added {
    edit copies = removed.get(draft[after]) else continue
    if copies.pop_front() is some(before) { links.push(Link { last: before, draft: after }) }
  }

  links
}

// Short words, such as "the" and "of", say less about which sentence this is. Punctuation matters
// only where there's nothing else, as in "* * *".
fn word_weight(word: Str) -> Int {
  if not words.has_word(word) { 1 } else if word.char_count() <= 3 { 50 } else { 100 }
}

fn singles(sentences: [Str], paired: Set<Size>) -> List<Single> {
  var found = List<Single>()
  for position, sentence in sentences {
    if paired.has(position) { continue }
    distinct = Set.of(words.keys(sentence))
    weight = distinct.keys().sum(word => word_weight(word))
    found.push(Single { position, words: distinct, weight })
  }

  found
}

// Lists each two sentences that share at least half of the shorter one. Of those that are equally
// alike, the ones that wouldn't pass an anchor come first, and in order, so that no move is made
// up.
fn best_first(last: [Single], draft: [Single], anchors: [Link]) -> List<Candidate> {
  var users = Map<Text, List<Size>>()
  for index, single in last {
    for word in single.words { users.get_or_insert(word, []).push(index) }
  }

  var candidates = List<Candidate>()
  for after in draft {
    var in_common = List.filled(last.size, 0)
    for word in after.words {
      indexes = users.get(word) else continue
      weight = word_weight(word)
      for index in indexes { in_common[index] += weight }
    }

    for index, before in last {
      common = in_common[index]
      if common == 0 or 2 * common < min(before.weight, after.weight) { continue }
      candidates.push(Candidate {
        link: Link { last: before.position, draft: after.position },
        likeness: F64(2 * common) / F64(before.weight + after.weight),
      })
    }
  }

  candidates.sort_by(found => (-found.likeness, not fits_between(anchors, found.link)))
  candidates
}

// Takes each candidate in turn, if its sentences are both still without a partner.
fn best_free(candidates: [Candidate], taken: [Link]) -> List<Link> {
  var last_taken = Set.of(taken.map(link => link.last))
  var draft_taken = Set.of(taken.map(link => link.draft))
  var links = List<Link>()
  for candidate in candidates {
    link = candidate.link
    if last_taken.has(link.last) or draft_taken.has(link.draft) { continue }
    last_taken.add(link.last)
    draft_taken.add(link.draft)
    links.push(link)
  }

  links
}

// Where two links cross, swaps their partners if those would match just as well.
fn uncrossed(take links: List<Link>, candidates: [Candidate]) -> List<Link> {
  likeness = Map.of(candidates, candidate => (candidate.link, candidate.likeness))
  loop {
    var has_swapped = false
    for i in 0..links.size {
      for j in 0..i {
        (one, other) = (links[i], links[j])
        if (one.last < other.last) == (one.draft < other.draft) { continue }
        swapped = (Link { ..one, draft: other.draft }, Link { ..other, draft: one.draft })
        (some(first), some(second)) =
          (likeness.get(swapped.0), likeness.get(swapped.1)) else continue
        if first + second < likeness[one] + likeness[other] { continue }
        (links[i], links[j]) = swapped
        has_swapped = true
      }
    }

    if not has_swapped { return links }
  }
}

// Whether a link lies between the same two anchors in both statements.
fn fits_between(anchors: [Link], link: Link) -> Bool {
  anchors.partition_point(anchor => anchor.last < link.last)
    == anchors.partition_point(anchor => anchor.draft < link.draft)
}

// Returns as many links as possible that are in the same order in both statements, so that as few
// as possible count as moved. This is patience sorting: `ends[n]` is the link that best ends a
// chain of n + 1.
fn longest_in_order(links: [Link]) -> List<Link> {
  ordered = links.sorted_by(link => link.draft)
  var ends = List<Size>(), previous = List<Size?>()
  for index, link in ordered {
    length = ends.partition_point(end => ordered[end].last < link.last)
    previous.push(ends.get(length - 1))
    if length == ends.size { ends.push(index) } else { ends[length] = index }
  }

  var chain = List<Link>(), next: Size? = ends.last()
  while next is some(index) {
    chain.push(ordered[index])
    next = previous[index]
  }

  chain.reversed()
}
