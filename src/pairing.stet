// Decides which sentence of the last statement became which sentence of the draft.
import diff
import ./words

// A sentence's position in each statement.
pub data Link { last: Size, draft: Size }

// No sentence is in two links. Both lists are in the draft's order, and `in_place` is in the last
// statement's order too.
pub data Pairing { in_place: List<Link>, moved: List<Link> }

// A sentence that has no partner yet, with its distinct words and their total weight.
type Single { position: Size, words: Set<Text>, weight: Int }

// Two singles that might be paired. `likeness` is the share of their words' weight that's in both.
type Candidate { link: Link, likeness: F64 }

// Pairs the surest matches first: identical sentences, then similar ones wherever they are, and
// last those that were greatly lengthened or shortened, which count only if they stayed in place.
pub fn pair(last: [Str], draft: [Str]) -> Pairing {
  var links = identical_links(last, draft)
  candidates = best_first(
    singles(last, Set.of(links.map(link => link.last))),
    singles(draft, Set.of(links.map(link => link.draft))),
  )
  add_free(edit links, candidates, candidate => candidate.likeness >= 0.5)

  anchors = longest_in_order(links)
  is_anchor = Set.of(anchors)
  moved = links.filter(link => not is_anchor.has(link)).sorted_by(link => link.draft)

  sure_count = links.size
  add_free(edit links, candidates, candidate => fits_between(anchors, candidate.link))
  in_place = anchors + longest_in_order(links[sure_count..])

  Pairing { in_place: in_place.sorted_by(link => link.draft), moved }
}

// The diff goes first, so that a sentence that's repeated is paired with the copy in its own place.
fn identical_links(last: [Str], draft: [Str]) -> List<Link> {
  var links = List<Link>(), removed = Map<Text, Deque<Size>>(), added = List<Size>()
  for change in diff.items(last, draft) {
    match change {
      :same(before, after) => links.push(Link { last: before, draft: after })
      :removed(before) => removed.get_or_insert(last[before], Deque()).push_back(before)
      :added(after) => added.push(after)
    }
  }

  for after in added {
    edit copies = removed.get(draft[after]) else continue
    if copies.pop_front() is some(before) { links.push(Link { last: before, draft: after }) }
  }

  links
}

// Short words, such as "the" and "of", say less about which sentence this is.
fn word_weight(word: Str) -> Int {
  if word.char_count() <= 3 { 1 } else { 2 }
}

fn singles(sentences: [Str], paired: Set<Size>) -> List<Single> {
  var found = List<Single>()
  for position, sentence in sentences {
    if paired.has(position) { continue }
    distinct = Set.of(words.keys(sentence).filter(key => words.is_word(key)))
    weight = distinct.keys().sum(word => word_weight(word))
    found.push(Single { position, words: distinct, weight })
  }

  found
}

// Lists each two sentences that share at least half of the shorter one. Of those that are equally
// alike, the nearest come first.
fn best_first(last: [Single], draft: [Single]) -> List<Candidate> {
  var users = Map<Text, List<Size>>()
  for index, single in last {
    for word in single.words { users.get_or_insert(word, []).push(index) }
  }

  var candidates = List<Candidate>()
  for after in draft {
    var in_common = List.filled(last.size, 0)
    for word in after.words {
      indexes = users.get(word) else continue
      weight = word_weight(word)
      for index in indexes { in_common[index] += weight }
    }

    for index, before in last {
      common = in_common[index]
      if common == 0 or 2 * common < min(before.weight, after.weight) { continue }
      candidates.push(Candidate {
        link: Link { last: before.position, draft: after.position },
        likeness: F64(2 * common) / F64(before.weight + after.weight),
      })
    }
  }

  candidates.sort_by(found => (-found.likeness, (found.link.last - found.link.draft).abs()))
  candidates
}

// Adds each acceptable candidate whose sentences are both still without a partner.
fn add_free(edit links: List<Link>, candidates: [Candidate], accepts: fn(Candidate) -> Bool) {
  var last_taken = Set.of(links.map(link => link.last))
  var draft_taken = Set.of(links.map(link => link.draft))
  for candidate in candidates {
    link = candidate.link
    if last_taken.has(link.last) or draft_taken.has(link.draft) { continue }
    if not accepts(candidate) { continue }
    last_taken.add(link.last)
    draft_taken.add(link.draft)
    links.push(link)
  }
}

// Whether a link lies between the same two anchors in both statements.
fn fits_between(anchors: [Link], link: Link) -> Bool {
  anchors.partition_point(anchor => anchor.last < link.last)
    == anchors.partition_point(anchor => anchor.draft < link.draft)
}

// Returns as many links as possible that are in the same order in both statements, so that as few
// as possible count as moved. This is patience sorting: `ends[n]` is the link that best ends a
// chain of n + 1.
fn longest_in_order(links: [Link]) -> List<Link> {
  ordered = links.sorted_by(link => link.draft)
  var ends = List<Size>(), previous = List<Size?>()
  for index, link in ordered {
    length = ends.partition_point(end => ordered[end].last < link.last)
    previous.push(ends.get(length - 1))
    if length == ends.size { ends.push(index) } else { ends[length] = index }
  }

  var chain = List<Link>(), next: Size? = ends.last()
  while next is some(index) {
    chain.push(ordered[index])
    next = previous[index]
  }

  chain.reversed()
}
