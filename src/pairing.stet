// Decides which sentence of the last statement became which sentence of the draft.
import diff
import graph
import ./sections { Section }
import ./singles { Candidate, Singles }
import ./spans

// A sentence's position in each statement.
pub data Link { last: Size, draft: Size }

// No sentence is in two links. Both lists are in the draft's order, and `in_place` is in the last
// statement's order too.
pub data Pairing { in_place: List<Link>, moved: List<Link> }

// Pairs the surest matches first: like sentences in one section, then those wherever they are, and
// last those that were greatly lengthened or shortened, which count only if they stayed in place.
pub fn pair(last: [Str], draft: [Str], sections: [Section]) -> Pairing {
  claim if last == draft {
    result.moved.is_empty()
      and result.in_place.size == last.size
      and every position, link in result.in_place {
        link.last == position and link.draft == position
      }
  }

  // The diff would find this too, but it isn't proved to.
  if last == draft {
    return Pairing {
      in_place: List.filled_by(last.size, at => Link { last: at, draft: at }),
      moved: [],
    }
  }

  settled = if sections.size > 1 {
    sections.flat_map(one => links_in(one, last, draft))
  } else {
    []
  }

  (alike, unpaired) = with_all_alike(settled, last, draft)

  (links, anchors) = with_neighbors_in_place(alike, last, draft, sections)
  is_anchor = Set.of(anchors)
  moved = links.filter(link => not is_anchor.has(link)).sorted_by(link => link.draft)

  nearby = unpaired.best_free(links, found => fits_between(anchors, found.link))
  in_place = anchors + longest_in_order(nearby.map(found => found.link))

  Pairing { in_place: in_place.sorted_by(link => link.draft), moved }
}

fn links_in(section: Section, last: [Str], draft: [Str]) -> List<Link> {
  (before, after) = (section.last, section.draft)
  (links, _) = with_all_alike([], last[before.start..before.end], draft[after.start..after.end])
  links.map(link => Link { last: before.start + link.last, draft: after.start + link.draft })
}

// Keeps the settled links, and adds others until no two like sentences are both without one.
fn with_all_alike(settled: [Link], last: [Str], draft: [Str]) -> (List<Link>, Singles) {
  (likest, _) = with_likest(settled, last, draft)

  // Choosing other copies can free some sentences, which then look for a partner again.
  with_likest(with_copies_in_place(likest, settled, last, draft), last, draft)
}

// Adds links between identical sentences, and then between similar ones.
fn with_likest(settled: [Link], last: [Str], draft: [Str]) -> (List<Link>, Singles) {
  links = equal_links(ids_of(settled, last, draft), last.size)
  unpaired = Singles(last, draft, links, longest_in_order(links))
  (links + uncrossed(unpaired.best_free(links, found => found.is_similar()), unpaired), unpaired)
}

// A sentence that's repeated may have been linked by the wrong copy, which would look like a move.
// So this puts the sentences that are linked, or are copies, in one family, and links the members
// of each family again, in order. Two members needn't be alike, and then they stay unlinked.
fn with_copies_in_place(links: [Link], settled: [Link], last: [Str], draft: [Str]) -> List<Link> {
  var families = graph.UnionFind()
  for link in links { _ = families.union(link.last, last.size + link.draft) }
  ids = ids_of(settled, last, draft)
  for member, id in ids { _ = families.union(member, ids.size + id) }

  was_linked = Set.of(links)
  equal_links(List.filled_by(ids.size, member => families.find(member)), last.size)
    .filter(link => was_linked.has(link) or singles.are_similar(last[link.last], draft[link.draft]))
}

// Gives each sentence an id, with the draft's last. Those with the same text have the same one,
// except that the ends of a settled link have one that no other sentence has.
fn ids_of(settled: [Link], last: [Str], draft: [Str]) -> List<Size> {
  all = last + draft
  var firsts = Map<Text, Size>()
  var ids = List.filled_by(all.size, position => firsts.get_or_insert(all[position], position))
  for index, link in settled {
    (ids[link.last], ids[last.size + link.draft]) = (ids.size + index, ids.size + index)
  }

  ids
}

// Links sentences with equal ids, keeping as many as possible in order. The draft's ids come after
// the last statement's.
fn equal_links(ids: [Size], last_count: Size) -> List<Link> {
  (last, draft) = (ids[..last_count], ids[last_count..])
  var links = List<Link>(), removed = Map<Size, Deque<Size>>(), added = List<Size>()
  for change in diff.items(last, draft) {
    match change {
      :same(before, after) => links.push(Link { last: before, draft: after })
      :removed(before) => removed.get_or_insert(last[before], Deque()).push_back(before)
      :added(after) => added.push(after)
    }
  }

  for after in added {
    edit copies = removed.get(draft[after]) else continue
    if copies.pop_front() is some(before) { links.push(Link { last: before, draft: after }) }
  }

  links
}

// Where two links cross, swaps their partners if those would match just as well.
fn uncrossed(take chosen: List<Candidate>, unpaired: Singles) -> List<Link> {
  loop {
    var has_swapped = false
    for i in 0..chosen.size {
      var in_common = List<Int>()
      for j in 0..i {
        (one, other) = (chosen[i].link, chosen[j].link)
        if (one.last < other.last) == (one.draft < other.draft) { continue }

        if in_common.is_empty() { in_common = unpaired.in_common(one.last) }
        first = unpaired.candidate(Link { ..one, draft: other.draft }, in_common[other.draft])
          else continue
        if not first.is_similar() { continue }
        second = unpaired.weigh(Link { ..other, draft: one.draft }) else continue
        if not second.is_similar() { continue }
        if first.likeness + second.likeness < chosen[i].likeness + chosen[j].likeness { continue }
        (chosen[i], chosen[j]) = (first, second)
        has_swapped = true
      }
    }

    if not has_swapped { return chosen.map(found => found.link) }
  }
}

// Where two neighbors are linked crosswise, links them in place if that marks no more words. Also
// returns the anchors, which are the links that haven't moved.
fn with_neighbors_in_place(
  found: [Link],
  last: [Str],
  draft: [Str],
  sections: [Section],
) -> (List<Link>, List<Link>) {
  // A heading keeps its partner, and so no link leaves its section.
  (last_starts, draft_starts) =
    (Set.of(sections.map(one => one.last.start)), Set.of(sections.map(one => one.draft.start)))
  var links = found.sorted_by(link => link.draft), loosely_alike = List<Size>()
  for at in 1..links.size {
    (one, other) = (links[at - 1], links[at])
    if one.last != other.last + 1 or other.draft != one.draft + 1 { continue }
    if last_starts.has(one.last) or draft_starts.has(other.draft) { continue }

    // Two that merely changed places have moved, even if only punctuation tells them apart.
    if [one, other].all(link => last[link.last] == draft[link.draft]) { continue }

    in_place = exchanged(one, other)
    weighed = in_place.filter_map(link => singles.weigh_alone(last[link.last], draft[link.draft]))
    if weighed.size < 2
        or marked_words(in_place, last, draft) > marked_words([one, other], last, draft) {
      continue
    }

    (links[at - 1], links[at]) = (in_place[0], in_place[1])
    if not weighed.all(candidate => candidate.is_similar()) { loosely_alike.push(at) }
  }

  // Half of the shorter one's words isn't enough for two that have moved together.
  anchors = longest_in_order(links)
  is_anchor = Set.of(anchors)
  for at in loosely_alike {
    if is_anchor.has(links[at]) { continue }
    crosswise = exchanged(links[at - 1], links[at])
    (links[at - 1], links[at]) = (crosswise[0], crosswise[1])
  }

  (links, anchors)
}

fn exchanged(one: Link, other: Link) -> [Link; 2] {
  [Link { ..one, last: other.last }, Link { ..other, last: one.last }]
}

fn marked_words(links: [Link], last: [Str], draft: [Str]) -> Int {
  links.sum(link => spans.marked_words(last[link.last], draft[link.draft]))
}

// Whether a link lies between the same two anchors in both statements.
fn fits_between(anchors: [Link], link: Link) -> Bool {
  anchors.partition_point(anchor => anchor.last < link.last)
    == anchors.partition_point(anchor => anchor.draft < link.draft)
}

// Returns as many links as possible that are in the same order in both statements, so that as few
// as possible count as moved. This is patience sorting: `ends[n]` is the link that best ends a
// chain of n + 1.
fn longest_in_order(links: [Link]) -> List<Link> {
  ordered = links.sorted_by(link => link.draft)
  var ends = List<Size>(), previous = List<Size?>()
  for index, link in ordered {
    length = ends.partition_point(end => ordered[end].last < link.last)
    previous.push(ends.get(length - 1))
    if length == ends.size { ends.push(index) } else { ends[length] = index }
  }

  var chain = List<Link>(), next: Size? = ends.last()
  while next is some(index) {
    chain.push(ordered[index])
    next = previous[index]
  }

  chain.reversed()
}
