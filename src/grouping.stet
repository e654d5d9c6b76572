// Finds the sentences that were split or joined. One sentence of a pair, the *whole*, may go with
// several neighbors in the other statement, its *parts*.
import ./extent { Extent }
import ./pairing { Link }
import ./sentences { Sentence }
import ./singles { full_weight, word_weight }
import ./words

// The parts of a split are in the draft, and those of a join are in the last statement.
pub type Way = split | joined

// The positions of a pair's sentences in each statement.
pub data Group { last: Extent, draft: Extent }

// An unpaired sentence that qualifies as a further part of the pair at `index`, for as long as that
// is still `group`.
type Offer { index: Size, group: Group, way: Way, position: Size, brings: Int }

// Returns each link's pair, with the unpaired sentences that it takes in as further parts.
pub fn gather(links: [Link], last: [Sentence], draft: [Sentence]) -> List<Group> {
  // Each pair keeps its two sentences, and has parts in one statement at most.
  claim are_grown_from(result, links)

  // No sentence is in two pairs, if none was before.
  claim if are_apart(links) { share_nothing(result) }

  // Where every sentence is paired in its own place, there's nothing to take in.
  spec is_complete = links.size == last.size
    and links.size == draft.size
    and every at, link in links { link.last == at and link.draft == at }
  claim if is_complete {
    every group in result { group.last.size() == 1 and group.draft.size() == 1 }
  }

  var groups = links.map(link => Group { last: only(link.last), draft: only(link.draft) })
  var taken = Taken { last: List.filled(last.size, false), draft: List.filled(draft.size, false) }
  for link in links {
    (taken.last[link.last], taken.draft[link.draft]) = (true, true)
  }

  var offers = Offers { last, draft }
  for index, group in groups { offers.add_neighbors(index, group, taken) }

  while offers.queue.pop(comes_before) is some(offer) {
    invariant if is_complete {
      (every group in groups { group.last.size() == 1 and group.draft.size() == 1 })
        and every at in 0..links.size { taken.last[at] and taken.draft[at] }
    }

    invariant every group in groups {
      covers(taken.last, group.last) and covers(taken.draft, group.draft)
    }

    if groups[offer.index] != offer.group
        or not taken.allows(offer.group, offer.way, offer.position) {
      continue
    }

    groups[offer.index] = offer.group.with_part(offer.way, offer.position)
    taken.add(offer.way, offer.position)
    offers.count_as_brought(offer)
    offers.add_neighbors(offer.index, groups[offer.index], taken)
  }

  groups
}

spec fn are_grown_from(groups: [Group], links: [Link]) -> Bool {
  groups.size == links.size and every index, group in groups {
    group.last.start <= links[index].last < group.last.end
      and group.draft.start <= links[index].draft < group.draft.end
      and (group.last.size() == 1 or group.draft.size() == 1)
  }
}

spec fn are_apart(links: [Link]) -> Bool {
  every i, one in links {
    every j, other in links {
      i == j or (one.last != other.last and one.draft != other.draft)
    }
  }
}

spec fn share_nothing(groups: [Group]) -> Bool {
  every i, one in groups {
    every j, other in groups {
      i == j or not (one.last.overlaps(other.last) or one.draft.overlaps(other.draft))
    }
  }
}

spec fn covers(is_taken: [Bool], positions: Extent) -> Bool {
  positions.end <= is_taken.size and every at in positions.start..positions.end { is_taken[at] }
}

fn only(position: Size) -> Extent { Extent { start: position, end: position + 1 } }

// Returns the side that would be the whole, and the side that would have the parts.
fn Group.sides(self, way: Way) -> (Extent, Extent) {
  if way is :split { (@last, @draft) } else { (@draft, @last) }
}

fn Group.with_part(self, way: Way, position: Size) -> Group {
  (whole, parts) = @sides(way)
  grown = Extent { start: min(parts.start, position), end: max(parts.end, position + 1) }
  if way is :split {
    Group { last: whole, draft: grown }
  } else {
    Group { last: grown, draft: whole }
  }
}

// Whether each sentence of each statement is in a pair.
type Taken { last: List<Bool>, draft: List<Bool> }

// Whether this is an unpaired sentence next to the pair's parts, with just one on the other side.
fn Taken.allows(self, group: Group, way: Way, position: Int) -> Bool {
  (whole, parts) = group.sides(way)
  is_taken = if way is :split { @draft } else { @last }
  whole.size() == 1
    and (position == parts.start - 1 or position == parts.end)
    and is_taken.get(position) == false
}

fn Taken.add(edit self, way: Way, position: Size) {
  if way is :split { @draft[position] = true } else { @last[position] = true }
}

fn comes_before(one: Offer, other: Offer) -> Bool { one.rank() < other.rank() }

fn Offer.rank(self) -> (Int, Bool, Size, Size) {
  (-@brings, @way is :joined, @position, @group.sides(@way).1.start)
}

// A pair's whole is only read once an unpaired sentence is found beside its parts.
type Offers {
  last: [Sentence],
  draft: [Sentence],
  wholes: Map<(Size, Way), Whole> = Map(),
  queue: Heap<Offer> = Heap(),
}

fn Offers.add_neighbors(edit self, index: Size, group: Group, taken: Taken) {
  for way in Way.all {
    (whole, parts) = group.sides(way)
    (here, there) = if way is :split { (@last, @draft) } else { (@draft, @last) }
    for position in [parts.start - 1, parts.end] {
      if not taken.allows(group, way, position) { continue }
      later = there[max(position, parts.start)]

      // The whole may open with this very sentence and gap, and run on for want of a capital or a
      // bullet. Then it's a part in any case, since putting it back would only add a copy.
      is_opening = parts == only(position + 1)
        and here[whole.start].text.starts_with(there[position].text + later.gap)
      if sentences.is_set_apart(later.gap, later.text) and not is_opening { continue }

      gain = @wholes
        .get_or_insert_by(
          (index, way),
          () => Whole(here[whole.start].text, there[parts.start].text),
        )
        .gain_from(there[position].text)
      if gain is none and not is_opening { continue }

      brings = gain else 0
      @queue.push(Offer { index, group, way, position, brings }, comes_before)
    }
  }
}

fn Offers.count_as_brought(edit self, offer: Offer) {
  part = if offer.way is :split { @draft[offer.position] } else { @last[offer.position] }
  edit whole = @wholes.get((offer.index, offer.way)) else panic("an offer's whole has been read")
  whole.in_parts.add_all(words_of(part.text))
}

type Whole { words: Set<Text>, in_parts: Set<Text> }

fn Whole.new(text: Str, first_part: Str) -> Whole {
  Whole { words: words_of(text), in_parts: words_of(first_part) }
}

// Returns the weight of the words that a sentence would bring, or none if it doesn't qualify.
fn Whole.gain_from(self, sentence: Str) -> Int? {
  own = words_of(sentence).keys()
  common = own.filter(word => @words.has(word))
  if 2 * weight(common) < weight(own) { return none }

  brings = weight(common.filter(word => not @in_parts.has(word)))
  too_little = if common.size == own.size { 0 } else { full_weight }
  if brings > too_little { brings } else { none }
}

fn weight(keys: [Text]) -> Int { keys.sum(key => word_weight(key)) }

// Punctuation, an item's label and a footnote's mark aren't words.
fn words_of(sentence: Str) -> Set<Text> {
  bare = sentences.without_mark(sentence).trim_prefix(sentences.label(sentence) else "")
  Set.of(words.keys(bare).filter(key => words.has_word(key)))
}
