// Merges the sentences of both statements, and the gaps between them, into one reading order.
import ./extent { Extent }
import ./gaps
import ./grouping { Group }
import ./pairing { Link }
import ./sections
import ./sentences { Sentence }

// A pair's parts make one step. A move has a step at each end. Moves are numbered from 1, in the
// draft's order.
pub type Role =
  | spacing
  | kept
  | removed
  | added
  | moved_away(number: Int)
  | moved_here(number: Int, original: Extent)

// Takes this many bytes from each statement, starting where the step before it stopped.
pub data Step { role: Role, last_size: Size = 0, draft_size: Size = 0 }

// One statement. `moves` has each move's role and the end of its sentences, by the first of them.
type Side {
  text: Str,
  sentences: List<Extent>,
  unpaired: Role,
  moves: Map<Size, (Role, Size)> = Map(),
}

// What one statement has between two kept sentences: other sentences, each with its size, and a gap
// on each side of each.
type Stretch { gaps: List<Str>, sentences: List<(Role, Size)> }

// Each step takes as much from one statement as from the other.
pub spec fn are_level(found: [Step]) -> Bool {
  every step in found {
    step.role is :spacing | :kept and step.last_size == step.draft_size
  }
}

pub fn steps(last_text: Str, draft_text: Str) -> List<Step> {
  claim if last_text == draft_text { are_level(result) }

  var last = Side(last_text, :removed), draft = Side(draft_text, :added)
  (in_last, in_draft) = (last.with_gaps(), draft.with_gaps())
  paired = pairing.pair(last.texts(), draft.texts(), sections.find(in_last, in_draft))
  groups = grouping.gather(paired.in_place + paired.moved, in_last, in_draft)
  for index, group in groups[paired.in_place.size..] {
    last.moves[group.last.start] = (:moved_away(index + 1), group.last.end)
    draft.moves[group.draft.start] =
      (:moved_here(index + 1, last.extent_of(group.last)), group.draft.end)
  }

  var found = List<Step>(), next = Link { last: 0, draft: 0 }
  end = Group { last: last.end(), draft: draft.end() }
  for index, group in groups[..paired.in_place.size] + [end] {
    invariant if last_text == draft_text {
      next.last == index and next.draft == index and are_level(found)
    }

    before = last.stretch(next.last, group.last.start)
    after = draft.stretch(next.draft, group.draft.start)
    found.append(merge(before, after, is_first: index == 0, is_final: group == end))
    if group == end { break }

    found.push(Step {
      role: :kept,
      last_size: last.extent_of(group.last).size(),
      draft_size: draft.extent_of(group.draft).size(),
    })

    next = Link { last: group.last.end, draft: group.draft.end }
  }

  found
}

fn Side.new(text: Str, unpaired: Role) -> Side {
  from text

  Side { text, sentences: sentences.split(text), unpaired }
}

fn Side.texts(self) -> List<Str> { @sentences.map(sentence => sentence.text_in(@text)) }

fn Side.with_gaps(self) -> List<Sentence> { sentences.with_gaps(@text, @sentences) }

fn Side.end(self) -> Extent { Extent { start: @sentences.size, end: @sentences.size } }

// Returns the bytes that the sentences at these positions cover.
fn Side.extent_of(self, positions: Extent) -> Extent {
  Extent { start: @sentences[positions.start].start, end: @sentences[positions.end - 1].end }
}

fn Side.stretch(self, first: Size, end: Size) -> Stretch {
  claim if first == end {
    result.sentences.is_empty()
      and result.gaps == [sentences.gap_before(@text, @sentences, first).text_in(@text)]
  }

  var stretch = Stretch { gaps: [], sentences: [] }, start = first
  loop {
    stretch.gaps.push(sentences.gap_before(@text, @sentences, start).text_in(@text))
    if start == end { return stretch }

    (role, next) = @moves.get(start) else (@unpaired, start + 1)
    stretch.sentences.push((role, @extent_of(Extent { start, end: next }).size()))
    start = next
  }
}

// One gap of each stretch is the pivot, which both statements have. Each other gap goes with the
// sentence that's between it and the pivot. So a sentence that ends a paragraph takes the space
// before it, and can come or go without disturbing the paragraph break.
fn merge(last: Stretch, draft: Stretch, is_first: Bool, is_final: Bool) -> List<Step> {
  claim if last.sentences.is_empty() and last.gaps.size == 1 and last == draft { are_level(result) }

  if erased_steps(last, draft) is some(erased) { return erased }

  (last_pivot, draft_pivot) = if is_first {
    (0, 0)
  } else if is_final {
    (last.sentences.size, draft.sentences.size)
  } else {
    pivots(last.gaps, draft.gaps)
  }

  gone = last.padded(last_pivot).map(((role, size)) => Step { role, last_size: size })
  come = draft.padded(draft_pivot).map(((role, size)) => Step { role, draft_size: size })
  pivot = spacing(last.gaps[last_pivot], draft.gaps[draft_pivot])
  gone[..last_pivot] + come[..draft_pivot] + [pivot] + gone[last_pivot..] + come[draft_pivot..]
}

// Someone who erases sentences letter by letter often leaves the gaps on both sides of them. The
// sentences then belong between those gaps, and the spacing hasn't changed.
fn erased_steps(last: Stretch, draft: Stretch) -> List<Step>? {
  (final_role, final_size) = try last.sentences.last()
  (opening, closing) = (last.gaps[0], last.gaps[last.sentences.size])
  if not draft.sentences.is_empty() or draft.gaps[0] != opening + closing { return none }

  var gone = last.padded(0).map(((role, size)) => Step { role, last_size: size })
  gone[gone.size - 1] = Step { role: final_role, last_size: final_size }
  [spacing(opening, opening)] + gone + [spacing(closing, closing)]
}

fn spacing(last: Str, draft: Str) -> Step {
  Step { role: :spacing, last_size: last.size, draft_size: draft.size }
}

// Returns each sentence's role, and its size with the gap that goes with it.
fn Stretch.padded(self, pivot: Size) -> List<(Role, Size)> {
  var padded = List<(Role, Size)>()
  for index, (role, size) in @sentences {
    padded.push((role, size + @gaps[if index < pivot { index } else { index + 1 }].size))
  }

  padded
}

// Chooses the widest break that both sides have, or failing that, the widest of each.
fn pivots(last: [Str], draft: [Str]) -> (Size, Size) {
  in_last = last.find_max_by(gap => (draft.has(gap), gaps.line_breaks(gap)))
    else panic("a stretch has a gap")
  in_draft = draft.find_max_by(gap => (gap == last[in_last], gaps.line_breaks(gap)))
    else panic("a stretch has a gap")
  (in_last, in_draft)
}
