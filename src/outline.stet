// Merges the sentences of both statements, and the gaps between them, into one reading order.
import ./extent { Extent }
import ./pairing { Link }
import ./sentences

// A move has a step at each end. Moves are numbered from 1, in the draft's order.
pub type Role =
  | spacing
  | kept
  | removed
  | added
  | moved_away(number: Int)
  | moved_here(number: Int, original: Extent)

// Takes this many bytes from each statement, starting where the step before it stopped.
pub data Step { role: Role, last_size: Size = 0, draft_size: Size = 0 }

// One statement. `roles` says what each sentence is if it isn't kept in place.
type Side { text: Str, sentences: List<Extent>, roles: List<Role> }

// What one statement has between two kept sentences: other sentences, each with its size, and a gap
// on each side of each.
type Stretch { gaps: List<Str>, sentences: List<(Role, Size)> }

// Each step takes as much from one statement as from the other.
pub spec fn are_level(found: [Step]) -> Bool {
  every step in found {
    step.role is :spacing | :kept and step.last_size == step.draft_size
  }
}

pub fn steps(last_text: Str, draft_text: Str) -> List<Step> {
  claim if last_text == draft_text { are_level(result) }

  var last = Side(last_text, :removed), draft = Side(draft_text, :added)
  paired = pairing.pair(last.texts(), draft.texts())
  for index, link in paired.moved {
    last.roles[link.last] = :moved_away(index + 1)
    draft.roles[link.draft] = :moved_here(index + 1, last.sentences[link.last])
  }

  var found = List<Step>(), next = Link { last: 0, draft: 0 }
  end = Link { last: last.sentences.size, draft: draft.sentences.size }
  for index, link in paired.in_place + [end] {
    invariant if last_text == draft_text {
      next.last == index and next.draft == index and are_level(found)
    }

    (before, after) = (last.stretch(next.last, link.last), draft.stretch(next.draft, link.draft))
    found.append(merge(before, after, is_first: index == 0, is_final: link == end))
    if link == end { break }

    found.push(Step {
      role: :kept,
      last_size: last.sentences[link.last].size(),
      draft_size: draft.sentences[link.draft].size(),
    })

    next = Link { last: link.last + 1, draft: link.draft + 1 }
  }

  found
}

fn Side.new(text: Str, role: Role) -> Side {
  from text

  found = sentences.split(text)
  Side { text, roles: List.filled(found.size, role), sentences: found }
}

fn Side.texts(self) -> List<Str> { @sentences.map(sentence => sentence.text_in(@text)) }

fn Side.stretch(self, first: Size, end: Size) -> Stretch {
  claim if first == end {
    result.sentences.is_empty()
      and result.gaps == [sentences.gap_before(@text, @sentences, first).text_in(@text)]
  }

  var stretch = Stretch { gaps: [], sentences: [] }
  for index in first..=end {
    stretch.gaps.push(sentences.gap_before(@text, @sentences, index).text_in(@text))
    if index < end {
      stretch.sentences.push((@roles[index], @sentences[index].size()))
    }
  }

  stretch
}

// One gap of each stretch is the pivot, which both statements have. Each other gap goes with the
// sentence that's between it and the pivot. So a sentence that ends a paragraph takes the space
// before it, and can come or go without disturbing the paragraph break.
fn merge(last: Stretch, draft: Stretch, is_first: Bool, is_final: Bool) -> List<Step> {
  claim if last.sentences.is_empty() and last.gaps.size == 1 and last == draft { are_level(result) }

  if erased_steps(last, draft) is some(erased) { return erased }

  (last_pivot, draft_pivot) = if is_first {
    (0, 0)
  } else if is_final {
    (last.sentences.size, draft.sentences.size)
  } else {
    pivots(last.gaps, draft.gaps)
  }

  gone = last.padded(last_pivot).map(((role, size)) => Step { role, last_size: size })
  come = draft.padded(draft_pivot).map(((role, size)) => Step { role, draft_size: size })
  pivot = spacing(last.gaps[last_pivot], draft.gaps[draft_pivot])
  gone[..last_pivot] + come[..draft_pivot] + [pivot] + gone[last_pivot..] + come[draft_pivot..]
}

// Someone who erases sentences letter by letter often leaves the gaps on both sides of them. The
// sentences then belong between those gaps, and the spacing hasn't changed.
fn erased_steps(last: Stretch, draft: Stretch) -> List<Step>? {
  (final_role, final_size) = try last.sentences.last()
  (opening, closing) = (last.gaps[0], last.gaps[last.sentences.size])
  if not draft.sentences.is_empty() or draft.gaps[0] != opening + closing { return none }

  var gone = last.padded(0).map(((role, size)) => Step { role, last_size: size })
  gone[gone.size - 1] = Step { role: final_role, last_size: final_size }
  [spacing(opening, opening)] + gone + [spacing(closing, closing)]
}

fn spacing(last: Str, draft: Str) -> Step {
  Step { role: :spacing, last_size: last.size, draft_size: draft.size }
}

// Returns each sentence's role, and its size with the gap that goes with it.
fn Stretch.padded(self, pivot: Size) -> List<(Role, Size)> {
  var padded = List<(Role, Size)>()
  for index, (role, size) in @sentences {
    padded.push((role, size + @gaps[if index < pivot { index } else { index + 1 }].size))
  }

  padded
}

// Chooses the widest break that both sides have, or failing that, the widest of each.
fn pivots(last: [Str], draft: [Str]) -> (Size, Size) {
  in_last =
    last.find_max_by(gap => (draft.has(gap), gap.count("\n"))) else panic("a stretch has a gap")
  in_draft = draft.find_max_by(gap => (gap == last[in_last], gap.count("\n")))
    else panic("a stretch has a gap")
  (in_last, in_draft)
}
