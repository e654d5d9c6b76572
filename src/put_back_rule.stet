// What putting a change back has to do to the draft, byte for byte. Only claims use this.
import ./changes { Change }
import ./comparison { Padding, Passage, draft_of }
import ./line_break { LineBreak }
import ./moves { Ends }
import ./spans { Span }
import ./words

// `text` is the draft with this one change undone. Only a whole sentence may then need wider gaps.
pub spec fn holds(passages: [Passage], change: Change, breaks: LineBreak, text: Str) -> Bool {
  if change.span is not none { return is_undone(passages, change, breaks, text) }
  any ends: Ends {
    moves.are_ends(passages, change.passage, ends) and any plain: Text {
      is_undone(passages, change, breaks, plain)
        and is_kept_apart(plain, text, seams(passages, ends, plain.size - draft_of(passages).size))
    }
  }
}

// The places between passages where a sentence left, and where it came back begins and ends. They
// are offsets in the draft once that has grown by this much, and the latest is first.
pub spec fn seams(passages: [Passage], ends: Ends, growth: Int) -> [Int] {
  match (ends.last, ends.draft) {
    (none, none) => []
    (none, some(away)) => [offset(passages, away)]
    (some(home), none) => [offset(passages, home) + growth, offset(passages, home)]
    (some(home), some(away)) => {
      (back, start, end) =
        (offset(passages, home), offset(passages, away), offset(passages, away + 1))
      if home <= away {
        [end + growth, back + end - start + growth, back]
      } else {
        [back + growth, back - (end - start), start]
      }
    }
  }
}

spec fn offset(passages: [Passage], index: Int) -> Int {
  if 0 <= index <= passages.size { draft_of(passages[..index]).size } else { 0 }
}

// Only the gap at each seam may differ.
pub spec fn is_kept_apart(plain: Str, text: Str, places: [Int]) -> Bool {
  seam = places.last() else return plain == text
  any earlier: Text {
    is_kept_apart(plain, earlier, places[..places.size - 1]) and is_respaced(earlier, text, seam)
  }
}

pub spec fn is_respaced(before: Str, after: Str, seam: Int) -> Bool {
  before == after or any at in 0..seam + 1 {
    any gone: Text {
      any gap: Text {
        seam <= at + gone.size and has_new_gap(before, after, at, gone, gap)
      }
    }
  }
}

// The gap is neither closed up, nor left with fewer line breaks.
pub spec fn has_new_gap(before: [u8], after: [u8], at: Int, gone: Str, gap: Str) -> Bool {
  0 <= at <= before.size - gone.size
    and before[at..at + gone.size] == gone
    and after == before[..at] + gap.bytes + before[at + gone.size..]
    and words.is_spacing(gone)
    and words.is_spacing(gap)
    and gap.size > 0
    and gap.count("\n") >= gone.count("\n")
}

// Every other passage is as it was.
pub spec fn is_undone(passages: [Passage], change: Change, breaks: LineBreak, text: [u8]) -> Bool {
  passage = passages.get(change.passage) else return false
  (front, back) = (draft_of(passages[..change.passage]), draft_of(passages[change.passage + 1..]))
  if change.span is some(position) {
    return position < passage.spans().size and any wording: Text {
      is_old_wording(wording, passage.spans(), position)
        and text == front + with_span(passage, position, wording) + back
    }
  }

  match passage {
    :added(..) => text == front + back
    :removed(sentence, padding) => is_inserted(text, front, sentence, back, padding, breaks)
    :moved_away(..) | :moved_here(..) => any from in 0..passages.size {
      any to in 0..passages.size {
        (change.passage == from or change.passage == to)
          and is_moved_back(text, passages, from, to, breaks)
      }
    }
    :spacing(_) | :kept(_) => false
  }
}

// It may only leave out a stop that the draft has right beside it, at a split or a join.
pub spec fn is_old_wording(wording: [u8], parts: [Span], position: Int) -> Bool {
  require 0 <= position < parts.size

  wording == parts[position].last
    or (wording + ['.'] == parts[position].last and has_stop_after(parts, position))
    or (['.'] + wording == parts[position].last and has_stop_before(parts, position))
}

// The next change is a split or a join, and its stop is the very next thing in the draft.
spec fn has_stop_after(parts: [Span], position: Int) -> Bool {
  (some(between), some(next)) = (parts.get(position + 1), parts.get(position + 2)) else return false
  next.regrouping is not none and between.draft.size == 0 and next.draft.get(0) == '.'
}

// This is a split or a join, and the change before it ends with a stop just there in the draft.
spec fn has_stop_before(parts: [Span], position: Int) -> Bool {
  (some(previous), some(between), some(own)) =
    (parts.get(position - 2), parts.get(position - 1), parts.get(position)) else return false
  own.regrouping is not none and between.draft.size == 0 and previous.draft.bytes.last() == '.'
}

pub spec fn with_span(passage: Passage, position: Int, span: [u8]) -> [u8] {
  require 0 <= position < passage.spans().size

  parts = passage.spans()
  wording = spans.draft_of(parts[..position]) + span + spans.draft_of(parts[position + 1..])
  if passage is :moved_here(_, padding, _) { comparison.padded(wording, padding) } else { wording }
}

// The sentence that had moved to `to` is at `from` again, in its new wording.
pub spec fn is_moved_back(
  text: [u8],
  passages: [Passage],
  from: Int,
  to: Int,
  breaks: LineBreak,
) -> Bool {
  some(:moved_away(_, padding, _)) = passages.get(from) else return false
  some(:moved_here(parts, ..)) = passages.get(to) else return false
  (front, back) = if from < to {
    (draft_of(passages[..from]), draft_of(passages[from..to]) + draft_of(passages[to + 1..]))
  } else {
    (draft_of(passages[..to]) + draft_of(passages[to + 1..from]), draft_of(passages[from..]))
  }

  moves.is_move(passages[from], passages[to])
    and is_inserted(text, front, spans.draft_of(parts), back, padding, breaks)
}

// On each side, the sentence has the spacing that it had, or else a space or a blank line.
pub spec fn is_inserted(
  text: [u8],
  front: [u8],
  sentence: [u8],
  back: [u8],
  padding: Padding,
  breaks: LineBreak,
) -> Bool {
  any before in [padding.before[..], " ", breaks.blank_line] {
    any after in [padding.after[..], " ", breaks.blank_line] {
      text == front + before.bytes + sentence + after.bytes + back
    }
  }
}
