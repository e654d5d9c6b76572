// Cuts and pastes whole sentences, which is how one is moved.
import ./changes { Revision }
import ./comparison { Padding }
import ./extent { Extent }
import ./gaps
import ./line_break { LineBreak }
import ./sentences

pub fn sentence_at(draft: Str, caret: Size) -> Extent? {
  sentences.split(draft).first_where(sentence => sentence.start <= caret <= sentence.end)
}

// Returns the draft without the caret's sentence, and that sentence. Of the gaps around it, the
// wider break stays, so that paragraphs don't run together.
pub fn cut(draft: Str, caret: Size) -> (Revision, Text)? {
  all = sentences.split(draft)
  index = try all.find_where(sentence => sentence.start <= caret <= sentence.end)
  sentence = all[index]
  before = sentences.gap_before(draft, all, index)
  after = sentences.gap_before(draft, all, index + 1)
  ends_paragraph = index + 1 == all.size
    or gaps.line_breaks(after.text_in(draft)) > gaps.line_breaks(before.text_in(draft))
  (start, end) = if index > 0 and ends_paragraph {
    (before.start, sentence.end)
  } else {
    (sentence.start, after.end)
  }

  (Revision { text: draft[..start] + draft[end..], caret: start }, sentence.text_in(draft))
}

// Pastes before the sentence that starts at the caret, or else after the one that the caret is in.
pub fn paste(draft: Str, caret: Size, sentence: Str, breaks: LineBreak) -> Revision {
  require sentences.is_one(sentence)

  (at, padding) = match sentence_at(draft, caret) {
    some(other) if other.start == caret => (caret, Padding { before: "", after: " " })
    some(other) => (other.end, Padding { before: " ", after: "" })
    none => (caret, Padding { before: "", after: "" })
  }

  changes.insert_sentence(draft, at, sentence, padding, breaks)
}
