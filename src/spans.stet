// Compares two versions of a sentence, word by word. One of them may be in several parts.
import ./differences { Difference, Regrouping }
import ./quotes { Straightened, straight }
import ./words

// The same stretch of both statements. Either side may be empty. Even an unchanged span's sides
// can differ, in the style of their marks.
pub data Span { last: Text, draft: Text, regrouping: Regrouping? = none }

pub fn Span.is_changed(self) -> Bool { not quotes.are_alike(@last, @draft) }
pub fn Span.is_spacing(self) -> Bool { words.is_spacing(@last) and words.is_spacing(@draft) }

pub fn last_text(spans: [Span]) -> Text {
  claim result == last_of(spans)

  spans.map(span => span.last[..]).join("")
}

pub fn draft_text(spans: [Span]) -> Text {
  claim result == draft_of(spans)

  spans.map(span => span.draft[..]).join("")
}

pub fn draft_size(spans: [Span]) -> Size {
  claim result == draft_of(spans).size

  spans.sum(span => span.draft.size)
}

pub spec fn last_of(spans: [Span]) -> [u8] { spans.flat_map(span => span.last.bytes) }
pub spec fn draft_of(spans: [Span]) -> [u8] { spans.flat_map(span => span.draft.bytes) }

pub spec fn are_unchanged(spans: [Span]) -> Bool {
  every span in spans { straight(span.last) == straight(span.draft) }
}

pub proof fn unchanged_sides_are_alike(spans: [Span]) {
  claim not is_continuation_byte(last_of(spans), 0) and not is_continuation_byte(draft_of(spans), 0)
  claim if are_unchanged(spans) { straight(last_of(spans)) == straight(draft_of(spans)) }

  final = spans.last() else return
  front = spans[..spans.size - 1]
  unchanged_sides_are_alike(front)
  quotes.straight_join(last_of(front), final.last)
  quotes.straight_join(draft_of(front), final.draft)
}

// Returns unchanged and changed spans by turns. The first and the last are unchanged, and may be
// empty.
pub fn compare(last: Str, draft: Str) -> List<Span> {
  claim last_of(result) == last and draft_of(result) == draft
  claim if straight(last) == straight(draft) { are_unchanged(result) }

  var spans = List<Span>(), last_at: Size = 0, draft_at: Size = 0
  for found in differences_as_written(last, draft) {
    invariant last_at <= last.size and last_of(spans) == last.bytes[..last_at]
    invariant draft_at <= draft.size and draft_of(spans) == draft.bytes[..draft_at]

    spans.push(Span {
      last: last[last_at..found.last.start],
      draft: draft[draft_at..found.draft.start],
    })

    spans.push(Span {
      last: found.last.text_in(last),
      draft: found.draft.text_in(draft),
      regrouping: found.regrouping,
    })

    (last_at, draft_at) = (found.last.end, found.draft.end)
  }

  spans.push(Span { last: last[last_at..], draft: draft[draft_at..] })
  spans
}

// Counts the words that a comparison strikes or adds. Punctuation isn't counted.
pub fn marked_words(last: Str, draft: Str) -> Int {
  differences_as_written(last, draft).sum(found => {
    words.count(found.last.text_in(last)) + words.count(found.draft.text_in(draft))
  })
}

// Finds the differences as if all marks were straight, and places them in the texts as they are.
fn differences_as_written(last: Str, draft: Str) -> List<Difference> {
  if quotes.are_alike(last, draft) { return [] }

  (before, after) = (Straightened(last), Straightened(draft))
  differences.find(before.text, after.text).map(found => {
    Difference {
      ..found,
      last: before.in_original(found.last),
      draft: after.in_original(found.draft),
    }
  })
}
