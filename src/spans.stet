// Compares two versions of a sentence, word by word.
import diff
import ./extent { Extent }
import ./words

// The same stretch of both statements. Either side may be empty.
pub data Span { last: Text, draft: Text }

pub fn Span.is_changed(self) -> Bool { @last != @draft }
pub fn Span.is_spacing(self) -> Bool { words.is_spacing(@last) and words.is_spacing(@draft) }

pub fn last_text(spans: [Span]) -> Text {
  claim result == last_of(spans)

  spans.map(span => span.last[..]).join("")
}

pub fn draft_text(spans: [Span]) -> Text {
  claim result == draft_of(spans)

  spans.map(span => span.draft[..]).join("")
}

pub spec fn last_of(spans: [Span]) -> [u8] { spans.flat_map(span => span.last.bytes) }
pub spec fn draft_of(spans: [Span]) -> [u8] { spans.flat_map(span => span.draft.bytes) }

pub spec fn are_unchanged(spans: [Span]) -> Bool {
  claim if result { last_of(spans) == draft_of(spans) }

  every span in spans { span.last == span.draft }
}

// Where the two versions differ.
type Difference { last: Extent, draft: Extent }

// Returns unchanged and changed spans by turns. The first and the last are unchanged, and may be
// empty.
pub fn compare(last: Str, draft: Str) -> List<Span> {
  claim last_of(result) == last and draft_of(result) == draft
  claim if last == draft { are_unchanged(result) }

  var spans = List<Span>(), last_at: Size = 0, draft_at: Size = 0
  for found in differences(last, draft) {
    invariant last_at <= last.size and last_of(spans) == last.bytes[..last_at]
    invariant draft_at <= draft.size and draft_of(spans) == draft.bytes[..draft_at]

    spans.push(Span {
      last: last[last_at..found.last.start],
      draft: draft[draft_at..found.draft.start],
    })

    spans.push(Span { last: found.last.text_in(last), draft: found.draft.text_in(draft) })
    (last_at, draft_at) = (found.last.end, found.draft.end)
  }

  spans.push(Span { last: last[last_at..], draft: draft[draft_at..] })
  spans
}

// White space is kept out of the diff, so that neighboring changed words make one difference.
fn differences(last: Str, draft: Str) -> List<Difference> {
  var found = List<Difference>(), last_at: Size = 0, draft_at: Size = 0
  if last == draft { return found }

  ends =
    (Extent { start: last.size, end: last.size }, Extent { start: draft.size, end: draft.size })
  for (in_last, in_draft) in common_words(last, draft) + [ends] {
    between = Difference {
      last: Extent { start: last_at, end: in_last.start },
      draft: Extent { start: draft_at, end: in_draft.start },
    }

    if between.narrowed(last, draft) is some(difference) { add(edit found, difference, last) }
    (last_at, draft_at) = (in_last.end, in_draft.end)
  }

  found
}

// Joins two differences if there's only punctuation between them, since that matches by chance.
fn add(edit found: List<Difference>, next: Difference, last: Str) {
  if found.last() is some(open) and not words.has_word(last[open.last.end..next.last.start]) {
    found[found.size - 1] = Difference {
      last: Extent { start: open.last.start, end: next.last.end },
      draft: Extent { start: open.draft.start, end: next.draft.end },
    }
  } else {
    found.push(next)
  }
}

fn common_words(last: Str, draft: Str) -> List<(Extent, Extent)> {
  (last_words, draft_words) = (words.split(last), words.split(draft))
  changes = diff.items(
    last_words.map(word => word.text_in(last)),
    draft_words.map(word => word.text_in(draft)),
  )
  changes.filter_map(change => {
    if change is :same(before, after) { (last_words[before], draft_words[after]) } else { none }
  })
}

// Leaves out the white space that both sides begin or end with. Returns none if they're equal.
fn Difference.narrowed(self, last: Str, draft: Str) -> Difference? {
  (before, after) = (@last.text_in(last), @draft.text_in(draft))
  if before == after { return none }

  leading = common_spacing(before.char_list(), after.char_list())
  trailing = common_spacing(
    before[leading..].char_list().reversed(),
    after[leading..].char_list().reversed(),
  )
  Difference {
    last: Extent { start: @last.start + leading, end: @last.end - trailing },
    draft: Extent { start: @draft.start + leading, end: @draft.end - trailing },
  }
}

// Returns the size in bytes of the white space that both lists begin with.
fn common_spacing(first: [Char], second: [Char]) -> Size {
  var size: Size = 0
  for index, char in first {
    if not char.is_space() or second.get(index) != char { break }
    size += char.utf8_size()
  }

  size
}
