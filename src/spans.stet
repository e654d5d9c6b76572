// Compares two versions of a sentence, word by word. One of them may be in several parts.
import diff
import ./breaks { Wording }
import ./extent { Extent }
import ./gaps
import ./grouping { Way }
import ./quotes { Straightened, straight }
import ./sentences
import ./words

// Says that a change has a break between two parts, and whether that's a change of its own.
pub data Regrouping { way: Way, is_alone: Bool }

// The same stretch of both statements. Either side may be empty. Even an unchanged span's sides
// can differ, in the style of their marks.
pub data Span { last: Text, draft: Text, regrouping: Regrouping? = none }

pub fn Span.is_changed(self) -> Bool { not quotes.are_alike(@last, @draft) }
pub fn Span.is_spacing(self) -> Bool { words.is_spacing(@last) and words.is_spacing(@draft) }

pub fn last_text(spans: [Span]) -> Text {
  claim result == last_of(spans)

  spans.map(span => span.last[..]).join("")
}

pub fn draft_text(spans: [Span]) -> Text {
  claim result == draft_of(spans)

  spans.map(span => span.draft[..]).join("")
}

pub fn draft_size(spans: [Span]) -> Size {
  claim result == draft_of(spans).size

  spans.sum(span => span.draft.size)
}

pub spec fn last_of(spans: [Span]) -> [u8] { spans.flat_map(span => span.last.bytes) }
pub spec fn draft_of(spans: [Span]) -> [u8] { spans.flat_map(span => span.draft.bytes) }

pub spec fn are_unchanged(spans: [Span]) -> Bool {
  every span in spans { straight(span.last) == straight(span.draft) }
}

pub proof fn unchanged_sides_are_alike(spans: [Span]) {
  claim not is_continuation_byte(last_of(spans), 0) and not is_continuation_byte(draft_of(spans), 0)
  claim if are_unchanged(spans) { straight(last_of(spans)) == straight(draft_of(spans)) }

  final = spans.last() else return
  front = spans[..spans.size - 1]
  unchanged_sides_are_alike(front)
  quotes.straight_join(last_of(front), final.last)
  quotes.straight_join(draft_of(front), final.draft)
}

// Where the two versions differ.
type Difference { last: Extent, draft: Extent, regrouping: Regrouping? = none }

// Returns unchanged and changed spans by turns. The first and the last are unchanged, and may be
// empty.
pub fn compare(last: Str, draft: Str) -> List<Span> {
  claim last_of(result) == last and draft_of(result) == draft
  claim if straight(last) == straight(draft) { are_unchanged(result) }

  var spans = List<Span>(), last_at: Size = 0, draft_at: Size = 0
  for found in differences_as_written(last, draft) {
    invariant last_at <= last.size and last_of(spans) == last.bytes[..last_at]
    invariant draft_at <= draft.size and draft_of(spans) == draft.bytes[..draft_at]

    spans.push(Span {
      last: last[last_at..found.last.start],
      draft: draft[draft_at..found.draft.start],
    })

    spans.push(Span {
      last: found.last.text_in(last),
      draft: found.draft.text_in(draft),
      regrouping: found.regrouping,
    })

    (last_at, draft_at) = (found.last.end, found.draft.end)
  }

  spans.push(Span { last: last[last_at..], draft: draft[draft_at..] })
  spans
}

// Counts the words that a comparison strikes or adds. Punctuation isn't counted.
pub fn marked_words(last: Str, draft: Str) -> Int {
  differences_as_written(last, draft).sum(found => {
    words.count(found.last.text_in(last)) + words.count(found.draft.text_in(draft))
  })
}

// Finds the differences as if all marks were straight, and places them in the texts as they are.
fn differences_as_written(last: Str, draft: Str) -> List<Difference> {
  if quotes.are_alike(last, draft) { return [] }

  (before, after) = (Straightened(last), Straightened(draft))
  differences(before.text, after.text).map(found => {
    Difference {
      ..found,
      last: before.in_original(found.last),
      draft: after.in_original(found.draft),
    }
  })
}

// White space is kept out of the diff, so that neighboring changed words make one difference.
fn differences(last: Str, draft: Str) -> List<Difference> {
  var found = List<Difference>(), last_at: Size = 0, draft_at: Size = 0
  (before, after) = (Wording(last), Wording(draft))
  ends =
    (Extent { start: last.size, end: last.size }, Extent { start: draft.size, end: draft.size })
  for (in_last, in_draft) in common_words(before, after) + [ends] {
    between = Difference {
      last: Extent { start: last_at, end: in_last.start },
      draft: Extent { start: draft_at, end: in_draft.start },
    }

    if between.narrowed(last, draft) is some(difference) { add(edit found, difference, last) }
    (last_at, draft_at) = (in_last.end, in_draft.end)
  }

  // A break's stop is kept out of the diff too, though the whole may have one just there.
  found.retain(difference => difference.last.text_in(last) != difference.draft.text_in(draft))
  found.flat_map(difference => {
    if before.breaks.is_empty() { return difference.around_break(last, after, :split) }
    difference.flipped().around_break(draft, before, :joined).map(piece => piece.flipped())
  })
}

// Parts a lone break and its joint from the rewording on each side. The difference has the whole as
// its `last`, so a join's has to be flipped.
fn Difference.around_break(self, whole: Str, parts: Wording, way: Way) -> List<Difference> {
  inside = parts.breaks_in(@draft)
  if inside.is_empty() { return [self] }

  // A stop that the whole has there too, as after "etc.", is no change.
  shared = common_stop(@last.text_in(whole), @draft.text_in(parts.text))
  larger = Difference {
    last: Extent { ..@last, start: @last.start + shared },
    draft: Extent { ..@draft, start: @draft.start + shared },
    regrouping: Regrouping { way, is_alone: false },
  }

  [lone] = inside else return [larger]
  (in_whole, in_parts) = (gaps.around(larger.last, whole), gaps.around(larger.draft, parts.text))
  joint = lone.joint_in(in_whole.text_in(whole), parts.text[lone.extent.end..in_parts.end])
    else return [larger]
  if joint.could_run_on(in_whole.text_in(whole)) { return [larger] }

  // Nor is it where one abbreviation gave way to another.
  (joint_start, break_start) =
    (in_whole.start + joint.extent.start, max(lone.extent.start, in_parts.start))
  is_stop_kept = whole[in_whole.start..joint_start].ends_with(".")
    and parts.text[break_start..].starts_with(".")
    and sentences.ends_with_abbreviation(parts.text[in_parts.start..break_start])
  stop = if is_stop_kept { 1 } else { 0 }
  own = Difference {
    last: joint.extent.moved_by(in_whole.start),
    draft: Extent { start: break_start + stop, end: lone.extent.end + joint.next_size },
    regrouping: Regrouping { way, is_alone: joint.has_closing },
  }

  front = Difference {
    last: Extent { start: in_whole.start, end: joint_start - stop },
    draft: Extent { start: in_parts.start, end: break_start },
  }

  back = Difference {
    last: Extent { start: own.last.end, end: in_whole.end },
    draft: Extent { start: own.draft.end, end: in_parts.end },
  }

  [front.narrowed(whole, parts.text), own, back.narrowed(whole, parts.text)].filter_map(
    piece => piece
  )
}

// Returns the size of the stop that both texts begin with.
fn common_stop(one: Str, other: Str) -> Size {
  var size: Size = 0
  while one.get(size) is some('.' | '?' | '!') and other.get(size) == one[size] { size += 1 }
  size
}

fn Difference.flipped(self) -> Difference { Difference { ..self, last: @draft, draft: @last } }

// Joins two differences if there's only punctuation between them, since that matches by chance.
fn add(edit found: List<Difference>, next: Difference, last: Str) {
  if found.last() is some(open) and not words.has_word(last[open.last.end..next.last.start]) {
    found[found.size - 1] = Difference {
      last: Extent { start: open.last.start, end: next.last.end },
      draft: Extent { start: open.draft.start, end: next.draft.end },
    }
  } else {
    found.push(next)
  }
}

fn common_words(last: Wording, draft: Wording) -> List<(Extent, Extent)> {
  // A word that opens a part lines up in either case. Otherwise the joint of ", and pay and prices"
  // could be taken for the "and" of ". Pay and prices".
  openers = Set.of(last.openers() + draft.openers())
  changes = if openers.is_empty() {
    diff.items(last.pieces(), draft.pieces())
  } else {
    diff.items(last.folding(openers), draft.folding(openers))
  }

  changes
    .filter_map(change => {
      if change is :same(before, after) { (last.words[before], draft.words[after]) } else { none }
    })
    .filter(((before, after)) => before.text_in(last.text) == after.text_in(draft.text))
}

// Leaves out the white space that both sides begin or end with. Returns none if they're equal.
fn Difference.narrowed(self, last: Str, draft: Str) -> Difference? {
  (before, after) = (@last.text_in(last), @draft.text_in(draft))
  if before == after { return none }

  leading = common_spacing(before.char_list(), after.char_list())
  trailing = common_spacing(
    before[leading..].char_list().reversed(),
    after[leading..].char_list().reversed(),
  )
  Difference {
    last: Extent { start: @last.start + leading, end: @last.end - trailing },
    draft: Extent { start: @draft.start + leading, end: @draft.end - trailing },
  }
}

// Returns the size in bytes of the white space that both lists begin with.
fn common_spacing(first: [Char], second: [Char]) -> Size {
  var size: Size = 0
  for index, char in first {
    if not char.is_space() or second.get(index) != char { break }
    size += char.utf8_size()
  }

  size
}
