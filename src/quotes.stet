// Reads curly apostrophes and quotation marks as straight ones, since their style isn't compared.
import ./extent { Extent }

const curly_size = 3

pub spec fn straight(text: [u8]) -> [u8] {
  if text.is_empty() { return [] }
  if text.starts_with("‘") or text.starts_with("’") { return ['\''] + straight(text[3..]) }
  if text.starts_with("“") or text.starts_with("”") { return ['"'] + straight(text[3..]) }
  [text[0]] + straight(text[1..])
}

// Texts can be straightened one by one, unless they meet inside a character.
pub proof fn straight_join(front: [u8], back: [u8]) {
  require not is_continuation_byte(back, 0)
  claim straight(front + back) == straight(front) + straight(back)

  if front.size >= 1 { straight_join(front[1..], back) }
  if front.size >= 3 { straight_join(front[3..], back) }
}

// `text` is `original` with straight marks. Those are shorter, so `offsets` says where each of its
// bytes, and then its end, is in the original.
pub type Straightened {
  pub readonly original: Str,
  pub readonly text: Text,
  pub readonly offsets: List<Size>,
}
  claim @text == straight(@original)
  claim @offsets.size == @text.size + 1
    and @offsets[0] == 0
    and @offsets[@text.size] == @original.size
  claim every at, offset in @offsets {
    offset <= @original.size and straight(@original.bytes[offset..]) == @text.bytes[at..]
  }

pub fn Straightened.new(original: Str) -> Straightened {
  from original
  claim result.original == original

  var bytes = List<u8>(), offsets = List<Size>(), at: Size = 0
  bytes.reserve(original.size)
  offsets.reserve(original.size + 1)
  while at < original.size {
    invariant at <= original.size and bytes + straight(original.bytes[at..]) == straight(original)
    invariant offsets.size == bytes.size and (offsets.first() else at) == 0
    invariant every done, offset in offsets {
      offset <= original.size and straight(original.bytes[offset..]) == straight(original)[done..]
    }

    (byte, size) = first_straight(original.bytes[at..])
    bytes.push(byte)
    offsets.push(at)
    at += size
  }

  offsets.push(at)
  text = bytes.into_text() else panic("only whole characters were replaced")
  Straightened { original, text, offsets }
}

// Returns the first byte of a text's straight form, and how many bytes that stands for.
fn first_straight(text: [u8]) -> (u8, Size) {
  require not text.is_empty()
  claim result.1 <= text.size and straight(text) == [result.0] + straight(text[result.1..])

  match text {
    [0xe2, 0x80, 0x98 | 0x99, ..] => ('\'', curly_size)  // ‘ and ’
    [0xe2, 0x80, 0x9c | 0x9d, ..] => ('"', curly_size)   // “ and ”
    else => (text[0], 1)
  }
}

// Returns where a stretch of the straight text is in the original.
pub fn Straightened.in_original(self, extent: Extent) -> Extent {
  Extent { start: @offsets[extent.start], end: @offsets[extent.end] }
}

// Returns a stretch of the straight text, with the marks that it had.
pub fn Straightened.as_written(self, extent: Extent) -> Str {
  claim extent.end <= @text.size and straight(result) == @text.bytes[extent.start..extent.end]

  place = @in_original(extent)
  written = place.text_in(@original)
  proof straight_join(written, @original.bytes[place.end..])
  written
}

pub fn straighten(text: Str) -> Text {
  claim result == straight(text)

  // Most texts are plain ASCII, which is much quicker to see than to straighten.
  proof ascii_is_straight(text)
  if text.is_ascii() { text } else { Straightened(text).text }
}

proof fn ascii_is_straight(text: [u8]) {
  claim if every byte in text { byte < 0x80 } { straight(text) == text }

  if not text.is_empty() { ascii_is_straight(text[1..]) }
}

// Whether two texts differ in nothing but the style of their marks.
pub fn are_alike(one: Str, other: Str) -> Bool {
  claim result == (straight(one) == straight(other))

  one == other or straighten(one) == straighten(other)
}
