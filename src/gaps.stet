// Finds and measures *gaps*, the white space between two words or two sentences.
import unicode
import ./extent { Extent }

pub fn line_breaks(gap: Str) -> Size { gap.count("\n") }

pub fn has_line_break(gap: Str) -> Bool { gap.has('\n') }

// Such a gap ends a paragraph.
pub fn has_blank_line(gap: Str) -> Bool { line_breaks(gap) >= 2 }

// Ranks a gap within a line, one between lines, and one between paragraphs, however tall that is.
pub fn width(gap: Str) -> Size { min(line_breaks(gap), 2) }

// Returns a stretch of the text together with the gap on each side of it.
pub fn around(extent: Extent, text: Str) -> Extent {
  claim result.start <= extent.start and extent.end <= result.end

  (_, before) = unicode.split_suffix_where(text[..extent.start], char => char.is_space())
  (after, _) = unicode.split_prefix_where(text[extent.end..], char => char.is_space())
  Extent { start: extent.start - before.size, end: extent.end + after.size }
}

// Returns all of the text but the gap at each end.
pub fn trimmed(text: Str) -> Extent {
  start = unicode.split_prefix_where(text, char => char.is_space()).0.size
  Extent { start, end: start + unicode.trim(text).size }
}
