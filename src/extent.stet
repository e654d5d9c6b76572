// A stretch of a text, in bytes, or of a list, in items. It doesn't include `end`.
pub data Extent { start: Size, end: Size } where start <= end

pub fn Extent.text_in(self, text: Str) -> Str {
  from text
  require @end <= text.size

  text[@start..@end]
}

pub fn Extent.size(self) -> Size { @end - @start }

pub fn Extent.overlaps(self, other: Extent) -> Bool { @start < other.end and other.start < @end }

pub fn Extent.moved_by(self, offset: Size) -> Extent {
  Extent { start: @start + offset, end: @end + offset }
}

pub fn Extent.without_first(self, count: Size) -> Extent {
  Extent { ..self, start: @start + count }
}

pub fn Extent.without_last(self, count: Size) -> Extent { Extent { ..self, end: @end - count } }
