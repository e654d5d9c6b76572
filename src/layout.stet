// Wraps a text into the rows of the screen, and converts between its places and their cells.
import unicode
import extra/tui
import ./extent { Extent }

pub type Layout { text: Text, pub readonly rows: List<Extent> } where rows.size > 0

pub fn Layout.new(text: Str, columns: Size) -> Layout {
  var rows = List<Extent>(), start: Size = 0
  for runs in tui.wrap([tui.Run { text }], columns) {
    end = start + runs.sum(run => run.text.size)
    if end > start { rows.push(Extent { start, end }) }
    start = end
  }

  // The caret needs a row after a final line break.
  if rows.is_empty() or tui.without_line_break(text).size < text.size {
    rows.push(Extent { start, end: start })
  }

  Layout { text, rows }
}

pub fn Layout.row_text(self, row: Size) -> Str { tui.without_line_break(@rows[row].text_in(@text)) }

pub fn Layout.row_of(self, place: Size) -> Size {
  @rows.partition_point(row => row.start <= place) - 1
}

pub fn Layout.column_of(self, place: Size) -> Size {
  tui.display_width(@text[@rows[@row_of(place)].start..place])
}

// Returns the place that's drawn in a cell, or the row's last place if the row is too short.
pub fn Layout.place_at(self, row: Size, column: Int) -> Size {
  (text, places) = (@row_text(row), @rows[row])
  var size: Size = 0
  for grapheme in unicode.graphemes(text) {
    next = size + grapheme.size
    if tui.display_width(text[..next]) > column or @row_of(places.start + next) != row { break }
    size = next
  }

  places.start + size
}
