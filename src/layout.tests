fn rows_of(text: Str, columns: Size) -> Text {
  layout = Layout(text, columns)
  List.filled_by(layout.rows.size, row => layout.row_text(row)).join("|")
}

test "rows break at spaces and at line breaks" {
  expect rows_of("Pay rose fast.\r\n\nGood.\n", 9) == "Pay rose |fast.||Good.|"
  expect rows_of("", 9) == ""
}

test "a wide character takes two cells" {
  layout = Layout("金利 rose", 20)
  expect layout.column_of(6) == 4 and layout.place_at(0, 3) == 3
}

test "the end of a wrapped row is before its last space" {
  layout = Layout("Pay rose fast.", 9)
  expect layout.place_at(0, 99) == 8 and layout.place_at(1, 99) == 14
}

test "every cell leads to a place in its own row" (text: Text, columns: u8, column: u8) {
  layout = Layout(text, Size(columns))
  for row in 0..layout.rows.size {
    place = layout.place_at(row, column)
    expect layout.row_of(place) == row and layout.column_of(place) <= column
  }
}
