import unicode
import ./samples { Jumble, Styles, restyled, with_straight_marks }

test "there's one single mark and one double, in three styles each" {
  (singles, doubles) = (["'", "‘", "’"], ["\"", "“", "”"])
  expect are_alike(each(singles), each(singles)) and are_alike(each(doubles), each(doubles))
}

test "a single mark isn't a double one, and neither is any other mark, or none" {
  (single, double) = each(("'", "\""), ("‘", "“"), ("’", "”"))
  other = each("", "«", "»", "„", "‚", "‛", "\u{201f}", "′", "\u{2033}", "`", "ʼ", "''", "—")
  expect not are_alike(single, double)
  expect not are_alike(single, other) and not are_alike(double, other)
}

test "each character of the straight text leads back to its own" (
  jumble: Jumble,
  noise: Text,
  styles: Styles,
) {
  original = restyled(jumble.text() + noise, styles)
  found = Straightened(original)
  expect found.text == with_straight_marks(original)

  written = unicode.char_indices(found.text).map(((start, char)) => {
    "{found.as_written(Extent { start, end: start + char.utf8_size() })}"
  })

  expect written == original.char_list().map(char => "{char}")
}
