// Splits text into the words and punctuation marks that are compared.
import unicode
import extra/ucd/breaks
import ./extent { Extent }

// Returns each word and each punctuation mark, in order. Only white space lies between them.
// Words that are joined by hyphens or slashes count as one, so "5-1/4" changes as a whole.
pub fn split(text: Str) -> List<Extent> {
  var found = List<Extent>(), at: Size = 0
  for piece in breaks.split_word_bounds(text) {
    start = at
    at += piece.size
    if is_spacing(piece) { continue }

    if has_word(piece) and compound_start(text, found, start) is some(first) {
      found.truncate(found.size - 2)
      found.push(Extent { start: first, end: at })
    } else {
      found.push(Extent { start, end: at })
    }
  }

  found
}

// If a word and a joiner lead right up to `at`, returns where that word starts.
fn compound_start(text: Str, found: [Extent], at: Size) -> Size? {
  [word, joiner] = found.last_items(2) else return none
  if word.end != joiner.start or joiner.end != at { return none }
  if is_joiner(joiner.text_in(text)) and has_word(word.text_in(text)) { word.start } else { none }
}

fn is_joiner(piece: Str) -> Bool { piece is "-" | "/" | "\u{2010}" | "\u{2011}" }

pub fn has_word(piece: Str) -> Bool {
  piece.chars.any(char => unicode.is_letter(char) or unicode.is_digit(char))
}

pub fn is_spacing(text: Str) -> Bool { unicode.trim(text).is_empty() }

// Returns what `split` finds, in a form that ignores case.
pub fn keys(text: Str) -> List<Text> {
  split(text).map(word => unicode.fold_simple(word.text_in(text)))
}

// Makes white space visible, with ¶ for a line break and · for any other.
pub fn spacing_signs(spacing: Str) -> Text {
  spacing.replace("\r\n", "\n")
    .char_list()
    .map(char => if char == '\n' { "¶" } else { "·" })
    .join("")
}
