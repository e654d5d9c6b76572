// Splits text into the words and punctuation marks that are compared.
import unicode
import ./extent { Extent }
import ./quotes
import ./sentences

// Returns each word and each punctuation mark, in order. Only white space lies between them.
// Words that are joined by hyphens or slashes count as one, so "5-1/4" changes as a whole. Only a
// sentence can end with a footnote's mark, which isn't part of its last word.
pub fn split(text: Str, is_sentence: Bool = true) -> List<Extent> {
  mark_start = if is_sentence { sentences.without_mark(text).size } else { text.size }
  var found = List<Extent>(), at: Size = 0, latest_word: Size? = none
  for grapheme in unicode.graphemes(text) {
    start = at
    at += grapheme.size

    // Nearly all are plain letters, and that's quicker to see than what Unicode says of them.
    is_plain = grapheme.size == 1 and grapheme[0].is_letter()
    if not is_plain and is_spacing(grapheme) { continue }
    if start == mark_start { latest_word = none }

    // Wide scripts don't put spaces between words, so each of their characters stands alone.
    if not is_plain and (not has_word(grapheme) or unicode.display_width(grapheme) > 1) {
      found.push(Extent { start, end: at })
    } else if latest_word is some(index) and continues(text, found[index], start) {
      found.truncate(index + 1)
      found[index] = Extent { start: found[index].start, end: at }
    } else {
      latest_word = found.size
      found.push(Extent { start, end: at })
    }
  }

  found
}

// Whether the letter or digit at `at` belongs to an earlier word.
fn continues(text: Str, word: Extent, at: Size) -> Bool {
  match text[word.end..at] {
    "" | "-" | "\u{2010}" | "\u{2011}" | "/" | "'" | "‘" | "’" | "." => true
    "," => text[word.end - 1].is_digit() and text[at].is_digit()
    else => false
  }
}

pub fn has_word(piece: Str) -> Bool {
  piece.chars.any(char => unicode.is_letter(char) or unicode.is_digit(char))
}

pub fn count(text: Str) -> Size {
  split(text, is_sentence: false).count(piece => has_word(piece.text_in(text)))
}

pub fn is_spacing(text: Str) -> Bool { unicode.trim(text).is_empty() }

// Returns what `split` finds, in a form that ignores case and typography.
pub fn keys(text: Str, is_sentence: Bool = true) -> List<Text> {
  split(text, is_sentence).map(word => key(word.text_in(text)))
}

pub fn key(word: Str) -> Text {
  if word == "May" { return word }  // The month is another word than "may".
  if word.is_ascii() { return word.lower_ascii() }
  unicode.fold_simple(unicode.nfc(quotes.straighten(word)))
    .replace("\u{2010}", "-")
    .replace("\u{2011}", "-")
}

pub fn is_joint(word_key: Str) -> Bool { word_key is "," | ";" | "and" | "but" | "while" }

// Makes white space visible, with ¶ for a line break and · for any other.
pub fn spacing_signs(spacing: Str) -> Text {
  spacing.replace("\r\n", "\n")
    .char_list()
    .map(char => if char == '\n' { "¶" } else { "·" })
    .join("")
}
