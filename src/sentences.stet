// Finds the sentences of a statement. Unicode's own rules don't suit one, since they end a sentence
// at every line break, and in the middle of "Mr. Okafor" or "Ana M. Reyes".
import unicode
import ./extent { Extent }
import ./gaps

// These are usually followed by a name or a number, and not by a new sentence.
const leading_abbreviations: List<Text> = [
  "Mr", "Mrs", "Ms", "Messrs", "Dr", "Prof", "Gov", "St", "No", "Art", "vs", "cf", "approx",
  "Jan", "Feb", "Mar", "Apr", "Jun", "Jul", "Aug", "Sep", "Sept", "Oct", "Nov", "Dec",
]

const roman_numerals: List<Text> = ["i", "ii", "iii", "iv", "v", "vi", "vii", "viii", "ix", "x"]

// Returns the sentences in order. Only white space lies between them, and none begins or ends with
// any. A heading or an item of a list counts as a sentence.
pub fn split(text: Str) -> List<Extent> {
  var found = List<Extent>(), previous: Str = ""
  for chunk in chunks(text) {
    next = chunk.text_in(text)
    if found.last() is some(open)
        and not is_break(open.text_in(text), previous, text[open.end..chunk.start], next) {
      found[found.size - 1] = Extent { start: open.start, end: chunk.end }
    } else {
      found.push(chunk)
    }

    previous = next
  }

  found
}

pub fn is_one(text: Str) -> Bool { split(text) == [Extent { start: 0, end: text.size }] }

// Whether this is one or more sentences, with nothing before or after them.
pub fn is_one_or_more(text: Str) -> Bool {
  found = split(text)
  found.first()?.start == 0 and found.last()?.end == text.size
}

// Returns the white space before the sentence at `index`. One past the last sentence, that's the
// white space that ends the text.
pub fn gap_before(text: Str, sentences: [Extent], index: Size) -> Extent {
  Extent {
    start: if index == 0 { 0 } else { sentences[index - 1].end },
    end: if index == sentences.size { text.size } else { sentences[index].start },
  }
}

// `gap` is the white space before it.
pub data Sentence { gap: Str, text: Str }

pub fn with_gaps(text: Str, sentences: [Extent]) -> List<Sentence> {
  from text

  List.filled_by(sentences.size, index => Sentence {
    gap: gap_before(text, sentences, index).text_in(text),
    text: sentences[index].text_in(text),
  })
}

// Returns the runs of characters between white space.
fn chunks(text: Str) -> List<Extent> {
  var found = List<Extent>(), start: Size = 0
  for (at, char) in unicode.char_indices(text) {
    if not char.is_space() { continue }
    if start < at { found.push(Extent { start, end: at }) }
    start = at + char.utf8_size()
  }

  if start < text.size { found.push(Extent { start, end: text.size }) }
  found
}

// Whether `sentence`, whose last chunk is `previous`, ends at the `gap` before the chunk `next`.
fn is_break(sentence: Str, previous: Str, gap: Str, next: Str) -> Bool {
  if gaps.has_line_break(gap) and (gaps.has_blank_line(gap) or starts_list_item(sentence, next)) {
    return true
  }

  // Nearly every word ends with a letter, and that's quicker to see than that it has no stop.
  if previous[previous.size - 1].is_letter() { return false }
  has_full_stop(without_mark(previous))
    and not is_label(without_mark(sentence))
    and (is_label(next) or not (next.chars.first() is some(char) and unicode.is_lower(char)))
}

// A wrapped line may seem to begin with a label too, so that only counts where a list is expected.
fn starts_list_item(above: Str, chunk: Str) -> Bool {
  if is_bullet(chunk) { return true }
  is_label(chunk) and (above.ends_with(":") or label(above) is not none)
}

// Whether a blank line or the start of a list's item parts a sentence from the one before its
// `gap`.
pub fn is_set_apart(gap: Str, sentence: Str) -> Bool {
  gaps.has_blank_line(gap) or is_bullet(first_chunk(sentence)) or label(sentence) is not none
}

pub fn label(sentence: Str) -> Str? {
  opening = first_chunk(sentence)
  if is_label(opening) { opening } else { none }
}

fn first_chunk(sentence: Str) -> Str {
  unicode.split_prefix_where(sentence, char => not char.is_space()).0
}

fn is_bullet(chunk: Str) -> Bool { chunk is "-" | "*" | "•" }

// Whether this could label a list's item, as "1.", "a)" or "(iv)" does.
fn is_label(chunk: Str) -> Bool {
  if chunk.strip_suffix(".") is some(number) { return is_item_number(number) }
  front = chunk.strip_suffix(")") else return false
  name = front.trim_prefix("(")
  is_item_number(name)
    or is_one_letter(name)
    or roman_numerals.any(numeral => numeral.equals_no_case_ascii(name))
}

fn is_item_number(text: Str) -> Bool { text.size <= 2 and text.to_u64() is not none }

fn is_one_letter(text: Str) -> Bool { text.char_count() == 1 and text.chars.all(unicode.is_letter) }

// Returns a sentence up to the footnote's mark after its stop, or all of it if there's none.
pub fn without_mark(sentence: Str) -> Str {
  front = before_mark(sentence) else return sentence
  (_, chunk) = unicode.split_suffix_where(front, char => not char.is_space())
  if has_full_stop(chunk) { front } else { sentence }
}

// Returns the stop that ends a sentence, before any quotes, brackets and footnote's mark.
pub fn stop(sentence: Str) -> Extent {
  (stopped, _) = unicode.split_suffix_where(without_mark(sentence), is_quote_or_bracket)
  (front, _) = unicode.split_suffix_where(stopped, char => char is '.' | '?' | '!')
  Extent { start: front.size, end: stopped.size }
}

// Quotes and brackets may close on either side of a mark.
fn before_mark(text: Str) -> Str? {
  (bare, closing) = unicode.split_suffix_where(text, is_quote_or_bracket)
  (level, raised) =
    unicode.split_suffix_where(bare, char => char is '⁰' | '¹' | '²' | '³' | '⁴'..='⁹')
  if not raised.is_empty() { return level }

  (front, digits) = unicode.split_suffix_where(bare, char => char.is_digit())
  if digits.is_empty() { return none }
  if closing.starts_with("]") and front.ends_with("[") { return front.strip_suffix("[") }

  // Plain digits need a letter before the stop, since "2.1" is a number.
  (stopped, _) =
    unicode.split_suffix_where(front, char => is_quote_or_bracket(char) and char is not '(' | '[')
  if stopped.size < 2 { return none }
  before_stop = try stopped[unicode.grapheme_start(stopped, stopped.size - 2)..].chars.first()
  if unicode.is_letter(before_stop) { front } else { none }
}

fn has_full_stop(chunk: Str) -> Bool {
  bare = unicode.trim_where(chunk, is_quote_or_bracket)
  if bare.strip_suffix(".") is some(word) { return not continues_after_stop(word) }
  bare.ends_with("?") or bare.ends_with("!")
}

fn is_quote_or_bracket(char: Char) -> Bool {
  char is '"' | '\'' | '(' | ')' | '[' | ']' | '“' | '”' | '‘' | '’' | '«' | '»'
}

// Whether a sentence goes on past a stop that follows this word, such as "Mr", "M" or "U.S".
fn continues_after_stop(word: Str) -> Bool {
  leading_abbreviations.any(known => known == word) or word.split('.').all(is_one_letter)
}
