// The economists' scales of wording, such as `pace: slight < modest = mild < strong`.
import unicode
import ./quotes
import ./words

// `keys` are the term's words, as they're matched. A higher grade is stronger.
pub data Term { text: Text, keys: List<Text>, grade: Size } where keys.size > 0

pub data Scale { name: Text, terms: List<Term> }

pub table Problem | message: LogLine {
  no_name         | "expected a name and a colon, as in `pace: slight < strong`"
  empty_term      | "a term is missing"
  repeated_term   | "a term is on this scale twice"
  one_grade       | "a scale needs at least two grades, with < between them"
}

pub data Invalid { line_number: Int, problem: Problem }

const default_source: Str = embed "default_scales.txt"

pub fn defaults() -> List<Scale> {
  parse(default_source) catch _ { panic("the built-in scales are valid") }
}

// Reads a scale from each line that isn't blank or a comment.
pub fn parse(source: Str) -> List<Scale> {
  var scales = List<Scale>()
  for index, line in source.lines() {
    if words.is_spacing(line) or line.trim().starts_with("#") { continue }
    scale = parse_scale(line) catch problem { fail Invalid { line_number: index + 1, problem } }
    scales.push(scale)
  }

  scales
}

fn parse_scale(line: Str) -> Scale {
  (name, some(grades)) = line.cut(':') else fail Problem.no_name
  if words.is_spacing(name) { fail Problem.no_name }
  if not grades.has('<') { fail Problem.one_grade }

  var terms = List<Term>()
  for grade, synonyms in grades.split('<').list() {
    for text in synonyms.split('=') {
      keys = words.keys(text, is_sentence: false)
      if keys.is_empty() { fail Problem.empty_term }

      term = Term { text: unicode.trim(text), keys, grade }
      if terms.any(earlier => term.only_restyles(earlier)) { continue }
      if terms.any(earlier => earlier.keys == keys) { fail Problem.repeated_term }
      terms.push(term)
    }
  }

  Scale { name: unicode.trim(name), terms }
}

// A scale once had to list a term in each style of quotation marks, and such a file still opens.
fn Term.only_restyles(self, other: Term) -> Bool {
  @grade == other.grade and @text != other.text and quotes.are_alike(@text, other.text)
}
