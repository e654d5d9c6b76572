import ./samples { Jumble, Regrouped, Statement, Styles, restyled, with_straight_marks }
import ./sections
import ./sentences

fn marked_words(parts: [Span]) -> Text {
  parts
    .map(span => if span.is_changed() { "[{span.last}>{span.draft}]" } else { span.last })
    .join("")
}

fn marked(last: Str, draft: Str) -> Text {
  var out = ""
  for passage in compare(last, draft) {
    out.add(match passage {
      :spacing(parts) | :kept(parts) => marked_words(parts)
      :removed(text, pad) => "(-{pad.before}{text}{pad.after})"
      :added(text, pad) => "(+{pad.before}{text}{pad.after})"
      :moved_away(text, pad, number) => "({number}-{pad.before}{text}{pad.after})"
      :moved_here(parts, pad, number) => "({number}+{pad.before}{marked_words(parts)}{pad.after})"
    })
  }

  out
}

test "words are compared within a pair" {
  expect marked("We met. Growth was slight.\n", "We met. Growth was strong.\n")
    == "We met. Growth was [slight>strong].\n"
}

test "a sentence comes and goes without disturbing the paragraphs" {
  expect marked("One.\n\nTwo.", "One. New.\n\nTwo.") == "One.(+ New.)\n\nTwo."
  expect marked("One.\n\nTwo.", "One.\n\nNew. Two.") == "One.\n\n(+New. )Two."
  expect marked("One.\n\nOld.\n\nTwo.", "One.\n\nTwo.") == "One.\n\n(-Old.\n\n)Two."
  expect marked("Old. One.\n", "One. New.\n") == "(-Old. )One.(+ New.)\n"
  expect marked("One. Old. Two.", "One. New. Two.") == "One. (-Old. )(+New. )Two."
}

test "the spaces left around an erased sentence aren't a change" {
  expect marked("One. Old. Two.", "One.  Two.") == "One. (-Old.) Two."
  expect marked("One. Old. Older.\n\nTwo.", "One. \n\nTwo.") == "One. (-Old. )(-Older.)\n\nTwo."
}

test "a new paragraph break is a change" {
  expect marked("One. Two.", "One.\n\nTwo.") == "One.[ >\n\n]Two."
}

test "a moved sentence appears at both ends, with any changed words" {
  expect marked("One. Two.\n\nThree.", "Two.\n\nThree. One.") == "(1-One. )Two.\n\nThree.(1+ One.)"
  expect marked("Growth was slight. One. Two.", "One. Two. Growth was strong.")
    == "(1-Growth was slight. )One. Two.(1+ Growth was [slight>strong].)"
}

test "a sentence moves with its footnote's mark" {
  moved = "Prices rose.{each("¹", "[1]", "1")}"
  expect marked("{moved} Hiring slowed. Output fell.", "Hiring slowed. Output fell. {moved}")
    == "(1-{moved} )Hiring slowed. Output fell.(1+ {moved})"
  expect marked("The rate is 2.1", "The rate is 2.5") == "The rate is [2.1>2.5]"
}

test "either statement may be empty" {
  expect marked("", "") == ""
    and marked("", "New.") == "(+New.)"
    and marked("Old.", "") == "(-Old.)"
}

test "a statement has no changes against itself" (statement: Statement, noise: Text) {
  text = statement.text() + noise
  expect marked(text, text) == text
}

// The claims cover the calls that return, so these look for one that doesn't.
test "any two statements can be compared" (last: Statement, draft: Statement) {
  _ = compare(last.text(), draft.text())
}

test "any two texts can be compared" (last: Text, draft: Text) { _ = compare(last, draft) }

type Paragraphs = List<(Jumble, u8)> where it.size <= 6

// A paragraph that passes a heading may find a like partner, so one that could be a heading comes
// twice.
fn without_heading(paragraph: Jumble) -> Text {
  text = paragraph.text()
  all = sentences.with_gaps(text, sentences.split(text))
  if sections.find(all, all).size == 1 { text } else { "{text}\n\n{text}" }
}

test "reordered paragraphs show as nothing but moves and spacing" (ranked: Paragraphs) {
  last = ranked.map(item => without_heading(item.0)).join("\n\n")
  draft = ranked.sorted_by(item => item.1).map(item => without_heading(item.0)).join("\n\n")
  for passage in compare(last, draft) {
    expect passage is not :removed(..) | :added(..)
    expect passage is :spacing(_) or not passage.spans().any(span => span.is_changed())
  }
}

test "a moved sentence is compared with the one that left" (last: Statement, draft: Statement) {
  var left = List<(Int, Text)>(), arrived = List<(Int, Text)>()
  for passage in compare(last.text(), draft.text()) {
    if passage is :moved_away(text, _, number) { left.push((number, text)) }
    if passage is :moved_here(parts, _, number) { arrived.push((number, spans.last_text(parts))) }
  }

  expect left.sorted() == arrived
}

// A sentence of four words, which shares half of them with the two before it and the two after.
type Stock = Int where 0 <= it < 8
type Stocks = List<Stock> where it.size <= 4
data Section { last: Stocks, draft: Stocks, rank: u8 }

// What comes before the first heading is section 0.
fn section_text(number: Int, stocks: Stocks) -> Text {
  body = stocks.map(first => "{List.filled_by(4, n => "Word{first + n}").join(" ")}.\n\n").join("")
  if number == 0 { body } else { "Part{number}\n\n{body}" }
}

// Each sentence's stock, and its section's number.
data Placed { stock: Int, section: Int }

fn placed(sentence: Str, edit section: Int) -> Placed? {
  number = try sentence[4..5].to_int()
  if sentence.starts_with("Word") { return Placed { stock: number, section } }
  section = number
  none
}

test "a section's old and new sentence, if alike, are never both paired into other sections" (
  parts: [Section; 4],
) {
  order = [0] + [1, 2, 3].sorted_by(at => parts[at].rank)
  last = [0, 1, 2, 3].map(at => section_text(at, parts[at].last)).join("")
  draft = order.map(at => section_text(at, parts[at].draft)).join("")

  // Both ends of a pair have one key.
  var before = Map<Int, Placed?>(), after = Map<Int, Placed?>(), old_section = 0, new_section = 0
  for index, passage in compare(last, draft) {
    match passage {
      :kept(pair) => {
        before[index] = placed(spans.last_text(pair), edit old_section)
        after[index] = placed(spans.draft_text(pair), edit new_section)
      }
      :moved_away(text, _, number) => before[-number] = placed(text, edit old_section)
      :moved_here(pair, _, number) =>
        after[-number] = placed(spans.draft_text(pair), edit new_section)
      :spacing(_) | :removed(..) | :added(..) => {}
    }
  }

  strays = before
    .filter_map((key, from) => (try from, try try after.get(key)))
    .filter(((from, to)) => from.section != to.section)
  for (gone, _) in strays {
    for (_, come) in strays {
      expect gone.section != come.section or (gone.stock - come.stock).abs() > 2
    }
  }
}

fn straight_spans(parts: [Span]) -> List<Span> {
  parts.map(span => {
    Span { ..span, last: with_straight_marks(span.last), draft: with_straight_marks(span.draft) }
  })
}

fn straight_passage(passage: Passage) -> Passage {
  match passage {
    :spacing(_) => passage
    :kept(parts) => :kept(straight_spans(parts))
    :removed(text, pad) => :removed(with_straight_marks(text), pad)
    :added(text, pad) => :added(with_straight_marks(text), pad)
    :moved_away(text, pad, number) => :moved_away(with_straight_marks(text), pad, number)
    :moved_here(parts, pad, number) => :moved_here(straight_spans(parts), pad, number)
  }
}

fn expect_as_if_straight(last: Str, draft: Str, styles: [Styles; 2]) {
  found = compare(restyled(last, styles[0]), restyled(draft, styles[1]))
  expect found.map(straight_passage)
    == compare(with_straight_marks(last), with_straight_marks(draft))
}

test "sentences are paired, moved and reworded as if their marks were straight" (
  last: Statement,
  draft: Statement,
  jumbles: [Jumble; 2],
  styles: [Styles; 2],
) {
  expect_as_if_straight(last.text() + jumbles[0].text(), draft.text() + jumbles[1].text(), styles)
}

test "sentences are split and joined as if their marks were straight, even at a closing quote" (
  both: Regrouped,
  styles: [Styles; 2],
) {
  [last, draft] = [both.last(), both.draft()].map(
    text => text.replace(",", ",”").replace(".", ".”")
  ) else panic("there are two")
  expect_as_if_straight(last, draft, styles)
}
