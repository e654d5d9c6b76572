import unicode
import ./reports { counted }
import ./samples {
  Jumble, Regrouped, Seam, Statement, Styles, jobs_joined, jobs_split, laid_out, restyled,
  with_straight_marks,
}
import ./words

fn without_change(last: Str, draft: Str, index: Size) -> Text {
  passages = comparison.compare(last, draft)
  put_back(passages, draft, list(passages)[index], :lf).text
}

test "one word goes back, and the others stay" {
  (last, draft) = ("Growth was slight in the spring.", "Growth was strong in the late spring.")
  expect without_change(last, draft, 0) == "Growth was slight in the late spring."
  expect without_change(last, draft, 1) == "Growth was strong in the spring."
}

test "a removed sentence and an added one go back separately" {
  (last, draft) = ("One. Old. Older.\n\nTwo.", "One. New.\n\nTwo.")
  expect without_change(last, draft, 0) == "One. Old. New.\n\nTwo."
  expect without_change(last, draft, 1) == "One. Older. New.\n\nTwo."
  expect without_change(last, draft, 2) == "One.\n\nTwo."
}

test "a sentence that's put back doesn't run into its neighbor" {
  expect without_change("Old.", "New.", 0) == "Old. New."
  expect without_change("Heading", "New.", 0) == "Heading\n\nNew."
}

fn expect_put_back(last: Str, draft: Str, index: Size, expected: Str) {
  expect without_change(laid_out(last), laid_out(draft), index) == laid_out(expected)
}

test "taking out a sentence leaves the rest of its paragraph apart" {
  expect_put_back(
    "Prices rose. ¶ Decision ¶ Rates stay.",
    "Prices rose. ¶ Jobs grew. Output fell. ¶ Decision ¶ Rates stay.",
    1,
    "Prices rose. ¶ Jobs grew. ¶ Decision ¶ Rates stay.",
  )
  expect_put_back(
    "Prices rose.",
    "Prices rose. ¶ Outlook ¶ Jobs grew. Output fell.",
    1,
    "Prices rose. ¶ Outlook ¶ Output fell.",
  )
}

test "moving a sentence back leaves the rest of its paragraph apart" {
  expect_put_back(
    "Jobs grew. Prices rose. Wages fell.",
    "Prices rose. Wages fell. ¶ Outlook ¶ Jobs grew. Output fell.",
    1,
    "Jobs grew. Prices rose. Wages fell. ¶ Outlook ¶ Output fell.",
  )
}

test "taking out a sentence leaves the rest of its item apart" {
  expect_put_back(
    "- Rates stay. ⏎ - Bonds run down.",
    "- Rates stay. ⏎ - Jobs grew. Output fell. ⏎ - Bonds run down.",
    1,
    "- Rates stay. ⏎ - Jobs grew. ⏎ - Bonds run down.",
  )
}

test "a sentence that comes back stays apart from the next paragraph" {
  expect_put_back(
    "Prices rose. ¶ Jobs grew. Output fell. ¶ Decision ¶ Rates stay.",
    "Prices rose. ¶ Decision ¶ Rates stay.",
    0,
    "Prices rose. ¶ Jobs grew. ¶ Decision ¶ Rates stay.",
  )
}

test "the rest of an item that loses its label keeps a line of its own" {
  expect_put_back("- One.", "- One. ⏎ - Jobs grew. Pay fell.", 0, "- One. ⏎ Pay fell.")
  expect_put_back("1. One.", "1. One. 2. Jobs grew. Pay fell.", 0, "1. One. ⏎ Pay fell.")
  expect_put_back("- One", "- One ⏎ - Jobs grew. Pay fell.", 0, "- One ¶ Pay fell.")
}

test "a sentence that comes back doesn't run into a new heading, item or end of a paragraph" {
  expect_put_back("Old. One.", "Outlook ¶ One.", 0, "Old. ¶ Outlook ¶ One.")
  expect_put_back("- Old. Older. ⏎ - One.", "- New. ⏎ - One.", 0, "- Old. ⏎ - New. ⏎ - One.")
  expect_put_back("One. ¶ Old.", "One. New.", 0, "One. ¶ Old. ¶ New.")
  expect_put_back("One. ¶ Old. Older. ¶ Two.", "One. ¶ New. ¶ Two.", 0, "One. ¶ Old. New. ¶ Two.")
}

test "an item goes back on the line that erasing it left empty" {
  expect_put_back("- One. ⏎ - Old. ⏎ - Two.", "- One. ¶ - Two.", 0, "- One. ⏎ - Old. ⏎ - Two.")
}

// Where a statement has a sentence, and whether a paragraph starts there.
data Spot { rank: u8, starts_paragraph: Bool }

// A sentence that's like no other, and may be in either statement.
data Line { has_bullet: Bool, spots: [Spot?; 2] }
type Lines = List<Line> where it.size <= 8

fn line_text(number: Int) -> Text { "Line{number} goes{number}." }

fn lines_text(lines: Lines, side: Size) -> Text {
  var text = ""
  for at in List
      .filled_by(lines.size, at => at)
      .sorted_by(at => lines[at].spots[side]?.rank else 0) {
    spot = lines[at].spots[side] else continue
    gap = if spot.starts_paragraph { "\n\n" } else if lines[at].has_bullet { "\n" } else { " " }
    text += "{gap}{if lines[at].has_bullet { "- " } else { "" }}{line_text(at)}"
  }

  text.trim()
}

// Returns the text from the start of the earlier sentence to that of the later.
fn between(text: Str, one: Int, other: Int) -> Str? {
  (first, second) = (try text.find_bytes(line_text(one)), try text.find_bytes(line_text(other)))
  text[min(first, second)..max(first, second)]
}

fn parting(text: Str) -> Int {
  if text.contains("\n\n") { 2 } else if text.contains("\n") { 1 } else { 0 }
}

test "putting back a sentence runs no paragraph or item into another" (lines: Lines) {
  (last, draft) = (lines_text(lines, 0), lines_text(lines, 1))
  passages = comparison.compare(last, draft)
  for change in list(passages).filter(change => change.span is none) {
    passage = passages[change.passage]
    sentence = if passage is :added(text, _) | :removed(text, _) {
      text
    } else {
      spans.draft_text(passage.spans())
    }

    revised = put_back(passages, draft, change, :lf).text
    for one in 0..lines.size {
      for other in 0..one {
        now = between(revised, one, other) else continue
        if not [one, other].any(number => sentence.contains(line_text(number))) {
          // A sentence may fill the line that erasing it left empty.
          expect parting(now.replace(sentence, "")) >= parting(try between(draft, one, other))
        } else if passage is :removed(..) and now.count("Line") == 1 {
          expect parting(now) >= parting(between(last, one, other) else continue)
        }
      }
    }
  }
}

test "a move and a word in the moved sentence go back separately" {
  (last, draft) = ("Growth was slight. One.\n\nTwo.", "One.\n\nTwo. Growth was strong.")
  expect without_change(last, draft, 0) == "Growth was strong. One.\n\nTwo."
  expect without_change(last, draft, 1) == "One.\n\nTwo. Growth was slight."
}

test "a move goes back from the place that it left" {
  (last, draft) = ("One. Two. Three.", "Three. One. Two.")
  passages = comparison.compare(last, draft)
  left = try passages.find_where(passage => passage is :moved_away(..))
  expect put_back(passages, draft, Change { passage: left }, :lf)
    == Revision { text: last, caret: 10 }
}

test "a pair's parts make one move, and go back together from either end" {
  (before, after) = each((jobs_joined, jobs_split), (jobs_split, jobs_joined))
  draft = "Prices rose. Output fell. {after}"
  passages = comparison.compare("{before} Prices rose. Output fell.", draft)
  ends = List
    .filled_by(passages.size, at => at)
    .filter(at => passages[at] is :moved_away(..) | :moved_here(..))
  expect ends.size == 2
  expect put_back(passages, draft, Change { passage: each(ends) }, :lf).text
    == "{after} Prices rose. Output fell."
}

test "a sentence that only changes paragraph is counted as spacing" {
  expect counted(
    laid_out("Prices rose. Output fell. ¶ Jobs grew."),
    laid_out("Prices rose. ¶ Output fell. Jobs grew."),
  ) == "2 respaced"
}

test "splits and joins are counted after moves" {
  expect counted(jobs_joined, jobs_split) == "1 reworded, 1 split"
  expect counted(jobs_split, jobs_joined) == "1 reworded, 1 joined"
  expect counted(
    "{jobs_joined} Prices rose. Output fell.",
    "Prices rose. Output fell. {jobs_split}",
  ) == "1 reworded, 1 moved, 1 split"
  expect counted(
    "Prices rose. Output fell. {jobs_joined}",
    "Prices rose, output fell. {jobs_split} New.",
  ) == "1 reworded, 1 split, 1 joined, 1 added"
  expect counted(
    "Growth was strong, and hiring was strong.",
    "Growth was strong. Hiring was strong.",
  ) == "1 split"
}

test "each break is counted, apart from the rewording beside it" {
  expect counted(
    "Household spending has been strong, business investment has been weak, and inflation remains elevated.",
    "Household spending has been solid. Business investment has been modest. Inflation remains elevated.",
  ) == "2 reworded, 2 split"
  expect counted(
    "Export growth was strong and factory hiring was flat.",
    "Export growth was uneven. Factory hiring was moderate.",
  ) == "2 reworded, 1 split"

  progress = "further progress toward the 2 percent objective"
  expect counted(
    "Inflation has eased but remains somewhat elevated. There has been {progress}.",
    "Inflation has made {progress} but remains elevated.",
  ) == "1 reworded, 1 joined"
}

test "a break and the rewording beside it go back separately" {
  last = "Inflation has eased, but it remains elevated."
  draft = "Inflation has fallen. But it remains elevated."
  expect counted(last, draft) == "1 reworded, 1 split"
  expect without_change(last, draft, 0) == "Inflation has eased. But it remains elevated."
  expect without_change(last, draft, 1) == "Inflation has fallen, but it remains elevated."
}

test "an abbreviation that goes back beside a break shares its stop, and the reverse" {
  whole = "Prices rose at Acme Ltd., and wages fell in most regions."
  parts = "Prices rose at Acme. Wages fell in most regions."
  expect without_change(whole, parts, 0) == parts.replace("Acme", "Acme Ltd")
  expect without_change(parts, whole, 1) == parts.replace("Acme", "Acme Ltd")
  expect without_change(whole, parts, 1) == whole.replace(" Ltd.", "")
  expect without_change(parts, whole, 0) == whole.replace(" Ltd.", "")
}

test "a reworded word after a break keeps its case when either goes back" {
  last = "Inflation has eased. Prices remain too high."
  draft = "Inflation has eased, but wages remain too high."
  expect without_change(last, draft, 0) == "Inflation has eased. wages remain too high."
  expect without_change(last, draft, 1) == "Inflation has eased, but Prices remain too high."
}

test "a sentence isn't a part if it brings one word, is set apart or has a pair of its own" {
  expect counted(
    "Household spending has been strong.",
    "Household spending has been solid. Business spending has been strong.",
  ) == "1 reworded, 1 added"
  expect counted(jobs_joined, jobs_split.replace(". ", ".\n\n")) == "1 reworded, 1 added"
  expect counted("Job gains have been modest. {jobs_joined}", jobs_split) == "1 reworded"
}

test "a mark's style isn't counted" {
  expect counted("The Bank's 'neutral' rate is low.", "The Bank’s ‘neutral’ rate is low.")
    == "no changes"
  expect counted(
    "The Bank’s target stands. Prices rose. Output fell.",
    "Prices rose. Output fell. The Bank's target stands.",
  ) == "1 moved"
  expect counted(
    "Job gains have been strong, and the Committee’s outlook has improved.",
    "Job gains have been strong. The Committee's outlook has improved.",
  ) == "1 split"
}

test "exchanging one mark for another is counted, and so is dropping one" {
  expect counted("Policy is “patient” for now.", "Policy is 'patient' for now.") == "2 reworded"
  expect counted("Policy is «patient» for now.", `Policy is "patient" for now.`) == "2 reworded"
  expect counted("The bank’s reserves rose.", "The banks reserves rose.") == "1 reworded"
}

test "a mark inside a change goes back with it, and one beside it stays" {
  last = "The Bank’s growth was “strong” in May."
  expect without_change(last, `The Bank's growth was "flat" in May.`, 0)
    == `The Bank's growth was "strong" in May.`
  expect without_change(last, `The Bank's growth is "flat" for May.`, 0)
    == "The Bank's growth was “strong” in May."
}

test "a sentence that's moved back keeps the draft's marks" {
  expect without_change("It’s low. One. Two.", "One. Two. It's low.", 0) == "It's low. One. Two."
}

test "a new footnote's mark or closing quote goes back with its break" {
  draft = "Job gains have been strong.{each("¹", "”")} The unemployment rate has remained low."
  expect counted(jobs_joined, draft) == "1 split"
  expect without_change(jobs_joined, draft, 0) == jobs_joined
}

expect without_change("One. Two.", "One.\n\nTwo.", 0) == "One. Two."

// Words come first, then sentences, and then the spacing between them.
fn turn(passages: [Passage], change: Change) -> Int {
  if passages[change.passage] is :spacing(_) { 2 } else if change.span is none { 1 } else { 0 }
}

// Puts changes back in an order that `seed` picks, until none is left.
fn with_all_put_back(last: Str, first_draft: Str, seed: u8, by_kind: Bool = false) -> Text {
  var draft: Text = first_draft
  for round in 0..=last.size + first_draft.size {
    passages = comparison.compare(last, draft)
    all = list(passages)
    first_turn = all.map(change => turn(passages, change)).min() else break
    choices = all.filter(change => not by_kind or turn(passages, change) == first_turn)
    draft = put_back(passages, draft, choices[(round + 1) * seed % choices.size], :lf).text
  }

  draft
}

// Each change that's put back takes a comparison, so these are kept short.
type Short = Statement where it.sentences.size <= 16

test "putting every change back, in any order, gives the last statement" (
  last: Short,
  draft: Short,
  seed: u8,
) {
  expect with_all_put_back(last.text(), draft.text(), seed) == last.text()
}

test "putting every split and join back gives the last statement" (both: Regrouped, seed: u8) {
  expect with_all_put_back(both.last(), both.draft(), seed) == both.last()
}

test "putting every change back leaves only the style of marks to differ" (
  both: Regrouped,
  styles: [Styles; 2],
  seed: u8,
) {
  (last, draft) = (restyled(both.last(), styles[0]), restyled(both.draft(), styles[1]))
  expect with_straight_marks(with_all_put_back(last, draft, seed)) == both.last()
}

const abbreviated: List<Text> = [", etc.", " at Acme Ltd.", " (oil, etc.)", " “etc.”", " etc.[1]"]

type Abbreviated = Int where 0 <= it < abbreviated.size

// Its stop also ends the sentence, if one ends there.
fn with_endings(endings: [Abbreviated], seams: [Seam]) -> Text {
  var text = "We"
  for index, ending in endings {
    seam = seams[index].text
    text += " saw{index} goods{index} sold{index}{abbreviated[ending]}{seam.trim_prefix(".")}"
    text += if seam.has('.') { "Firms{index}" } else { "firms{index}" }
  }

  text + " held steady."
}

test "an abbreviation's stop is never changed, doubled or lost by a split or a join" (
  endings: [Abbreviated; 3],
  joints: [Seam; 3],
  is_broken: [Bool; 3],
) {
  unbroken = joints.map(seam => if seam.text.has('.') { Seam.comma } else { seam })
  whole = with_endings(endings, unbroken)
  parts =
    with_endings(endings, [0, 1, 2].map(at => if is_broken[at] { Seam.stop } else { joints[at] }))
  (last, draft) = each((whole, parts), (parts, whole))
  passages = comparison.compare(last, draft)
  for change in list(passages) {
    revised = put_back(passages, draft, change, :lf).text
    expect change.kind(passages) is :split | :joined and revised.count(".") == 4
    expect list(comparison.compare(last, revised)).size == list(passages).size - 1
  }
}

test "a sentence that only runs into the next isn't put back a second time" (
  one: samples.Sentence,
) {
  first = "{one.subject.text} {one.grade.text}".replace("Mr. ", "").lower_ascii()
  (last, draft) = ("{first}. So {first} again.", "{first}. so {first} again.")
  expect without_change(last, draft, 0) == last
}

fn plain_words(text: Str) -> List<Text> {
  words.keys(text).filter(key => key is not "." | "," | ";" | "and" | "but")
}

test "putting back a lone break changes no word, and a rewording no stop" (both: Regrouped) {
  draft = both.draft()
  passages = comparison.compare(both.last(), draft)
  for change in list(passages) {
    span = passages[change.passage].spans()[change.span else continue]
    revised = put_back(passages, draft, change, :lf).text
    if span.regrouping is none { expect revised.count(".") == draft.count(".") }
    if span.regrouping is some(one) and one.is_alone {
      expect plain_words(revised) == plain_words(draft)
      expect revised.count(".") - draft.count(".") == if one.way is :split { -1 } else { 1 }
    }
  }
}

// A plain model: reads the draft out of the comparison, but takes one change from the last
// statement.
fn modeled(passages: [Passage], change: Change) -> Text {
  undone_move: Int? = if change.span is none
      and passages[change.passage] is :moved_here(_, _, number) {
    number
  } else {
    none
  }

  var text = ""
  for index, passage in passages {
    is_undone = change == Change { passage: index }
    if passage is :removed(sentence, _) and is_undone { text.add(sentence) }
    if passage is :added(sentence, _) and not is_undone { text.add(sentence) }
    if passage is :moved_away(_, _, number) and undone_move == number {
      text.add(spans.draft_text(passages[change.passage].spans()))
    }

    if is_undone { continue }
    for position, span in passage.spans() {
      text.add(
        if change == Change { passage: index, span: position } { span.last } else { span.draft }
      )
    }
  }

  text
}

fn unspaced(text: Str) -> Text { unicode.words(text).list().join("") }

test "any change can be put back, and that touches no other word" (
  last: Jumble,
  draft: Jumble,
  breaks: LineBreak,
) {
  text = draft.text()
  passages = comparison.compare(last.text(), text)
  for change in list(passages) {
    revised = put_back(passages, text, change, breaks).text
    expect revised != text and unspaced(revised) == unspaced(modeled(passages, change))
  }
}

// The claims only let a gap change where two passages meet, and don't say where that is.
fn expect_passages_meet_between_sentences(last: Str, draft: Str) {
  (passages, all) = (comparison.compare(last, draft), sentences.split(draft))
  for index in 0..passages.size {
    seam = place_of(passages, index).start
    expect not all.any(sentence => sentence.start < seam < sentence.end)
  }
}

test "no place that putting back may respace is inside a sentence of the draft" (
  statements: [Statement; 2],
  jumbles: [Jumble; 2],
  both: Regrouped,
) {
  expect_passages_meet_between_sentences(statements[0].text(), statements[1].text())
  expect_passages_meet_between_sentences(jumbles[0].text(), jumbles[1].text())
  expect_passages_meet_between_sentences(both.last(), both.draft())
}

// In these, putting one change back moves the end of a sentence, so the order matters.
test "putting every change back comes to an end in texts that once went round in circles" {
  (last, draft) = each(
    ("\u{301}", "A"),
    ("A\n\n. . A ", "b"),
    (". 1. .A", "AA.1. "),
    ("b1. .rose", "rose"),
    ("A\n- rose", "rose"),
    (". AA\n\nbA", "bA\n\nAA"),
    ("Pay was low.\nPay was high. ", "Pay was high.\nPay was high. "),
  )
  expect with_all_put_back(last, draft, each(0, 3, 6), by_kind: true) == last
}

// Here " A" begins a new sentence if it goes back before the stray stop, so this goes from the top.
expect with_all_put_back("1. A", ".1. 1. ", 0) == "1. A"
