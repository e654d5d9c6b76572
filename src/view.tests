// A Session runs the view with no terminal.
import unicode
import extra/tui { Frame }
import ./draft { Draft }
import ./redline { Ink }
import ./reports { spelled }
import ./samples { Regrouped, Statement, jobs_joined, jobs_split, laid_out }
import ./scales
import ./sentences
import ./spans

const up = "\x1b[A"
const down = "\x1b[B"
const left = "\x1b[D"
const end = "\x1b[F"
const ctrl_end = "\x1b[1;5F"
const shift_tab = "\x1b[Z"
const ctrl_r = "\x12"
const ctrl_v = "\x16"
const ctrl_w = "\x17"
const ctrl_x = "\x18"
const ctrl_y = "\x19"
const ctrl_z = "\x1a"

type Screen { app: App, session: ui.Session }

fn Screen.new(last: Str, draft: Str, size: (Int, Int) = (80, 24)) -> Screen {
  var screen = Screen { app: App(Draft(last, draft, scales.defaults())), session: ui.Session(size) }
  _ = screen.press("")
  screen
}

fn Screen.press(edit self, keys: Str) -> Frame {
  @session.send_keys(keys)
  @session.render((edit provider) => with ui.View = edit provider { show(edit @app, "title") })
}

fn Screen.summary(self) -> Text { changes.summary(@app.draft.passages.value) }

fn inked(frame: Frame, ink: Ink) -> Text {
  frame.runs()
    .flat_map(row => row.filter(run => run.style == page.style_of(ink)).map(run => copy run.text))
    .join("|")
}

const example_last: Str = embed "../examples/last.txt"
const example_draft: Str = embed "../examples/draft.txt"

test "the example shows what README.md says" {
  screen = Screen(example_last, example_draft)
  expect screen.summary() == "5 reworded, 1 moved, 1 added, 1 removed"
  expect spelled(screen.app.draft.shifts, scales.defaults())
    == "▲2 modest → solid, ▼2 strong → moderate, ▼1 elevated → somewhat elevated, ▲1 may → is prepared to"
}

test "changes are marked as they're typed" {
  var screen = Screen("Growth was slight.", "Growth was slight.")
  frame = screen.press("{end}{left}{ctrl_w}flat")
  expect inked(frame, :removed) == "slight" and inked(frame, :added) == "flat"
  retyped = screen.press("\x7f\x7f\x7f\x7fslight")
  expect inked(retyped, :removed) == "" and inked(retyped, :added) == ""
}

test "typing can be undone and redone" {
  var screen = Screen("One.", "One.")
  _ = screen.press("{end}\r\x1b[200~Two.\rThree.\x1b[201~{ctrl_z}")
  expect screen.app.draft.text == "One.\n"
  _ = screen.press(ctrl_y)
  expect screen.app.draft.text == "One.\nTwo.\nThree."
}

test "Up and Down keep their column across a short row" {
  var screen = Screen("", "Pay rose\n\nPrices fell")
  _ = screen.press("{end}{down}{down}X{up}{up}Y")
  expect screen.app.draft.text == "Pay roseY\n\nPrices fXell"
}

test "the page scrolls to the caret" {
  text = "Line.\n".repeat(100) + "The end."
  var screen = Screen(text, text)
  expect not screen.press("").text().contains("The end.")
  expect screen.press(ctrl_end).text().contains("The end.")
}

test "a click places the caret" {
  var screen = Screen("One.\nTwo.", "One.\nTwo.")
  (column, row) = try screen.press("").cursor
  _ = screen.press("\x1b[<0;{column + 3};{row + 2}MX")
  expect screen.app.draft.text == "One.\nTwXo."
}

test "Tab finds a change, and Ctrl-R does what the screen offers" {
  var screen = Screen("Growth was slight in May.", "Growth was flat in late May.")
  shown = screen.press("\t").text()
  expect shown.contains("2 reworded") and shown.contains("Growth was slight in May.")
  expect shown.contains("Ctrl-R puts back “slight”")
  expect screen.press("{ctrl_r}\t").text().contains("Ctrl-R takes out “late”")
  expect screen.app.draft.text == "Growth was slight in late May."
  expect screen.press(ctrl_r).text().contains("no changes")
}

test "any one of several removed sentences can be put back" {
  var screen = Screen("One. Two. Three. Four. Five.", "One. Five.")
  _ = screen.press("\t\t\t{shift_tab}{ctrl_r}")
  expect screen.app.draft.text == "One. Three. Five."
}

test "a move is marked at both ends, and goes back from either" {
  var screen = Screen("One. Two. Three.", "Two. Three. One.")
  frame = screen.press(each("\t", "\t\t"))
  expect inked(frame, :moved_away) == "One. " and inked(frame, :moved) == " |One."
  _ = screen.press(ctrl_r)
  expect screen.app.draft.text == "One. Two. Three."
}

test "away from any change, Ctrl-R only says so" {
  var screen = Screen("Growth was slight.", "Growth was flat.")
  expect screen.press(ctrl_r).text().contains("no change at the caret")
  expect screen.app.draft.text == "Growth was flat."
  screen.session.advance(notice_time)
  expect screen.press("").text().contains(hints)
}

test "a shift in tone appears in the margin and in its panel" {
  var screen = Screen("We met.\nGrowth was slight.", "We met.\nGrowth was slight.")
  expect screen.press("").text().contains("No shifts.")
  shown = screen.press("{ctrl_end}{left}{ctrl_w}moderate").text()
  expect shown.contains("▲  Growth") and shown.contains("slight → moderate")
  expect shown.contains("Tone ▲1 ▼0") and shown.contains("▲ pace ·○─●···")
}

test "a weaker term points down, in the margin and in the panel" {
  var screen = Screen(
    "Growth was strong.\nPay was low.\nRisks are high.",
    "Growth was slight.\nPay was high.\nRisks are low.",
  )
  shown = screen.press("").text()
  expect shown.contains("\n ▼ Growth")
    and shown.contains("\n▲  Pay")
    and shown.contains("\n ▼ Risks")
  expect shown.contains("Tone ▲1 ▼2") and shown.contains("▼ pace ·●───○·")
}

test "an arrow stands by its term, and not by a struck sentence before it" {
  var screen = Screen("We met.\n\nPay fell.\n\nSome saw risks.", "We met.\n\nMany saw risks.")
  expect screen.press("").text().contains("\n▲  Some Many saw risks.")
}

test "a long list of shifts follows the caret" {
  var screen = Screen(
    "Pay was low. ".repeat(20) + "Growth was solid.",
    "Pay was high. ".repeat(20) + "Growth was weak.",
  )
  expect not screen.press("").text().contains("solid → weak")
  expect screen.press(ctrl_end).text().contains("solid → weak")
}

test "a sentence that's cut and pasted shows as moved" {
  var screen = Screen("One. Two. Three.", "One. Two. Three.")
  expect screen.press(ctrl_x).text().contains("1 removed")
  expect screen.press("{ctrl_end}{ctrl_v}").text().contains("1 moved")
  expect screen.app.draft.text == "Two. Three. One."
}

test "before anything is cut, Ctrl-V only says so" {
  var screen = Screen("Prices rose.", "Prices rose.")
  expect screen.press(ctrl_v).text().contains("Cut a sentence with Ctrl-X first.")
  expect screen.app.draft.text == "Prices rose."
}

test "a removed sentence comes back apart from one that was moved into its paragraph" {
  var screen = Screen(
    laid_out("Prices rose. Output fell. Wages held. ¶ Jobs grew. Rates stay."),
    laid_out("Prices rose. Rates stay. Wages held. ¶ Jobs grew."),
  )
  expect screen.summary() == "1 moved, 1 removed"
  _ = screen.press("\t{ctrl_r}")
  expect screen.app.draft.text
    == laid_out("Prices rose. Output fell. ¶ Rates stay. Wages held. ¶ Jobs grew.")
}

test "a blank line that sets a sentence apart has the last statement's line breaks" {
  blank = each("\n\n", "\r\n\r\n")
  last = "Heading{blank}One. Two."
  var screen = Screen(last, last)
  _ = screen.press("{ctrl_x}{ctrl_v}")
  expect screen.app.draft.text == last

  screen = Screen("Heading{blank}", "New.{blank}")
  _ = screen.press(ctrl_r)
  expect screen.app.draft.text == "Heading{blank}New.{blank}"
}

test "a struck sentence can't be cut" {
  draft = each("One. Two.", "One. Six.")
  var screen = Screen("One. Two. Six.", draft)
  _ = screen.press("\t{ctrl_x}")
  expect screen.app.draft.text == draft
}

test "Ctrl-X at the end of a struck sentence doesn't cut its neighbor" {
  var screen = Screen("One. Two.{each(" ", "\n\n")}Six.", "One. Two.")
  _ = screen.press("{ctrl_end}{ctrl_x}")
  expect screen.app.draft.text == "One. Two."
}

test "Tab stops at a rewording and at the break beside it, and each goes back alone" {
  var screen = Screen(jobs_joined, jobs_split)
  shown = screen.press("\t\t").text()
  expect shown.contains("1 reworded, 1 split") and shown.contains("Ctrl-R joins these sentences")
  _ = screen.press(ctrl_r)
  expect screen.app.draft.text == jobs_joined.replace("strong", "modest")

  screen = Screen(jobs_joined, jobs_split)
  after = screen.press("\t{ctrl_r}").text()
  expect screen.app.draft.text == jobs_split.replace("modest", "strong")
  expect after.contains("  1 split") and after.contains("No shifts.")
}

test "the panel has both sentences of a join, which Ctrl-R splits in one step" {
  var screen = Screen(jobs_split, jobs_joined)
  shown = screen.press("\t\t").text()
  expect shown.contains(jobs_split) and shown.contains("Ctrl-R splits this sentence")
  _ = screen.press(ctrl_r)
  expect screen.app.draft.text == jobs_split.replace("modest", "strong")
  _ = screen.press(ctrl_z)
  expect screen.app.draft.text == jobs_joined
}

test "a split or a join at an abbreviation is one change, which goes back in one step" {
  whole = "Prices rose for food, fuel, etc., and wages fell in most regions."
  parts = "Prices rose for food, fuel, etc. Wages fell in most regions."
  (last, draft, count) = each((whole, parts, "1 split"), (parts, whole, "1 joined"))
  var screen = Screen(last, draft)
  expect screen.summary() == count
  _ = screen.press("\t{ctrl_r}")
  expect screen.app.draft.text == last
}

test "an abbreviation that gave way to another at a split goes back, and leaves the split" {
  var screen = Screen(
    "Prices rose at Acme Corp., and wages fell in most regions.",
    "Prices rose at Acme Co. Wages fell in most regions.",
  )
  expect screen.summary() == "1 reworded, 1 split"
  _ = screen.press("\t{ctrl_r}")
  expect screen.app.draft.text == "Prices rose at Acme Corp. Wages fell in most regions."
  expect screen.summary() == "1 split"
}

test "putting back comes to an end where a sentence runs into the next" {
  (last, draft) =
    each(("\ns\". 's,\"", "s,'"), ("- Rates stay\n- Bonds run down", "Bonds run down"))
  var screen = Screen(last, draft)
  expect screen.press("\t{ctrl_r}".repeat(10)).text().contains("  no changes")
}

test "the panel grows to show all of a long join" {
  parts = List.filled_by(9, n => "Prices of goods{n} and crops{n} rose in the town")
  var screen = Screen("{parts.join(". ")} at last.", "{parts.join("; ")}.", (each(50, 80), 24))
  (_, panel) = screen.press("\t").text().cut_text("Last statement")
  expect (try panel).contains("goods0") and (try panel).contains("last.")
}

test "Ctrl-X cuts just one part of a split" {
  var screen = Screen(jobs_joined, jobs_split)
  _ = screen.press(ctrl_x)
  expect screen.app.draft.text == "The unemployment rate has remained low."
  _ = screen.press("{ctrl_z}{ctrl_end}{ctrl_x}")
  expect screen.app.draft.text == "Job gains have been modest."
}

test "Ctrl-X cuts just one part, from either end of any part" (both: Regrouped) {
  text = both.draft()
  start = App(Draft(both.last(), text, []))
  all = sentences.split(text)
  for index, part in all {
    for place in [start.redline.place_of_byte(part.start), start.redline.place_of(part.end)] {
      var app = copy start
      app.move_to(place)
      app.cut()
      expect sentences.split(app.draft.text).map(one => one.text_in(app.draft.text))
        == (all[..index] + all[index + 1..]).map(one => one.text_in(text))
    }
  }
}

test "a mark's style isn't marked, and Tab and Ctrl-R find nothing there" {
  last = "The Committee’s goal is “price stability” over time."
  draft = `The Committee's goal is "price stability" over time.`
  var screen = Screen(last, draft, (100, 24))
  frame = screen.press("")
  (top, panel) = frame.text().cut_text("Last statement")
  expect top.contains("no changes") and top.count("Committee") == 1 and top.contains(draft)
  expect (try panel).contains(last)
  expect inked(frame, :same).contains(draft) and inked(frame, :same).contains(last)

  expect screen.press("\t").text().contains("There are no changes.") and screen.app.place == 0
  screen.app.move_to(each(0, "The Committee".size))
  expect screen.press(ctrl_r).text().contains("no change at the caret")
  expect screen.app.draft.text == draft
}

test "Tab passes a mark's style, and putting back another word leaves it" {
  var screen = Screen(
    "The Committee’s view is that growth is strong.",
    "The Committee's view is that growth is modest.",
  )
  frame = screen.press("\t")
  expect inked(frame, :removed) == "strong" and inked(frame, :added) == "modest"
  shown = frame.text()
  expect shown.contains("1 reworded") and shown.contains("Ctrl-R puts back “strong”")
  expect shown.contains("Tone ▲0 ▼1") and shown.contains("strong → modest")
  expect screen.press(ctrl_r).text().contains("no changes")
  expect screen.app.draft.text == "The Committee's view is that growth is strong."
}

test "a word that's put back has the last statement's own mark" {
  last = "The Committee’s goal is unchanged."
  var screen = Screen(last, "The Board's goal is unchanged.")
  expect screen.press("\t").text().contains("1 reworded")
  _ = screen.press(ctrl_r)
  expect screen.app.draft.text == last
}

test "the help takes the keys until it's closed" {
  var screen = Screen("One.", "One.")
  expect screen.press("\x1bOPx").text().contains("put back the change at the caret")
  _ = screen.press("\x1bOPy")
  expect screen.app.draft.text == "yOne."
}

test "an accent typed onto a space can be put back" {
  var screen = Screen("Pay rose.", "Pay \u{301}rose.")
  _ = screen.press("\t{ctrl_r}")
  expect screen.app.draft.text == "Pay rose."
}

// Odd characters, Delete, Right, Page Down, a paste of control characters and a click.
const odd_keys =
  "\u{301}|金|🇳|\u{200d}|\x1b[3~|\x1b[C|\x1b[6~|\x1b[200~\t\x07\x1b[201~|\x1b[<0;9;3M"

fn any_key(choice: u8) -> Text {
  usual = "a|Z|.| |\r|\x7f|\t|{up}|{down}|{left}|{end}|{ctrl_end}|{shift_tab}"
  all = "{usual}|{ctrl_r}|{ctrl_v}|{ctrl_w}|{ctrl_x}|{ctrl_y}|{ctrl_z}|{odd_keys}"
  keys = all.split('|').list()
  keys[choice % keys.size]
}

// Each key takes a comparison and a frame, so these are kept short.
type Presses = List<u8> where it.size <= 40
type Short = Statement where it.sentences.size <= 8

test "any keys work on any screen, and can all be undone" (
  last: Short,
  draft: Short,
  size: (u8, u8),
  presses: Presses,
) {
  var screen = Screen(last.text(), draft.text(), (size.0 / 2, size.1 / 8))
  for choice in presses {
    _ = screen.press(any_key(choice))

    // A change may begin inside a grapheme, where the editor's caret can't stand.
    offset = screen.app.redline.offset_at(screen.app.place)
    expect unicode.grapheme_start(screen.app.draft.text, offset) == screen.app.draft.caret()
  }

  _ = screen.press(ctrl_z.repeat(presses.size))
  expect screen.app.draft.text == draft.text()
}

type Tiny = Statement where it.sentences.size <= 3

test "from any place, Ctrl-X cuts just the sentence that the caret touches" (
  last: Tiny,
  draft: Tiny,
) {
  start = App(Draft(last.text(), draft.text(), []))
  shown = start.redline.text
  for place in 0..=shown.size {
    // The caret can't stand inside a grapheme, and the middle of a word is like its ends.
    if unicode.grapheme_start(shown, place) != place { continue }
    if 0 < place < shown.size and shown.bytes[place - 1..=place].all(c => c.is_letter()) {
      continue
    }

    var touched = List<Text>()
    for index, passage in start.draft.passages.value {
      if passage is :spacing(_) | :removed(..) | :moved_away(..) { continue }
      marks = start.redline.marks.filter(mark => mark.passage == index)
      (first, final) = (marks[0].places.start, marks[marks.size - 1].places.end)
      padded = shown[first..final]
      if final - padded.trim_start().size <= place <= first + padded.trim_end().size {
        touched.push(
          if passage is :added(text, _) { text } else { spans.draft_text(passage.spans()) }
        )
      }
    }

    var app = copy start
    app.move_to(place)
    app.cut()
    if touched.first() is some(sentence) {
      expect app.draft.text.count(sentence) == draft.text().count(sentence) - 1
    } else {
      expect app.draft.text == draft.text()
    }
  }
}
