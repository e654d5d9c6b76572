// Ends the built program while it's far behind with its keys. A simulated machine can't show that,
// since comparing takes no time there.
import io
import tasks
import ./editor { Editor, Ending }

const ctrl_s = "\x13"
const left_and_right = "\x1b[D\x1b[C"

fn regions(count: Size, grade: Str) -> Text {
  List.filled_by(count, n => "Prices in region {n} rose at a {grade} pace.").join(" ")
}

// Waiting keys, and the text that they'd type.
data Backlog { keys: Text, typed: Text }

fn plain(text: Str) -> Backlog { Backlog { keys: text, typed: text } }

fn pasted(text: Str, times: Size) -> Backlog {
  Backlog { keys: "\x1b[200~{text}\x1b[201~".repeat(times), typed: text.repeat(times) }
}

// Sends the keys as soon as the screen shows a word that isn't saved yet.
fn start_behind(count: Size, keys: Str) -> Editor {
  var session = Editor.start(regions(count, "strong"), regions(count, "modest"))
  session.press("", "{count} reworded")
  session.press("KEEP ", "KEEP Prices")
  session.press(keys, "")
  session
}

// Returns how much of the backlog the file has, which it must have from the first key on.
fn kept_of(backlog: Backlog, count: Size, path: Path = "draft.txt") -> Size {
  saved = io.read_text(path)
  rest = saved.strip_prefix("KEEP ") else panic("what the screen had shown was lost")
  typed = rest.strip_suffix(regions(count, "modest")) else panic("the old draft was damaged")
  if not backlog.typed.starts_with(typed) { panic("a key was dropped, and a later one kept") }
  typed.size
}

fn check_ending(count: Size, backlog: Backlog, ending: Ending, delay: Duration) {
  session = start_behind(count, backlog.keys)
  _ = tasks.sleep(delay)
  session.end(ending)
  _ = kept_of(backlog, count)
}

fn check_saving_goes_on(backlog: Backlog) {
  session = start_behind(400, backlog.keys)
  var kept: Size = 0
  for _ in 0..2 {
    _ = tasks.sleep(2.5s)
    before = replace(edit kept, kept_of(backlog, 400))
    if before == kept and kept < backlog.typed.size { panic("saving stopped") }
  }

  session.end(:terminate)
}

// Ctrl-S is typed before there's a warning, behind more keys than the editor reads at once.
fn check_other_text_stays() {
  var session = start_behind(40, "")
  io.save("draft.txt", "Other text.")
  session.press("{ctrl_s}{left_and_right.repeat(2_000)}{ctrl_s}End ", "End Prices")
  session.press("", "Ctrl-S overwrites it")
  session.end(:close)
  if io.read_text("draft.txt") != "Other text." { panic("another program's text was overwritten") }
  if kept_of(plain("End "), 40, "unsaved-drafts/1.txt") != 4 { panic("the copy is short") }
}

// Once this sentence changes, comparing it takes longer than a signal allows.
fn check_one_slow_key(ending: Ending) {
  clauses = List.filled_by(12_000, n => "Region{n} saw modest growth in town{n}")
  text = "We met. {clauses.join(", ")}."
  var session = Editor.start(text, text)
  session.press("", "no changes")
  session.press("Keep. ", "Keep. We met.")
  session.press("\x1b[1;5F\x7f", "")  // Ctrl-End and Backspace
  _ = tasks.sleep(500ms)
  session.end(ending)
  if not io.read_text("draft.txt").starts_with("Keep. {text.trim_suffix(".")}") {
    panic("what the screen had shown was lost to one slow key")
  }
}

fn main() {
  words = plain("word ".repeat(612))
  for ending in [Ending.close, :terminate] {
    for count in [100, 400] { check_ending(count, words, ending, 1s) }
    check_one_slow_key(ending)
  }

  for backlog in [words, pasted("word ", 200), Backlog { keys: "\t".repeat(4_000), typed: "" }] {
    for ending in Ending.all { check_ending(1_000, backlog, ending, 200ms) }
  }

  check_saving_goes_on(words)
  check_other_text_stays()
}
