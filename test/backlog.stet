// Ends the built program while it's far behind with its keys. A simulated machine can't show that,
// since comparing takes no time there.
import io
import tasks
import ./editor { Editor, Ending }

fn regions(count: Size, grade: Str) -> Text {
  List.filled_by(count, n => "Prices in region {n} rose at a {grade} pace.").join(" ")
}

fn end_during_plain_keys(count: Size, ending: Ending) {
  (draft, keys) = (regions(count, "modest"), "word ".repeat(612))
  var session = Editor.start(regions(count, "strong"), draft)
  session.press("", "{count} reworded")
  session.press("KEEP ", "KEEP Prices")
  session.press(keys, "")
  _ = tasks.sleep(1s)
  session.end(ending)

  saved = io.read_text("draft.txt")
  rest = saved.strip_prefix("KEEP ") else panic("what the screen had shown was lost")
  if not (rest.strip_suffix(draft) is some(typed) and keys.starts_with(typed)) {
    panic("the saved draft is wrong")
  }
}

fn main() {
  for ending in [Ending.close, :terminate] {
    end_during_plain_keys(100, ending)
    end_during_plain_keys(400, ending)
  }
}
