// Edits one sentence of 1,000 clauses that was split at every comma, in the built program.
import io
import ./editor { Editor }

fn main() {
  clauses = List.filled_by(1_000, n => "Region{n} saw modest growth in town{n}")
  draft = "{clauses.join(". ")}.".replace("modest", "strong")
  var session = Editor.start("{clauses.join(", ")}.", draft)
  session.press("", "1000 reworded, 999 split")
  session.press("", "Tone ▲1000 ▼0")
  session.press("\t\t\x12", "1000 reworded, 998 split")  // Tab, Tab and Ctrl-R
  session.press("\x05", "Exported")                      // Ctrl-E
  session.quit()

  if io.read_text("draft.txt") != draft.replace("town0. ", "town0, ") {
    panic("the saved draft is wrong")
  }

  if not io.read_text("comparison.html")
      .contains("<td>Region999 saw strong growth in town999.</td>") {
    panic("the export is wrong")
  }
}
