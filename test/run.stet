// Edits a statement of 2,000 sentences in the built program.
import io
import ./editor { Editor }

fn main() {
  rest = List.filled_by(2_000, region => "Prices in region {region} were stable.").join(" ")
  var session =
    Editor.start("Growth was slight.\n\nWe met. {rest}", "Growth was slight.\n\n{rest} We met.")
  session.press("", "1 moved")
  session.press("\x1b[F\x17strong.", "slight → strong")  // End and Ctrl-W
  session.press("\t\x12\x05", "Exported")                // Tab, Ctrl-R and Ctrl-E
  session.quit()

  if io.read_text("draft.txt") != "Growth was strong.\n\nWe met. {rest}" {
    panic("the saved draft is wrong")
  }

  if not io.read_text("comparison.html").contains("<del>slight</del><ins>strong</ins>") {
    panic("the export is wrong")
  }
}
