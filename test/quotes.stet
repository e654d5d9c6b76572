// Edits 4,000 sentences that were all retyped with straight marks, in the built program.
import io
import ./editor { Editor }

fn main() {
  curly = List.filled_by(4_000, n => "Region {n}’s prices were “stable” in May.").join(" ")
  straight = curly.replace("’", "'").replace("“", "\"").replace("”", "\"")
  var session =
    Editor.start("{curly} The Bank’s goal stands.", "{straight} The Board's goal stands.")
  session.press("", " 1 reworded")
  session.press("\t\x12", "no changes")  // Tab and Ctrl-R
  session.press("\x05", "Exported")      // Ctrl-E
  session.quit()

  if io.read_text("draft.txt") != "{straight} The Bank’s goal stands." {
    panic("the saved draft is wrong")
  }

  (_, some(marked)) =
    io.read_text("comparison.html").cut_text("<main>") else panic("it has no text")
  if marked.contains("<del") or marked.contains("<ins") { panic("the export marks a change") }
}
