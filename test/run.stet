// Edits a statement of 2,000 sentences in the built program, PROGRAM, on a terminal of its own.
import exec
import io
import net
import settings
import tasks
import extra/tui

// Plays the program's output on `screen`, which is a terminal emulator, until that shows `text`.
fn wait_for(terminal: net.Conn, edit screen: tui.Pane, text: Str) {
  while not screen.frame(0).text().contains(text) {
    output = tasks.limit_waits(10s, () => terminal.next()) catch _ { none }
    _ = screen.push(output else panic("it didn't show {text}, but {screen.frame(0).text()}"))
  }
}

fn main() {
  program = settings.program("PROGRAM") else panic("PROGRAM isn't set")
  options = exec.Start {
    input: :terminal,
    output: :terminal,
    rows: 24,
    columns: 80,
    input_permit: exec.any_input(),
  }

  rest = List.filled_by(2_000, region => "Prices in region {region} were stable.").join(" ")
  io.save("last.txt", "Growth was slight.\n\nWe met. {rest}")
  io.save("draft.txt", "Growth was slight.\n\n{rest} We met.")
  :started(child) =
    exec.start("{program} last.txt draft.txt", options) else panic("it didn't start")
  terminal = Exec.stream(child, :input) else panic("it has no terminal")
  var screen = tui.Pane.new(80, 24, 0)
  wait_for(terminal, edit screen, "1 moved")
  terminal.add("\x1b[F\x17strong.".bytes)  // End and Ctrl-W
  wait_for(terminal, edit screen, "slight → strong")
  terminal.add("\t\x12\x05".bytes)  // Tab, Ctrl-R and Ctrl-E
  wait_for(terminal, edit screen, "Exported")
  terminal.add("\x11".bytes)  // Ctrl-Q

  // Read to the end, since it can't end while the terminal's buffer is full.
  while tasks.limit_waits(10s, () => terminal.next()) is not none {}
  if not exec.wait_for_end(child) is :exited(0) { panic("it didn't end cleanly") }
  if io.read_text("draft.txt") != "Growth was strong.\n\nWe met. {rest}" {
    panic("the saved draft is wrong")
  }

  if not io.read_text("comparison.html").contains("<del>slight</del><ins>strong</ins>") {
    panic("the export is wrong")
  }
}
