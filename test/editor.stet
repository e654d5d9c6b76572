// Drives the built program, PROGRAM, on a terminal of its own.
import exec
import io
import settings
import tasks
import extra/tui

// `screen` is a terminal emulator, which plays the program's output.
pub type Editor { child: exec.Child, screen: tui.Pane }

pub fn Editor.start(last: Str, draft: Str) -> Editor {
  program = settings.program("PROGRAM") else panic("PROGRAM isn't set")
  options = exec.Start {
    input: :terminal,
    output: :terminal,
    rows: 24,
    columns: 80,
    input_permit: exec.any_input(),
  }

  io.save("last.txt", last)
  io.save("draft.txt", draft)
  :started(child) =
    exec.start("{program} last.txt draft.txt", options) else panic("it didn't start")
  Editor { child, screen: tui.Pane.new(80, 24, 0) }
}

// Types the keys, and waits for the screen to show the text.
pub fn Editor.press(edit self, keys: Str, text: Str) {
  terminal = Exec.stream(@child, :input) else panic("it has no terminal")
  terminal.add(keys.bytes)
  while not @screen.frame(0).text().contains(text) {
    output = tasks.limit_waits(10s, () => terminal.next()) catch _ { none }
    _ = @screen.push(output else panic("it didn't show {text}, but {@screen.frame(0).text()}"))
  }
}

pub fn Editor.quit(take self) {
  terminal = Exec.stream(@child, :input) else panic("it has no terminal")
  terminal.add("\x11".bytes)  // Ctrl-Q

  // Read to the end, since it can't end while the terminal's buffer is full.
  while tasks.limit_waits(10s, () => terminal.next()) is not none {}
  if not exec.wait_for_end(@child) is :exited(0) { panic("it didn't end cleanly") }
}

pub type Ending = close | terminate | hangup | interrupt

// Ends the program from outside, and expects it to stop by that signal.
pub fn Editor.end(take self, ending: Ending) {
  terminal = Exec.stream(@child, :input) else panic("it has no terminal")
  match ending {
    :close => _ = terminal.into_owner()
    :terminate => _ = Exec.signal(@child, :term, false)
    :hangup => _ = Exec.signal(@child, :hup, false)
    :interrupt => _ = Exec.signal(@child, :int, false)
  }

  while ending is not :close and tasks.limit_waits(10s, () => terminal.next()) is not none {}
  if not exec.wait_for_end(@child) is :killed(_) { panic("it didn't end by the signal") }
}
