// Helpers for the tests that run the real main on a simulated machine.
import extra/tui
import server/scenarios {
  HostProcess, becomes_true, main_host, read_file, start_command, write_file,
}
import ./main

pub const ctrl_c = "\x03"
pub const ctrl_e = "\x05"
pub const ctrl_q = "\x11"
pub const ctrl_s = "\x13"
pub const f1 = "\x1bOP"
pub const ctrl_end = "\x1b[1;5F"

pub const pay = "Pay was low."
pub const usual_names = "last.txt draft.txt"
pub const warning = "Not saved: the file was changed elsewhere. Ctrl-S overwrites it."

pub fn on_machine(scene: fn()) { scenarios.run(main.main, autostart: false, scene) }

pub fn screen(program: HostProcess) -> Text {
  var pane = tui.Pane.new(80, 24, 0)
  _ = pane.push(program.terminal_output().bytes)
  pane.frame(0).text()
}

// Types the keys, and waits for the screen to show the text.
pub fn press(program: HostProcess, keys: Str, expected: Str) {
  program.type_text(keys)
  _ = becomes_true(3s, () => screen(program).contains(expected))
  expect screen(program).contains(expected)
}

// Writes whichever statements are given, and waits for the editor to show them.
pub fn start(last: Str? = pay, draft: Str? = none, arguments: Str = usual_names) -> HostProcess {
  if last is some(text) { write_file("last.txt", text) }
  if draft is some(text) { write_file("draft.txt", text) }
  program = start_command(arguments, has_terminal: true)
  press(program, "", "F1 help")
  if last is some(text) { expect screen(program).contains(text.first_bytes(7)) }
  if draft is none or draft == last { expect screen(program).contains("no changes") }
  program
}

// Adds a sentence to a draft of `pay`, and returns the draft once the file holds it.
pub fn type_and_wait(program: HostProcess) -> Text {
  program.type_text("{ctrl_end} Jobs grew.")
  scenarios.wait(2s)
  expect read_file("draft.txt") == "{pay} Jobs grew."
  "{pay} Jobs grew."
}

pub fn expect_printed(program: HostProcess, text: Str) {
  shown = screen(program).replace("\n", "")
  expect shown.contains(text) and shown.contains("the draft isn't saved")
  expect shown.contains("elsewhere")
}

pub fn close_terminal(program: HostProcess) {
  program.close_output()
  program.close_input()
  program.signal(:hup)
}

pub fn has_unsaved_folder() -> Bool {
  main_host().edit_disk(disk => disk.is_folder("unsaved-drafts"))
}
