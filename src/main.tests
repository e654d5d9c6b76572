// These tests run the real main on a simulated machine.
import file_details
import extra/tui
import server/scenarios {
  HostProcess, becomes_true, main_host, read_file, remove_file, run_command, set_disk_fault,
  start_command, write_file,
}

const ctrl_c = "\x03"
const ctrl_e = "\x05"
const ctrl_q = "\x11"
const ctrl_s = "\x13"
const f1 = "\x1bOP"
const ctrl_end = "\x1b[1;5F"

const warning = "Not saved: the file was changed elsewhere. Ctrl-S overwrites it."

fn screen(program: HostProcess) -> Text {
  var pane = tui.Pane.new(80, 24, 0)
  _ = pane.push(program.terminal_output().bytes)
  pane.frame(0).text()
}

// Types the keys, and waits for the screen to show the text.
fn press(program: HostProcess, keys: Str, expected: Str) {
  program.type_text(keys)
  _ = becomes_true(3s, () => screen(program).contains(expected))
  expect screen(program).contains(expected)
}

fn start(options: Str = "") -> HostProcess {
  write_file("last.txt", "Pay was low.")
  program = start_command("last.txt draft.txt {options}", has_terminal: true)
  press(program, "", "Pay was")
  program
}

test "a missing draft starts as the last statement" with scenarios {
  scenarios.run(main, autostart: false, () => {
    program = start()
    press(program, "Hi. ", "Hi. Pay was low.")
    program.type_text(ctrl_q)
    expect program.wait_for_exit(3s) == 0
    expect read_file("draft.txt") == "Hi. Pay was low." and read_file("last.txt") == "Pay was low."
  })
}

fn expect_refusal(arguments: Str, reason: Str) {
  outcome = run_command(arguments)
  expect outcome.exit_code == 1 and outcome.stderr.contains(reason)
}

test "it says why it can't start" with scenarios {
  scenarios.run(main, autostart: false, () => {
    expect_refusal("last.txt draft.txt", "no such file")
    write_file("last.txt", "Pay was low.")
    expect_refusal("last.txt draft.txt", "can't use the terminal")
    expect_refusal("last.txt ./last.txt", "a file of its own")
    write_file("scales.txt", "\nlevel: low")
    expect_refusal("last.txt draft.txt --scales scales.txt", "line 2 of the scales")
    write_file("draft.txt", [0xff])
    expect_refusal("last.txt draft.txt", "UTF-8")
  })
}

test "the draft is saved as it's typed, with its byte-order mark" with scenarios {
  scenarios.run(main, autostart: false, () => {
    write_file("draft.txt", "\u{feff}Pay was low.")
    program = start()
    press(program, "", "no changes")
    press(program, "Hi. ", "1 added")
    expect becomes_true(2s, () => read_file("draft.txt") == "\u{feff}Hi. Pay was low.")
    program.signal(:kill)
  })
}

test "the draft is saved after Ctrl-C or a signal" with scenarios {
  scenarios.run(main, autostart: false, () => {
    program = start()
    press(program, "Hi. ", "1 added")
    if each(true, false) { program.type_text(ctrl_c) } else { program.signal(each(:term, :hup)) }
    expect program.wait_for_exit(3s) != 0
    expect read_file("draft.txt") == "Hi. Pay was low."
  })
}

test "two editors of one draft don't overwrite each other unasked" with scenarios {
  scenarios.run(main, autostart: false, () => {
    (first, second) = (start(), start())
    first.type_text("One. {ctrl_s}")
    second.type_text("Two. {ctrl_s}")
    scenarios.wait(3s)

    is_first_saved = read_file("draft.txt") == "One. Pay was low."
    (loser, text) = if is_first_saved { (second, "Two.") } else { (first, "One.") }
    press(loser, "", "changed elsewhere")
    press(loser, ctrl_s, "Saved.")
    expect read_file("draft.txt") == "{text} Pay was low."
  })
}

// Returns the editor and its draft, once the file holds that.
fn start_saved(has_typed: Bool) -> (HostProcess, Text) {
  for name in ["last.txt", "draft.txt"] { write_file(name, "Growth was slight.") }
  program = start_command("last.txt draft.txt", has_terminal: true)
  press(program, "", "no changes")
  if not has_typed { return (program, "Growth was slight.") }

  program.type_text("{ctrl_end} Pay rose.")
  scenarios.wait(2s)
  expect read_file("draft.txt") == "Growth was slight. Pay rose."
  (program, "Growth was slight. Pay rose.")
}

fn expect_printed(program: HostProcess, text: Str) {
  shown = screen(program).replace("\n", "")
  expect shown.contains(text) and shown.contains("the draft isn't saved")
  expect shown.contains("elsewhere")
}

test "Ctrl-S warns of a file that was replaced, and then overwrites it" with scenarios {
  scenarios.run(main, autostart: false, () => {
    (program, text) = start_saved(each(true, false))
    write_file("draft.txt", "Other text.")
    press(program, ctrl_s, warning)
    expect not screen(program).contains("Saved.") and read_file("draft.txt") == "Other text."
    press(program, ctrl_s, "Saved.")
    expect read_file("draft.txt") == text
  })
}

test "Ctrl-S doesn't answer the warning while the help shows" with scenarios {
  scenarios.run(main, autostart: false, () => {
    for name in ["last.txt", "draft.txt"] { write_file(name, "Prices rose.") }
    program = start_command("last.txt draft.txt", has_terminal: true)
    press(program, "", "no changes")
    write_file("draft.txt", "Other text.")
    press(program, ctrl_s, warning)
    press(program, "{f1}{ctrl_s}", "Esc closes it")
    scenarios.wait(2s)
    expect read_file("draft.txt") == "Other text."
    press(program, "{f1}{ctrl_s}", "Saved.")
    expect read_file("draft.txt") == "Prices rose."
  })
}

test "Ctrl-Q asks if the file was replaced, and then prints the draft" with scenarios {
  scenarios.run(main, autostart: false, () => {
    (program, text) = start_saved(each(true, false))
    write_file("draft.txt", "Other text.")
    press(program, ctrl_q, "The draft isn't saved")
    program.type_text("y")
    expect program.wait_for_exit(3s) == 1 and read_file("draft.txt") == "Other text."
    expect_printed(program, text)
  })
}

test "Ctrl-Q writes the draft again if its file was deleted" with scenarios {
  scenarios.run(main, autostart: false, () => {
    (program, text) = start_saved(each(true, false))
    remove_file("draft.txt")
    program.type_text(ctrl_q)
    expect program.wait_for_exit(3s) == 0 and read_file("draft.txt") == text
  })
}

test "SIGTERM prints the draft if its file was replaced" with scenarios {
  scenarios.run(main, autostart: false, () => {
    (program, text) = start_saved(each(true, false))
    write_file("draft.txt", "Other text.")
    program.signal(:term)
    expect program.wait_for_exit(3s) is some(code) and code != 0
    expect read_file("draft.txt") == "Other text."
    expect_printed(program, text)
  })
}

test "an earlier “Saved.” goes once the file doesn't hold the draft" with scenarios {
  scenarios.run(main, autostart: false, () => {
    (program, _) = start_saved(false)
    press(program, ctrl_s, "Saved.")
    write_file("draft.txt", "Other text.")
    press(program, each(ctrl_s, "Hi. "), warning)
    expect not screen(program).contains("Saved.")
  })
}

test "a Ctrl-S that was typed before the warning showed doesn't overwrite" with scenarios {
  scenarios.run(main, autostart: false, () => {
    (program, _) = start_saved(false)
    write_file("draft.txt", "Other text.")
    program.type_text("Hi. {ctrl_s}{ctrl_s}")
    scenarios.wait(2s)
    expect read_file("draft.txt") == "Other text." and screen(program).contains(warning)
  })
}

test "nor does one that was typed while a slow drive held up the first" with scenarios {
  scenarios.run(main, autostart: false, () => {
    (program, _) = start_saved(false)
    write_file("draft.txt", "Other text.")
    set_disk_fault(:stalled("draft.txt"))
    for keys in ["Hi. {ctrl_s}", ctrl_s, ctrl_s] {
      program.type_text(keys)
      scenarios.wait(500ms)
    }

    expect not screen(program).contains(warning)
    set_disk_fault(:ok)
    scenarios.wait(2s)
    expect read_file("draft.txt") == "Other text." and screen(program).contains(warning)
  })
}

test "a warning that has been answered doesn't cover the next text" with scenarios {
  scenarios.run(main, autostart: false, () => {
    (program, text) = start_saved(false)
    for theirs in ["Other text.", "More text."] {
      write_file("draft.txt", theirs)
      press(program, ctrl_s, warning)
      expect read_file("draft.txt") == theirs
      press(program, ctrl_s, "Saved.")
      expect read_file("draft.txt") == text
    }
  })
}

test "Ctrl-S says “Saved.” just when the draft will outlast a power cut" with scenarios {
  scenarios.run(main, autostart: false, () => {
    (program, text) = start_saved(false)
    set_disk_fault(each(:full, :error, :error_after(1)))
    press(program, "Hi. {ctrl_s}", "Not saved")
    expect not screen(program).contains("Saved.")

    set_disk_fault(:ok)
    press(program, ctrl_s, "Saved.")
    scenarios.power_loss()
    expect read_file("draft.txt") == "Hi. {text}"
  })
}

test "a file that holds the draft needs no room on the disk" with scenarios {
  scenarios.run(main, autostart: false, () => {
    (program, text) = start_saved(each(true, false))
    contents = each("", "\u{feff}") + text
    write_file("draft.txt", contents)
    set_disk_fault(:full, optional: true)
    press(program, ctrl_s, "Saved.")
    program.type_text(ctrl_q)
    expect program.wait_for_exit(3s) == 0 and read_file("draft.txt") == contents
  })
}

test "a draft that can't be saved is kept on the screen, and then printed" with scenarios {
  scenarios.run(main, autostart: false, () => {
    program = start()
    set_disk_fault(:full)
    press(program, "Hi. ", "Not saved")
    press(program, ctrl_q, "The draft isn't saved")
    program.type_text("y")
    expect program.wait_for_exit(3s) == 1
    expect screen(program).contains("Hi. Pay was low.")
  })
}

test "a printed draft doesn't erase itself" with scenarios {
  scenarios.run(main, autostart: false, () => {
    write_file("draft.txt", "Pay was high.{each("\r", "\x1b[2J")}Prices were flat.")
    program = start()
    write_file("draft.txt", "Other text.")
    program.type_text(ctrl_c)
    expect program.wait_for_exit(3s) == 1
    expect_printed(program, "Pay was high.")
  })
}

type Control = u8 where it < 0x20 or 0x7f <= it < 0xa0
type Controls = List<(Control, Bool)> where it.size <= 8

test "whatever control characters a printed draft has, all of its words show" (controls: Controls)
    with scenarios {
  scenarios.run(main, autostart: false, () => {
    var text = "Pay was low0"
    for index, (control, has_code) in controls {
      text += "{Char(control)}{if has_code { "[2K" } else { "" }}low{index + 1}"
    }

    for name in ["last.txt", "draft.txt"] { write_file(name, text) }
    program = start_command("last.txt draft.txt", has_terminal: true)
    press(program, "", "no changes")
    write_file("draft.txt", "Other text.")
    program.type_text(ctrl_c)
    expect program.wait_for_exit(3s) == 1
    for index in 0..=controls.size { expect_printed(program, "low{index}") }
  })
}

test "saving resumes when the disk has room again" with scenarios {
  scenarios.run(main, autostart: false, () => {
    program = start()
    set_disk_fault(:full)
    press(program, "Hi. ", "Not saved")
    set_disk_fault(:ok)
    expect becomes_true(2s, () => not screen(program).contains("Not saved"))
    expect read_file("draft.txt") == "Hi. Pay was low."
  })
}

test "the answer to Ctrl-Q's question isn't typed into the draft" with scenarios {
  scenarios.run(main, autostart: false, () => {
    program = start()
    set_disk_fault(:full)
    press(program, "Hi. {ctrl_q}", "The draft isn't saved")
    set_disk_fault(:ok)
    if program.wait_for_exit(2s) is none { program.type_text("y") }
    code = program.wait_for_exit(3s)
    expect read_file("draft.txt") == "Hi. Pay was low." and code == 0
  })
}

test "Ctrl-E exports the comparison, by the economists' own scales" with scenarios {
  scenarios.run(main, autostart: false, () => {
    write_file("draft.txt", "Pay was lavish.")
    write_file("scales.txt", "generosity: low < lavish")
    program = start("--scales scales.txt")
    press(program, ctrl_e, "Exported to comparison.html")
    expect read_file("comparison.html") is some(html) and html.contains("▲ low → lavish")
  })
}

test "an export never replaces an input" with scenarios {
  scenarios.run(main, autostart: false, () => {
    write_file("scales.txt", "level: low < high")
    name = each("last.txt", "draft.txt", "scales.txt")
    press(start("--scales scales.txt --export {name}"), ctrl_e, "Not exported")
    expect read_file(name) is some(text) and not text.contains("<main>")
  })
}

fn link(name: Path, target: Path) {
  main_host().run_function(() => file_details.make_symlink(target, name) catch e { panic("{e}") })
}

test "a draft that becomes a link to the last statement isn't saved through it" with scenarios {
  scenarios.run(main, autostart: false, () => {
    (program, text) = start_saved(false)
    remove_file("draft.txt")
    link("draft.txt", "last.txt")
    for keys in ["Hi. ", ctrl_s, ctrl_s] {
      program.type_text(keys)
      scenarios.wait(2s)
      expect read_file("last.txt") == text and screen(program).contains("Not saved")
    }

    program.type_text(ctrl_c)
    expect program.wait_for_exit(3s) == 1 and read_file("last.txt") == text
    expect screen(program).contains("Hi. {text}")
  })
}

test "an export doesn't follow a link to the last statement" with scenarios {
  scenarios.run(main, autostart: false, () => {
    program = start()
    link("comparison.html", "last.txt")
    press(program, ctrl_e, "Not exported")
    expect read_file("last.txt") == "Pay was low."
  })
}

test "nor does it take the place of an input that's missing for now" with scenarios {
  scenarios.run(main, autostart: false, () => {
    write_file("scales.txt", "level: low < high")
    name = each("last.txt", "scales.txt")
    program = start("--scales scales.txt --export ./{name}")
    remove_file(name)
    press(program, ctrl_e, "Not exported")
    expect read_file(name) is none
  })
}

test "nothing is written through a link to a missing last statement" with scenarios {
  scenarios.run(main, autostart: false, () => {
    (program, _) = start_saved(false)
    for name in ["last.txt", "draft.txt"] { remove_file(name) }
    is_draft = each(true, false)
    link(if is_draft { "draft.txt" } else { "comparison.html" }, "last.txt")
    program.type_text(ctrl_e)
    scenarios.wait(1s)
    expect read_file("last.txt") is none
    expect screen(program).contains(if is_draft { "Not saved" } else { "Not exported" })
  })
}

test "the statements may be links to files elsewhere" with scenarios {
  scenarios.run(main, autostart: false, () => {
    write_file("march.txt", "Pay was low.")
    link("last.txt", "march.txt")
    link("draft.txt", "may.txt")
    program = start_command("last.txt draft.txt", has_terminal: true)
    press(program, "", "no changes")
    press(program, "Hi. {ctrl_e}", "Exported")
    expect read_file("may.txt") == "Hi. Pay was low."
  })
}

test "the draft is saved after the last statement's folder is renamed" with scenarios {
  scenarios.run(main, autostart: false, () => {
    write_file("march/last.txt", "Pay was low.")
    program = start_command("march/last.txt draft.txt", has_terminal: true)
    press(program, "", "no changes")
    main_host().run_function(() => io.rename("march", "archive") catch e { panic("{e}") })
    if each(false, true) { write_file("march", "See the archive.") }
    press(program, "Hi. {ctrl_s}", "Saved.")
    expect read_file("draft.txt") == "Hi. Pay was low."
  })
}

table Name | text: Str {
  last     | "last.txt"
  draft    | "draft.txt"
  export   | "comparison.html"
  other    | "other.txt"
}

fn Name.path(self) -> Path { system.any_path(@text) }

// What becomes of a name during a sitting.
type Fate = kept | removed | linked(Name)

// Follows the links from a name. Returns none if they go round in a circle.
fn destination(start: Name, fates: [Fate]) -> Name? {
  var name = start
  for _ in fates {
    :linked(next) = fates[Int(name)] else return name
    name = next
  }

  none
}

fn contents(name: Name) -> Text? {
  main_host().run_function(() => some(io.read_text(name.path())) catch _ { none })
}

test "however files are linked or removed, the last statement stays and a separate draft is saved" (
  fates: [Fate; 4],
) with scenarios {
  scenarios.run(main, autostart: false, () => {
    (program, text) = start_saved(false)
    for name in Name.all {
      if fates[Int(name)] is :kept { continue }
      if read_file(name.text) is not none { remove_file(name.text) }
      if fates[Int(name)] is :linked(target) { link(name.path(), target.path()) }
    }

    last = contents(:last)
    for keys in ["Hi. ", ctrl_s, ctrl_s, ctrl_e] {
      program.type_text(keys)
      scenarios.wait(100ms)
    }

    expect contents(:last) == last
    if destination(:draft, fates) is some(own) and destination(:last, fates) != own {
      expect contents(:draft) == "Hi. {text}"
    }
  })
}

test "the draft is saved if the terminal goes away" with scenarios {
  scenarios.run(main, autostart: false, () => {
    program = start()
    press(program, "Hi. ", "1 added")
    is_output_closed = each(true, false)
    if is_output_closed { program.close_output() }
    program.close_input()
    expect program.wait_for_exit(3s) == if is_output_closed { 141 } else { 130 }
    expect read_file("draft.txt") == "Hi. Pay was low."
  })
}

fn close_terminal(program: HostProcess) {
  program.close_output()
  program.close_input()
  program.signal(:hup)
}

test "closing the terminal leaves a copy of the draft, if it can't be saved" with scenarios {
  scenarios.run(main, autostart: false, () => {
    (program, text) = start_saved(true)
    write_file("draft.txt", "Other text.")
    close_terminal(program)
    expect program.wait_for_exit(3s) is some(code) and code != 0
    expect read_file("draft.txt") == "Other text." and read_file("unsaved-drafts/1.txt") == text
  })
}

fn has_unsaved_folder() -> Bool {
  main_host().edit_disk(disk => disk.is_folder("unsaved-drafts"))
}

test "closing the terminal makes no folder, if the draft can be saved" with scenarios {
  scenarios.run(main, autostart: false, () => {
    (program, text) = start_saved(true)
    close_terminal(program)
    expect program.wait_for_exit(3s) is not none
    expect read_file("draft.txt") == text and not has_unsaved_folder()
  })
}

// Replaces the draft's file, and quits. Returns the draft, once it's printed with this message.
fn quit_unsaved(message: Str) -> Text {
  (program, text) = start_saved(true)
  write_file("draft.txt", "Other text.")
  press(program, ctrl_q, "A copy will go in the folder unsaved-drafts.")
  program.type_text("y")
  expect program.wait_for_exit(3s) == 1
  for printed in [text[..], message] { expect_printed(program, printed) }
  text
}

test "the copy takes the first free name, and the message gives it" with scenarios {
  scenarios.run(main, autostart: false, () => {
    write_file("unsaved-drafts/1.txt", "Earlier.")
    text = quit_unsaved("There's a copy in unsaved-drafts/2.txt")
    scenarios.power_loss()
    expect read_file("unsaved-drafts/1.txt") == "Earlier."
    expect read_file("unsaved-drafts/2.txt") == text
  })
}

test "the message says why there's no copy" with scenarios {
  scenarios.run(main, autostart: false, () => {
    write_file("unsaved-drafts", "Earlier.")
    _ = quit_unsaved("No copy could be written: unsaved-drafts: it isn't a folder")
    expect read_file("unsaved-drafts") == "Earlier."
  })
}

test "editors that end together each leave their own copy" with scenarios {
  scenarios.run(main, autostart: false, () => {
    programs = [start(), start(), start()]
    write_file("draft.txt", "Other text.")
    for index, program in programs { press(program, "Hi{index}. ", "1 added") }
    set_disk_fault(:slow(10ms))
    for program in programs { close_terminal(program) }
    for program in programs { expect program.wait_for_exit(3s) is not none }
    expect [1, 2, 3].filter_map(number => read_file("unsaved-drafts/{number}.txt")).sorted()
      == [0, 1, 2].map(index => "Hi{index}. Pay was low.")
  })
}

// What I do, and what another program does to my draft's file.
type Step = write | pause | save | save_twice | export | replace(is_empty: Bool) | delete
type Steps = List<Step> where it.size <= 10
type Exit = quit | interrupt | hangup | terminate | close

// `theirs` is another program's text, for as long as it has to stay in the file.
type Sitting { program: HostProcess, mine: Text, theirs: Text? = none }

fn Sitting.shows(self, text: Str) -> Bool { screen(@program).contains(text) }

fn Sitting.press(self, keys: Str) {
  @program.type_text(keys)
  scenarios.wait(100ms)
}

fn Sitting.play(edit self, step: Step) {
  match step {
    :write => {
      @mine += " Up."
      @press("{ctrl_end} Up.")
    }
    :pause => scenarios.wait(1.5s)
    :save | :save_twice => {
      if @shows(warning) { @theirs = none }
      @press(ctrl_s.repeat(if step is :save { 1 } else { 2 }))
      expect @shows("Saved.") == (@theirs is none) and @shows(warning) == (@theirs is not none)
    }
    :export => @press(ctrl_e)
    :replace(is_empty) => {
      text = if is_empty { "" } else { "Other text." }
      write_file("draft.txt", text)
      @theirs = text
    }
    :delete => {
      if read_file("draft.txt") is not none { remove_file("draft.txt") }
      @theirs = none
    }
  }

  if @theirs is not none { expect read_file("draft.txt") == @theirs }
  if step is :write | :save | :save_twice and @shows("Saved.") {
    expect read_file("draft.txt") == @mine
  }
}

fn Sitting.end(self, exit: Exit) {
  match exit {
    :quit => {
      @press(ctrl_q)
      expect @shows("The draft isn't saved") == (@theirs is not none)
      if @theirs is not none { @press("y") }
    }
    :interrupt => @press(ctrl_c)
    :hangup => @program.signal(:hup)
    :terminate => @program.signal(:term)
    :close => close_terminal(@program)
  }

  code = @program.wait_for_exit(3s) else panic("it didn't end")
  expect (code == 0) == (exit is :quit and @theirs is none)
  expect read_file("draft.txt") == (@theirs else @mine)
  expect read_file("unsaved-drafts/1.txt") == @theirs.map(_ => @mine)
  expect has_unsaved_folder() == (@theirs is not none)
  if @theirs is not none and exit is not :close { expect_printed(@program, @mine) }
}

test "whatever happens to the file, neither my text nor another's is lost unwarned" (
  steps: Steps,
  exit: Exit,
) with scenarios {
  scenarios.run(main, autostart: false, () => {
    (program, mine) = start_saved(false)
    var sitting = Sitting { program, mine }
    for step in steps { sitting.play(step) }
    sitting.end(exit)
  })
}
