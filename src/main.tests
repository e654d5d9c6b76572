// These tests run the real main on a simulated machine.
import extra/tui
import server/scenarios {
  HostProcess, becomes_true, read_file, run_command, set_disk_fault, start_command, write_file,
}

const ctrl_c = "\x03"
const ctrl_e = "\x05"
const ctrl_q = "\x11"
const ctrl_s = "\x13"

fn screen(program: HostProcess) -> Text {
  var pane = tui.Pane.new(80, 24, 0)
  _ = pane.push(program.terminal_output().bytes)
  pane.frame(0).text()
}

// Types the keys, and waits for the screen to show the text.
fn press(program: HostProcess, keys: Str, expected: Str) {
  program.type_text(keys)
  _ = becomes_true(3s, () => screen(program).contains(expected))
  expect screen(program).contains(expected)
}

fn start(options: Str = "") -> HostProcess {
  write_file("last.txt", "Pay was low.")
  program = start_command("last.txt draft.txt {options}", has_terminal: true)
  press(program, "", "Pay was")
  program
}

test "a missing draft starts as the last statement" with scenarios {
  scenarios.run(main, autostart: false, () => {
    program = start()
    press(program, "Hi. ", "Hi. Pay was low.")
    program.type_text(ctrl_q)
    expect program.wait_for_exit(3s) == 0
    expect read_file("draft.txt") == "Hi. Pay was low." and read_file("last.txt") == "Pay was low."
  })
}

fn expect_refusal(arguments: Str, reason: Str) {
  outcome = run_command(arguments)
  expect outcome.exit_code == 1 and outcome.stderr.contains(reason)
}

test "it says why it can't start" with scenarios {
  scenarios.run(main, autostart: false, () => {
    expect_refusal("last.txt draft.txt", "no such file")
    write_file("last.txt", "Pay was low.")
    expect_refusal("last.txt draft.txt", "can't use the terminal")
    expect_refusal("last.txt ./last.txt", "a file of its own")
    write_file("scales.txt", "\nlevel: low")
    expect_refusal("last.txt draft.txt --scales scales.txt", "line 2 of the scales")
    write_file("draft.txt", [0xff])
    expect_refusal("last.txt draft.txt", "UTF-8")
  })
}

test "the draft is saved as it's typed, with its byte-order mark" with scenarios {
  scenarios.run(main, autostart: false, () => {
    write_file("draft.txt", "\u{feff}Pay was low.")
    program = start()
    press(program, "", "no changes")
    press(program, "Hi. ", "1 added")
    expect becomes_true(2s, () => read_file("draft.txt") == "\u{feff}Hi. Pay was low.")
    program.signal(:kill)
  })
}

test "the draft is saved after Ctrl-C or a signal" with scenarios {
  scenarios.run(main, autostart: false, () => {
    program = start()
    press(program, "Hi. ", "1 added")
    if each(true, false) { program.type_text(ctrl_c) } else { program.signal(each(:term, :hup)) }
    expect program.wait_for_exit(3s) != 0
    expect read_file("draft.txt") == "Hi. Pay was low."
  })
}

test "two editors of one draft don't overwrite each other unasked" with scenarios {
  scenarios.run(main, autostart: false, () => {
    (first, second) = (start(), start())
    first.type_text("One. {ctrl_s}")
    second.type_text("Two. {ctrl_s}")
    scenarios.wait(3s)

    is_first_saved = read_file("draft.txt") == "One. Pay was low."
    (loser, text) = if is_first_saved { (second, "Two.") } else { (first, "One.") }
    press(loser, "", "changed elsewhere")
    press(loser, ctrl_s, "Saved.")
    expect read_file("draft.txt") == "{text} Pay was low."
  })
}

test "a draft that can't be saved is kept on the screen, and then printed" with scenarios {
  scenarios.run(main, autostart: false, () => {
    program = start()
    set_disk_fault(:full)
    press(program, "Hi. ", "Not saved")
    press(program, ctrl_q, "The draft isn't saved")
    program.type_text("y")
    expect program.wait_for_exit(3s) == 1
    expect screen(program).contains("Hi. Pay was low.")
  })
}

test "saving resumes when the disk has room again" with scenarios {
  scenarios.run(main, autostart: false, () => {
    program = start()
    set_disk_fault(:full)
    press(program, "Hi. ", "Not saved")
    set_disk_fault(:ok)
    expect becomes_true(2s, () => not screen(program).contains("Not saved"))
    expect read_file("draft.txt") == "Hi. Pay was low."
  })
}

test "Ctrl-E exports the comparison, by the economists' own scales" with scenarios {
  scenarios.run(main, autostart: false, () => {
    write_file("draft.txt", "Pay was lavish.")
    write_file("scales.txt", "generosity: low < lavish")
    program = start("--scales scales.txt")
    press(program, ctrl_e, "Exported to comparison.html")
    expect read_file("comparison.html") is some(html) and html.contains("▲ low → lavish")
  })
}

test "an export never replaces an input" with scenarios {
  scenarios.run(main, autostart: false, () => {
    write_file("scales.txt", "level: low < high")
    name = each("last.txt", "draft.txt", "scales.txt")
    press(start("--scales scales.txt --export {name}"), ctrl_e, "Not exported")
    expect read_file(name) is some(text) and not text.contains("<main>")
  })
}
