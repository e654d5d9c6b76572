// These tests run the real main on a simulated machine.
import extra/tui
import server/scenarios { HostProcess, becomes_true, run_command, start_command, write_file }

const ctrl_q = "\x11"

fn screen(program: HostProcess) -> Text {
  var pane = tui.Pane.new(80, 24, 0)
  _ = pane.push(program.terminal_output().bytes)
  pane.frame(0).text()
}

// Types the keys, and waits for the screen to show the text.
fn press(program: HostProcess, keys: Str, expected: Str) {
  program.type_text(keys)
  _ = becomes_true(3s, () => screen(program).contains(expected))
  expect screen(program).contains(expected)
}

fn start(options: Str = "") -> HostProcess {
  write_file("last.txt", "Pay was low.")
  program = start_command("last.txt draft.txt {options}", has_terminal: true)
  press(program, "", "Pay was")
  program
}

test "a missing draft starts as the last statement" with scenarios {
  scenarios.run(main, autostart: false, () => {
    program = start()
    press(program, "Hi. ", "Hi. Pay was low.")
    program.type_text(ctrl_q)
    expect program.wait_for_exit(3s) == 0
  })
}

fn expect_refusal(arguments: Str, reason: Str) {
  outcome = run_command(arguments)
  expect outcome.exit_code == 1 and outcome.stderr.contains(reason)
}

test "it says why it can't start" with scenarios {
  scenarios.run(main, autostart: false, () => {
    expect_refusal("last.txt draft.txt", "no such file")
    write_file("last.txt", "Pay was low.")
    expect_refusal("last.txt draft.txt", "can't use the terminal")
    write_file("scales.txt", "\nlevel: low")
    expect_refusal("last.txt draft.txt --scales scales.txt", "line 2 of the scales")
    write_file("draft.txt", [0xff])
    expect_refusal("last.txt draft.txt", "UTF-8")
  })
}
