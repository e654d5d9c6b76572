// Starting the editor.
import server/scenarios { read_file, run_command, write_file }
import ./machine { ctrl_q, on_machine, press, start }

test "a missing draft starts as the last statement" with scenarios {
  on_machine(() => {
    program = start()
    press(program, "Hi. ", "Hi. Pay was low.")
    program.type_text(ctrl_q)
    expect program.wait_for_exit(3s) == 0
    expect read_file("draft.txt") == "Hi. Pay was low." and read_file("last.txt") == "Pay was low."
  })
}

fn expect_refusal(arguments: Str, reason: Str) {
  outcome = run_command(arguments)
  expect outcome.exit_code == 1 and outcome.stderr.contains(reason)
}

test "the editor says why it can't start" with scenarios {
  on_machine(() => {
    expect_refusal("last.txt draft.txt", "no such file")
    write_file("last.txt", "Pay was low.")
    expect_refusal("last.txt draft.txt", "can't use the terminal")
    expect_refusal("last.txt ./last.txt", "a file of its own")
    write_file("scales.txt", "\nlevel: low")
    expect_refusal("last.txt draft.txt --scales scales.txt", "line 2 of the scales")
    write_file("draft.txt", [0xff])
    expect_refusal("last.txt draft.txt", "UTF-8")
  })
}
