// Each way of ending saves the draft, or else prints it.
import server/scenarios { read_file, remove_file, set_disk_fault, write_file }
import ./machine {
  ctrl_c, ctrl_q, expect_printed, on_machine, pay, press, screen, start, type_and_wait,
}

test "the draft is saved after Ctrl-C or a signal" with scenarios {
  on_machine(() => {
    program = start()
    press(program, "Hi. ", "1 added")
    if each(true, false) { program.type_text(ctrl_c) } else { program.signal(each(:term, :hup)) }
    expect program.wait_for_exit(3s) != 0
    expect read_file("draft.txt") == "Hi. Pay was low."
  })
}

test "the draft is saved if the terminal goes away" with scenarios {
  on_machine(() => {
    program = start()
    press(program, "Hi. ", "1 added")
    is_output_closed = each(true, false)
    if is_output_closed { program.close_output() }
    program.close_input()
    expect program.wait_for_exit(3s) == if is_output_closed { 141 } else { 130 }
    expect read_file("draft.txt") == "Hi. Pay was low."
  })
}

test "Ctrl-Q asks if the file was replaced, and then prints the draft" with scenarios {
  on_machine(() => {
    program = start(draft: pay)
    text: Text = if each(true, false) { type_and_wait(program) } else { pay }
    write_file("draft.txt", "Other text.")
    press(program, ctrl_q, "The draft isn't saved")
    program.type_text("y")
    expect program.wait_for_exit(3s) == 1 and read_file("draft.txt") == "Other text."
    expect_printed(program, text)
  })
}

test "Ctrl-Q writes the draft again if its file was deleted" with scenarios {
  on_machine(() => {
    program = start(draft: pay)
    text: Text = if each(true, false) { type_and_wait(program) } else { pay }
    remove_file("draft.txt")
    program.type_text(ctrl_q)
    expect program.wait_for_exit(3s) == 0 and read_file("draft.txt") == text
  })
}

test "SIGTERM prints the draft if its file was replaced" with scenarios {
  on_machine(() => {
    program = start(draft: pay)
    text: Text = if each(true, false) { type_and_wait(program) } else { pay }
    write_file("draft.txt", "Other text.")
    program.signal(:term)
    expect program.wait_for_exit(3s) is some(code) and code != 0
    expect read_file("draft.txt") == "Other text."
    expect_printed(program, text)
  })
}

test "a draft that can't be saved is kept on the screen, and then printed" with scenarios {
  on_machine(() => {
    program = start()
    set_disk_fault(:full)
    press(program, "Hi. ", "Not saved")
    press(program, ctrl_q, "The draft isn't saved")
    program.type_text("y")
    expect program.wait_for_exit(3s) == 1
    expect screen(program).contains("Hi. Pay was low.")
  })
}

test "a printed draft doesn't erase itself" with scenarios {
  on_machine(() => {
    program = start(draft: "Pay was high.{each("\r", "\x1b[2J")}Prices were flat.")
    write_file("draft.txt", "Other text.")
    program.type_text(ctrl_c)
    expect program.wait_for_exit(3s) == 1
    expect_printed(program, "Pay was high.")
  })
}

type Control = u8 where it < 0x20 or 0x7f <= it < 0xa0
type Controls = List<(Control, Bool)> where it.size <= 8

test "whatever control characters a printed draft has, all of its words show" (controls: Controls)
    with scenarios {
  on_machine(() => {
    var text = "Pay was low0"
    for index, (control, has_code) in controls {
      text += "{Char(control)}{if has_code { "[2K" } else { "" }}low{index + 1}"
    }

    program = start(text, text)
    write_file("draft.txt", "Other text.")
    program.type_text(ctrl_c)
    expect program.wait_for_exit(3s) == 1
    for index in 0..=controls.size { expect_printed(program, "low{index}") }
  })
}

test "the answer to Ctrl-Q's question isn't typed into the draft" with scenarios {
  on_machine(() => {
    program = start()
    set_disk_fault(:full)
    press(program, "Hi. {ctrl_q}", "The draft isn't saved")
    set_disk_fault(:ok)
    if program.wait_for_exit(2s) is none { program.type_text("y") }
    code = program.wait_for_exit(3s)
    expect read_file("draft.txt") == "Hi. Pay was low." and code == 0
  })
}
