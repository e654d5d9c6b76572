// Saving while editing, and what the screen says of it.
import server/scenarios { becomes_true, read_file, set_disk_fault, write_file }
import ./machine { ctrl_q, ctrl_s, on_machine, pay, press, screen, start, type_and_wait, warning }

test "the draft is saved as it's typed, with its byte-order mark" with scenarios {
  on_machine(() => {
    program = start(draft: "\u{feff}{pay}")
    press(program, "", "no changes")
    press(program, "Hi. ", "1 added")
    expect becomes_true(2s, () => read_file("draft.txt") == "\u{feff}Hi. Pay was low.")
    program.signal(:kill)
  })
}

test "an earlier “Saved.” goes once the file doesn't hold the draft" with scenarios {
  on_machine(() => {
    program = start(draft: pay)
    press(program, ctrl_s, "Saved.")
    write_file("draft.txt", "Other text.")
    press(program, each(ctrl_s, "Hi. "), warning)
    expect not screen(program).contains("Saved.")
  })
}

test "Ctrl-S says “Saved.” just when the draft will outlast a power cut" with scenarios {
  on_machine(() => {
    program = start(draft: pay)
    set_disk_fault(each(:full, :error, :error_after(1)))
    press(program, "Hi. {ctrl_s}", "Not saved")
    expect not screen(program).contains("Saved.")

    set_disk_fault(:ok)
    press(program, ctrl_s, "Saved.")
    scenarios.power_loss()
    expect read_file("draft.txt") == "Hi. {pay}"
  })
}

test "a file that holds the draft needs no room on the disk" with scenarios {
  on_machine(() => {
    program = start(draft: pay)
    text: Text = if each(true, false) { type_and_wait(program) } else { pay }
    contents = each("", "\u{feff}") + text
    write_file("draft.txt", contents)
    set_disk_fault(:full, optional: true)
    press(program, ctrl_s, "Saved.")
    program.type_text(ctrl_q)
    expect program.wait_for_exit(3s) == 0 and read_file("draft.txt") == contents
  })
}

test "saving resumes when the disk has room again" with scenarios {
  on_machine(() => {
    program = start()
    set_disk_fault(:full)
    press(program, "Hi. ", "Not saved")
    set_disk_fault(:ok)
    expect becomes_true(2s, () => not screen(program).contains("Not saved"))
    expect read_file("draft.txt") == "Hi. Pay was low."
  })
}
