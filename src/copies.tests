// The copy that's made of a draft that can't be saved.
import server/scenarios { read_file, set_disk_fault, write_file }
import ./machine {
  close_terminal, ctrl_q, expect_printed, has_unsaved_folder, on_machine, pay, press, start,
  type_and_wait,
}

test "closing the terminal leaves a copy of the draft, if it can't be saved" with scenarios {
  on_machine(() => {
    program = start(draft: pay)
    text = type_and_wait(program)
    write_file("draft.txt", "Other text.")
    close_terminal(program)
    expect program.wait_for_exit(3s) is some(code) and code != 0
    expect read_file("draft.txt") == "Other text." and read_file("unsaved-drafts/1.txt") == text
  })
}

test "closing the terminal makes no folder, if the draft can be saved" with scenarios {
  on_machine(() => {
    program = start(draft: pay)
    text = type_and_wait(program)
    close_terminal(program)
    expect program.wait_for_exit(3s) is not none
    expect read_file("draft.txt") == text and not has_unsaved_folder()
  })
}

// Replaces the draft's file, and quits. Returns the draft, once it's printed with this message.
fn quit_unsaved(message: Str) -> Text {
  program = start(draft: pay)
  text = type_and_wait(program)
  write_file("draft.txt", "Other text.")
  press(program, ctrl_q, "A copy will go in the folder unsaved-drafts.")
  program.type_text("y")
  expect program.wait_for_exit(3s) == 1
  for printed in [text[..], message] { expect_printed(program, printed) }
  text
}

test "the copy takes the first free name, and the message gives it" with scenarios {
  on_machine(() => {
    write_file("unsaved-drafts/1.txt", "Earlier.")
    text = quit_unsaved("There's a copy in unsaved-drafts/2.txt")
    scenarios.power_loss()
    expect read_file("unsaved-drafts/1.txt") == "Earlier."
    expect read_file("unsaved-drafts/2.txt") == text
  })
}

test "the message says why there's no copy" with scenarios {
  on_machine(() => {
    write_file("unsaved-drafts", "Earlier.")
    _ = quit_unsaved("No copy could be written: unsaved-drafts: it isn't a folder")
    expect read_file("unsaved-drafts") == "Earlier."
  })
}

test "editors that end together each leave their own copy" with scenarios {
  on_machine(() => {
    programs = [start(), start(), start()]
    write_file("draft.txt", "Other text.")
    for index, program in programs { press(program, "Hi{index}. ", "1 added") }
    set_disk_fault(:slow(10ms))
    for program in programs { close_terminal(program) }
    for program in programs { expect program.wait_for_exit(3s) is not none }
    expect [1, 2, 3].filter_map(number => read_file("unsaved-drafts/{number}.txt")).sorted()
      == [0, 1, 2].map(index => "Hi{index}. Pay was low.")
  })
}
