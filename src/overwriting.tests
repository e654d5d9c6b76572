// Another program writes to the draft's file.
import server/scenarios { HostProcess, read_file, remove_file, set_disk_fault, write_file }
import ./machine {
  close_terminal, ctrl_c, ctrl_e, ctrl_end, ctrl_q, ctrl_s, expect_printed, f1, has_unsaved_folder,
  on_machine, pay, press, screen, start, type_and_wait, warning,
}

test "Ctrl-S warns of a file that was replaced, and then overwrites it" with scenarios {
  on_machine(() => {
    program = start(draft: pay)
    text: Text = if each(true, false) { type_and_wait(program) } else { pay }
    write_file("draft.txt", "Other text.")
    press(program, ctrl_s, warning)
    expect not screen(program).contains("Saved.") and read_file("draft.txt") == "Other text."
    press(program, ctrl_s, "Saved.")
    expect read_file("draft.txt") == text
  })
}

test "Ctrl-S doesn't answer the warning while the help shows" with scenarios {
  on_machine(() => {
    program = start("Prices rose.", "Prices rose.")
    write_file("draft.txt", "Other text.")
    press(program, ctrl_s, warning)
    press(program, "{f1}{ctrl_s}", "Esc closes it")
    scenarios.wait(2s)
    expect read_file("draft.txt") == "Other text."
    press(program, "{f1}{ctrl_s}", "Saved.")
    expect read_file("draft.txt") == "Prices rose."
  })
}

test "a Ctrl-S that was typed before the warning showed doesn't overwrite" with scenarios {
  on_machine(() => {
    program = start(draft: pay)
    write_file("draft.txt", "Other text.")
    program.type_text("Hi. {ctrl_s}{ctrl_s}")
    scenarios.wait(2s)
    expect read_file("draft.txt") == "Other text." and screen(program).contains(warning)
  })
}

test "a Ctrl-S that was typed while a slow drive held up the first doesn't overwrite"
    with scenarios {
  on_machine(() => {
    program = start(draft: pay)
    write_file("draft.txt", "Other text.")
    set_disk_fault(:stalled("draft.txt"))
    for keys in ["Hi. {ctrl_s}", ctrl_s, ctrl_s] {
      program.type_text(keys)
      scenarios.wait(500ms)
    }

    expect not screen(program).contains(warning)
    set_disk_fault(:ok)
    scenarios.wait(2s)
    expect read_file("draft.txt") == "Other text." and screen(program).contains(warning)
  })
}

test "a warning that has been answered doesn't cover the next text" with scenarios {
  on_machine(() => {
    program = start(draft: pay)
    for theirs in ["Other text.", "More text."] {
      write_file("draft.txt", theirs)
      press(program, ctrl_s, warning)
      expect read_file("draft.txt") == theirs
      press(program, ctrl_s, "Saved.")
      expect read_file("draft.txt") == pay
    }
  })
}

test "two editors of one draft don't overwrite each other unasked" with scenarios {
  on_machine(() => {
    (first, second) = (start(), start())
    first.type_text("One. {ctrl_s}")
    second.type_text("Two. {ctrl_s}")
    scenarios.wait(3s)

    is_first_saved = read_file("draft.txt") == "One. Pay was low."
    (loser, text) = if is_first_saved { (second, "Two.") } else { (first, "One.") }
    press(loser, "", "changed elsewhere")
    press(loser, ctrl_s, "Saved.")
    expect read_file("draft.txt") == "{text} Pay was low."
  })
}

// What I do, and what another program does to my draft's file.
type Step = write | pause | save | save_twice | export | replace(is_empty: Bool) | delete
type Steps = List<Step> where it.size <= 10
type Exit = quit | interrupt | hangup | terminate | close

// `theirs` is another program's text, for as long as it has to stay in the file.
type Sitting { program: HostProcess, mine: Text, theirs: Text? = none }

fn Sitting.shows(self, text: Str) -> Bool { screen(@program).contains(text) }

fn Sitting.press(self, keys: Str) {
  @program.type_text(keys)
  scenarios.wait(100ms)
}

fn Sitting.play(edit self, step: Step) {
  match step {
    :write => {
      @mine += " Up."
      @press("{ctrl_end} Up.")
    }
    :pause => scenarios.wait(1.5s)
    :save | :save_twice => {
      if @shows(warning) { @theirs = none }
      @press(ctrl_s.repeat(if step is :save { 1 } else { 2 }))
      expect @shows("Saved.") == (@theirs is none) and @shows(warning) == (@theirs is not none)
    }
    :export => @press(ctrl_e)
    :replace(is_empty) => {
      text = if is_empty { "" } else { "Other text." }
      write_file("draft.txt", text)
      @theirs = text
    }
    :delete => {
      if read_file("draft.txt") is not none { remove_file("draft.txt") }
      @theirs = none
    }
  }

  if @theirs is not none { expect read_file("draft.txt") == @theirs }
  if step is :write | :save | :save_twice and @shows("Saved.") {
    expect read_file("draft.txt") == @mine
  }
}

fn Sitting.end(self, exit: Exit) {
  match exit {
    :quit => {
      @press(ctrl_q)
      expect @shows("The draft isn't saved") == (@theirs is not none)
      if @theirs is not none { @press("y") }
    }
    :interrupt => @press(ctrl_c)
    :hangup => @program.signal(:hup)
    :terminate => @program.signal(:term)
    :close => close_terminal(@program)
  }

  code = @program.wait_for_exit(3s) else panic("it didn't end")
  expect (code == 0) == (exit is :quit and @theirs is none)
  expect read_file("draft.txt") == (@theirs else @mine)
  expect read_file("unsaved-drafts/1.txt") == @theirs.map(_ => @mine)
  expect has_unsaved_folder() == (@theirs is not none)
  if @theirs is not none and exit is not :close { expect_printed(@program, @mine) }
}

test "whatever happens to the file, neither my text nor another's is lost unwarned" (
  steps: Steps,
  exit: Exit,
) with scenarios {
  on_machine(() => {
    var sitting = Sitting { program: start(draft: pay), mine: pay }
    for step in steps { sitting.play(step) }
    sitting.end(exit)
  })
}
