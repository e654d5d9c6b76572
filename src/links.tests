// Files are linked, removed or renamed while the editor runs.
import file_details
import io
import system
import server/scenarios { main_host, read_file, remove_file, write_file }
import ./machine { ctrl_c, ctrl_e, ctrl_s, on_machine, pay, press, screen, start }

fn link(name: Path, target: Path) {
  main_host().run_function(() => file_details.make_symlink(target, name) catch e { panic("{e}") })
}

test "a draft that becomes a link to the last statement isn't saved through it" with scenarios {
  on_machine(() => {
    program = start(draft: pay)
    remove_file("draft.txt")
    link("draft.txt", "last.txt")
    for keys in ["Hi. ", ctrl_s, ctrl_s] {
      program.type_text(keys)
      scenarios.wait(2s)
      expect read_file("last.txt") == pay and screen(program).contains("Not saved")
    }

    program.type_text(ctrl_c)
    expect program.wait_for_exit(3s) == 1 and read_file("last.txt") == pay
    expect screen(program).contains("Hi. {pay}")
  })
}

test "an export doesn't follow a link to the last statement" with scenarios {
  on_machine(() => {
    program = start()
    link("comparison.html", "last.txt")
    press(program, ctrl_e, "Not exported")
    expect read_file("last.txt") == "Pay was low."
  })
}

test "nothing is written through a link to a missing last statement" with scenarios {
  on_machine(() => {
    program = start(draft: pay)
    for name in ["last.txt", "draft.txt"] { remove_file(name) }
    is_draft = each(true, false)
    link(if is_draft { "draft.txt" } else { "comparison.html" }, "last.txt")
    program.type_text(ctrl_e)
    scenarios.wait(1s)
    expect read_file("last.txt") is none
    expect screen(program).contains(if is_draft { "Not saved" } else { "Not exported" })
  })
}

test "the statements may be links to files elsewhere" with scenarios {
  on_machine(() => {
    write_file("march.txt", "Pay was low.")
    link("last.txt", "march.txt")
    link("draft.txt", "may.txt")
    program = start(last: none)
    press(program, "Hi. {ctrl_e}", "Exported")
    expect read_file("may.txt") == "Hi. Pay was low."
  })
}

test "the draft is saved after the last statement's folder is renamed" with scenarios {
  on_machine(() => {
    write_file("march/last.txt", "Pay was low.")
    program = start(last: none, arguments: "march/last.txt draft.txt")
    main_host().run_function(() => io.rename("march", "archive") catch e { panic("{e}") })
    if each(false, true) { write_file("march", "See the archive.") }
    press(program, "Hi. {ctrl_s}", "Saved.")
    expect read_file("draft.txt") == "Hi. Pay was low."
  })
}

table Name | text: Str {
  last     | "last.txt"
  draft    | "draft.txt"
  export   | "comparison.html"
  other    | "other.txt"
}

fn Name.path(self) -> Path { system.any_path(@text) }

// What becomes of a name during a sitting.
type Fate = kept | removed | linked(Name)

// Follows the links from a name. Returns none if they go round in a circle.
fn destination(start: Name, fates: [Fate]) -> Name? {
  var name = start
  for _ in fates {
    :linked(next) = fates[Int(name)] else return name
    name = next
  }

  none
}

fn contents(name: Name) -> Text? {
  main_host().run_function(() => some(io.read_text(name.path())) catch _ { none })
}

test "however files are linked or removed, the last statement stays and a separate draft is saved" (
  fates: [Fate; 4],
) with scenarios {
  on_machine(() => {
    program = start(draft: pay)
    for name in Name.all {
      if fates[Int(name)] is :kept { continue }
      if read_file(name.text) is not none { remove_file(name.text) }
      if fates[Int(name)] is :linked(target) { link(name.path(), target.path()) }
    }

    last = contents(:last)
    for keys in ["Hi. ", ctrl_s, ctrl_s, ctrl_e] {
      program.type_text(keys)
      scenarios.wait(100ms)
    }

    expect contents(:last) == last
    if destination(:draft, fates) is some(own) and destination(:last, fates) != own {
      expect contents(:draft) == "Hi. {pay}"
    }
  })
}
