// Where Ctrl-E writes. What the page holds is in export.tests.
import server/scenarios { read_file, remove_file, write_file }
import ./machine { ctrl_e, on_machine, press, start, usual_names }

test "Ctrl-E exports the comparison, by the economists' own scales" with scenarios {
  on_machine(() => {
    write_file("scales.txt", "generosity: low < lavish")
    program = start(draft: "Pay was lavish.", arguments: "{usual_names} --scales scales.txt")
    press(program, ctrl_e, "Exported to comparison.html")
    expect read_file("comparison.html") is some(html) and html.contains("▲ low → lavish")
  })
}

test "an export never replaces an input" with scenarios {
  on_machine(() => {
    write_file("scales.txt", "level: low < high")
    name = each("last.txt", "draft.txt", "scales.txt")
    press(
      start(arguments: "{usual_names} --scales scales.txt --export {name}"),
      ctrl_e,
      "Not exported",
    )
    expect read_file(name) is some(text) and not text.contains("<main>")
  })
}

test "an export doesn't take the place of an input that's missing for now" with scenarios {
  on_machine(() => {
    write_file("scales.txt", "level: low < high")
    name = each("last.txt", "scales.txt")
    program = start(arguments: "{usual_names} --scales scales.txt --export ./{name}")
    remove_file(name)
    press(program, ctrl_e, "Not exported")
    expect read_file(name) is none
  })
}
