import ./samples { Statement }

fn Draft.type_text(edit self, text: Str) {
  for char in text.chars { @press(:char(char)) }
}

fn Draft.erase(edit self, count: Int) {
  for _ in 0..count { @press(:backspace) }
}

fn Draft.change_count(self) -> Int { changes.list(@passages.value).size }

test "deleting and retyping a word shows no change" {
  var draft = Draft("Growth was slight.", "Growth was slight.", scales.defaults())
  draft.set_caret(17)
  draft.erase(6)
  draft.type_text("strong")
  expect draft.text == "Growth was strong." and draft.change_count() == 1 and draft.shifts.size == 1
  draft.erase(6)
  draft.type_text("slight")
  expect draft.change_count() == 0 and draft.shifts.is_empty()
}

test "retyping or pasting a line break shows no change" {
  last = each("One.\nTwo.", "One.\r\nTwo.")
  var draft = Draft(last, last, [])
  draft.set_caret(4)
  draft.press(:delete)
  expect draft.text == "One.Two."
  draft.insert(each("\n", "\r", "\r\n"))
  expect draft.text == last
}

test "putting back is one step to undo" {
  var draft = Draft("Pay rose.", "Pay rose.", [])
  draft.type_text("Hi. ")
  draft.put_back(changes.list(draft.passages.value)[0])
  expect draft.text == "Pay rose."
  draft.undo()
  expect draft.text == "Hi. Pay rose." and draft.change_count() == 1
  draft.redo()
  expect draft.change_count() == 0
}

test "a pasted draft compares as a loaded one does" (last: Statement, wanted: Statement) {
  var draft = Draft(last.text(), "", scales.defaults())
  draft.insert(wanted.text())

  // Pasted line breaks take the last statement's form.
  with_lf = wanted.text().replace("\r", "")
  text = if last.text().has('\r') { with_lf.replace("\n", "\r\n") } else { with_lf }
  loaded = Draft(last.text(), text, scales.defaults())
  expect draft.passages.value == loaded.passages.value and draft.shifts == loaded.shifts
}
