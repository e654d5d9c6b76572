import ./samples { Regrouped, Statement }
import ./scales
import ./tone

fn redline_of(last: Str, draft: Str) -> Redline { Redline(comparison.compare(last, draft)) }

test "what was dropped is written in at its place" {
  expect redline_of("Pay was low. Old.", "Pay was high.").text == "Pay was low high. Old."
  expect redline_of("One. Two. Three.", "Two. Three. One.").text == "[1→]One. Two. Three. [→1]One."
  expect redline_of("One. Two.\n\nThree.", "One.\n\nTwo. Three.").text == "One.·¶¶\n\nTwo.¶¶ Three."
}

test "the caret finds a change from inside it or just after it" {
  redline = redline_of("Pay was low here.", "Pay was high here.")
  for place in 0..=redline.text.size {
    expect (redline.change_at(place) is not none) == (8 <= place <= 16)
  }
}

test "jumps reach every change, in both directions" (
  last: Statement,
  draft: Statement,
  both: Regrouped,
  is_forward: Bool,
) {
  (before, after) = each((last.text(), draft.text()), (both.last(), both.draft()))
  passages = comparison.compare(before, after)
  redline = Redline(passages)
  var place: Size = 0, reached = Set<Change>()
  for _ in redline.sites {
    place = try redline.next_change(place, is_forward)
    reached.add(try redline.change_at(place))
  }

  expect reached.has_all(Set.of(changes.list(passages)))
}

test "each byte of the draft has its place" (last: Statement, draft: Statement) {
  text = draft.text()
  redline = redline_of(last.text(), text)
  expect redline.offset_at(0) == 0 and redline.offset_at(redline.text.size) == text.size
  for offset in 1..=text.size {
    place = redline.place_of(offset)
    expect redline.offset_at(place) == offset and redline.text[place - 1] == text[offset - 1]
  }
}

fn expect_terms_placed(last: Str, draft: Str) {
  (passages, ours) = (comparison.compare(last, draft), scales.defaults())
  shifts = tone.shifts(passages, ours)
  redline = Redline(passages, shifts)
  for index, shift in shifts {
    place = redline.terms[index]
    mark = redline.mark_at(place) else panic("a term is in a mark")
    expect mark.ink.is_in_draft and mark.passage == shift.passage
    expect redline.text[place..].starts_with(ours[shift.scale].terms[shift.to].keys[0])
  }
}

test "each shift's place is where its new term is written" (last: Statement, draft: Statement) {
  expect_terms_placed(last.text(), draft.text())
}

test "a shift's place is right in any part, even after a footnote's mark" (both: Regrouped) {
  expect_terms_placed(both.last(), both.draft().replace(". ", ".1 "))
}
