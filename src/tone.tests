import ./samples { Grade, Subject }

fn reported(last: Str, draft: Str) -> Text {
  ours = scales.parse("pace: slight < moderate = fair < strong < very strong\nlevel: low < high")
  shifts(comparison.compare(last, draft), ours)
    .map(shift => "{shift.wording(ours)} {shift.grades(ours).1 - shift.grades(ours).0}")
    .join(", ")
}

test "a shift has a direction and a size" {
  expect reported("Growth was slight.", "Growth was strong.") == "slight → strong 2"
  expect reported("HIGH prices persist.", "Low prices persist.") == "high → low -1"
}

test "other scales, synonyms and other words aren't shifts" {
  expect reported(
    "Growth was moderate.",
    "Growth was {each("high", "fair", "Moderate", "stronger", "strong-ish")}.",
  ) == ""
}

test "unpaired sentences have no shift, but a moved one can" {
  expect reported("Growth was slight.", "Hiring looks strong.") == ""
  expect reported("Growth was slight. One. Two.", "One. Two. Growth was fair.") == "slight → fair 1"
}

test "a phrase counts as one term, even across lines" {
  expect reported("Growth was strong.", "Growth was very\nstrong.") == "strong → very strong 1"
}

test "each term is set against the one in its place" {
  last = "Growth was strong and hiring was slight."
  expect reported(last, "Growth was slight and hiring was strong.")
    == "strong → slight -2, slight → strong 2"
  expect reported(last, "Growth was uneven and hiring was fair.") == "slight → fair 1"
  expect reported("Growth was strong.", last) == ""
}

test "a term is followed when its sentence is recast" {
  last = "Growth in the north was moderate."
  expect reported(last, "There was strong growth in the north.") == "moderate → strong 1"
  expect reported(last, "There was moderate growth in the north.") == ""
}

test "changing one term is reported just when both are on the scale" {
  (subject, from, to) = (each(Subject.all), each(Grade.all), each(Grade.all))
  is_on_scale = from != to and from != :high and to != :high
  expect reported("{subject.text} {from.text}.", "{subject.text} {to.text}.")
    == if is_on_scale { "{from.text} → {to.text} {Int(to) - Int(from)}" } else { "" }
}

test "a ladder shows the step" {
  ours = scales.parse("size: a < b = c < d < e < f")
  shift = Shift { passage: 0, scale: 0, from: 4, to: 2, word: 0 }
  expect shift.arrow(ours) == '▼' and shift.ladder(ours) == "·●─○·"
}
