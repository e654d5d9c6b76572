import ./reports { pace_step, reported }
import ./samples { Grade, Jumble, Subject }

test "a shift has a direction and a size" {
  expect reported("Growth was slight.", "Growth was strong.") == "▲2 slight → strong"
  expect reported("HIGH prices persist.", "Low prices persist.") == "▼1 high → low"
}

test "other scales, synonyms and other words aren't shifts" {
  expect reported(
    "Growth was moderate.",
    "Growth was {each("high", "fair", "Moderate", "stronger", "strong-ish")}.",
  ) == ""
}

test "unpaired sentences have no shift, but a moved one can" {
  expect reported("Growth was slight.", "Hiring looks strong.") == ""
  expect reported("Growth was slight. One. Two.", "One. Two. Growth was fair.")
    == "▲1 slight → fair"
}

test "two terms that share several scales make a shift on each, in the scales' order" {
  expect reported("Demand was low.", "Demand was high.", "level: low < high\nconcern: high < low")
    == "▲1 low → high, ▼1 low → high"
}

test "changing one term is reported just when both are on the scale" {
  (subject, from, to) = (each(Subject.all), each(Grade.all), each(Grade.all))
  is_on_scale = from != to and from != :high and to != :high
  expect reported("{subject.text} {from.text}.", "{subject.text} {to.text}.")
    == if is_on_scale { pace_step(from, to) } else { "" }
}

// The claims cover the calls that return, so this looks for one that doesn't.
test "any texts can be graded, even by terms that hold joints, labels and marks" (
  parts: [Jumble; 3],
) {
  [first, second, third] = parts.map(part => part.text()) else panic("there are three")
  ours = "odd: b < pay and b < rose, a < a) < 1 < and\nodder: . 1 < b, < , pay < rose"
  _ = reported("{first}, {second} and {third}", "{second} and {first}, {third}", ours)
}
