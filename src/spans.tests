import ./samples { Jumble }

// A change with a break has a |, and is in angle brackets if that's a change of its own.
fn marked(last: Str, draft: Str) -> Text {
  compare(last, draft)
    .map(span => match span.regrouping?.is_alone {
      some(true) => "<{span.last}|{span.draft}>"
      some(false) => "[{span.last}|{span.draft}]"
      none => if span.is_changed() { "[{span.last}>{span.draft}]" } else { span.last }
    })
    .join("")
}

test "whole words are marked, without the punctuation beside them" {
  expect marked("Growth was modest.", "Growth was moderate.") == "Growth was [modest>moderate]."
  expect marked("Hold at 5-1/4 percent", "Hold at 5-1/2 percent") == "Hold at [5-1/4>5-1/2] percent"
}

test "neighboring changed words are one change" {
  expect marked("Pay has risen fast here.", "Pay is flat here.")
    == "Pay [has risen fast>is flat] here."
  expect marked("Ask Ann, Bo too.", "Ask Cy, Di too.") == "Ask [Ann, Bo>Cy, Di] too."
}

test "an added or removed word takes one space with it" {
  expect marked("It is high.", "It is still high.") == "It is [>still ]high."
  expect marked("It is high again.", "It is high.") == "It is high[ again>]."
  expect marked("It is still high.", "It is  high.") == "It is [still>] high."
}

test "spacing is a change too" {
  expect marked("It is high.", "It\nis  high.") == "It[ >\n]is [> ]high."
}

test "spans are unchanged and changed by turns" (last: Text, draft: Text) {
  for index, span in compare(last, draft) { expect span.is_changed() == (index % 2 == 1) }
}

// Splits a sentence where it has `joint`, and expects joining it to give the mirror image.
fn split_at(joint: Str, broken: Str) -> Text {
  (whole, parts) = ("Pay has {joint} jobs fell.", "Pay has {broken} jobs fell.")
  expect compare(parts, whole) == compare(whole, parts).map(span => Span {
    last: span.draft,
    draft: span.last,
    regrouping: span.regrouping.map(one => Regrouping { ..one, way: :joined }),
  })

  marked(whole, parts).trim_prefix("Pay has ").trim_suffix(" jobs fell.")
}

test "a break and a joint are a change of their own, with a next word that only changed case" {
  joint = each(", ", "; ", " and ", " BUT ", ", while ", "; but while\n")
  stop = each(". ", "!  ", "...\r\n", " ? ")
  expect split_at("risen{joint}the", "risen{stop}The") == "risen<{joint}the|{stop}The>"
  expect split_at("risen{joint}“élite”", "risen{stop}“Élite”")
    == "risen<{joint}“élite|{stop}“Élite>”"
  expect split_at("risen{joint}Irish", "risen{stop}Irish") == "risen<{joint}|{stop}>Irish"
}

test "a joint isn't taken for a like word or comma further on" {
  expect split_at("risen, and oil and", "risen. Oil and") == "risen<, and oil|. Oil> and"
  expect split_at("risen, however,", "risen. However,") == "risen<, however|. However>,"
}

test "rewording before or after a break and its joint is a separate change" {
  expect split_at("risen, and the", "eased. Many") == "[risen>eased]<, and |. >[the>Many]"
  expect split_at("risen and the", "risen again. The") == "risen[> again]< and the|. The>"
  expect split_at("risen, but the", "eased. But more") == "[risen>eased]<, but|. But> [the>more]"
  expect split_at("risen, and the", "risen. Also, the") == "risen<, and |. >[>Also, ]the"
}

test "a break stays within its larger change unless that has just one break and one joint" {
  expect split_at("risen whereas the", "eased. The") == "[risen whereas the|eased. The]"
  expect split_at("come and gone, but the", "eased. The") == "[come and gone, but the|eased. The]"
  expect split_at("risen, and the", "eased. Oh. The") == "[risen, and the|eased. Oh. The]"
}

test "a stop that both sides have is no change" {
  expect split_at("risen. the", "risen. The") == "risen.[ the| The]"
  expect split_at("Ltd. and the", "Ltd. The") == "Ltd.< and the| The>"
  expect split_at("etc. whereas the", "etc. The") == "etc.[ whereas the| The]"
  expect split_at("etc., and the", "etc.? The") == "etc.<, and the|? The>"
  expect split_at("Inc., and the", "Ltd. The") == "[Inc>Ltd].<, and the| The>"
}

test "a break stays within its larger change if its joint would run into the rewording" {
  expect split_at("risen—but the", "eased. The") == "[risen—but the|eased. The]"
  expect split_at("risen, and—oh", "eased. The") == "[risen, and—oh|eased. The]"
  expect marked("While pay rose.", "We met. Pay rose.") == "[While pay|We met. Pay] rose."
}

test "a quote or a footnote's mark goes with its break, which is alone if the joint has it too" {
  (joint, stop) = each((",” and", ".”"), ("”, and", ".”"), (",1", ".1"), (";[2] but", ".[2]"))
  expect split_at("risen{joint} the", "eased{stop} The") == "[risen>eased]<{joint} the|{stop} The>"
  expect split_at("risen, and the", "eased{stop} The") == "[risen>eased][, and the|{stop} The]"
}

test "any jumble can stand around a break" (pieces: [Jumble; 4]) {
  [a, b, c, d] = pieces.map(piece => piece.text()) else panic("there are four")
  for index, span in compare("Pay{a}, and{b} rose.", "Pay{c}. {d} rose.") {
    expect span.is_changed() == (index % 2 == 1)
  }
}

expect compare("Pay, and 1. 1. A1.  rose.", "Pay. 1. 1. A1.  rose.").size == 3
