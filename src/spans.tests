fn marked(last: Str, draft: Str) -> Text {
  compare(last, draft)
    .map(span => if span.is_changed() { "[{span.last}>{span.draft}]" } else { span.last })
    .join("")
}

test "whole words are marked, without the punctuation beside them" {
  expect marked("Growth was modest.", "Growth was moderate.") == "Growth was [modest>moderate]."
  expect marked("Hold at 5-1/4 percent", "Hold at 5-1/2 percent") == "Hold at [5-1/4>5-1/2] percent"
}

test "neighboring changed words are one change" {
  expect marked("Pay has risen fast here.", "Pay is flat here.")
    == "Pay [has risen fast>is flat] here."
  expect marked("Ask Ann, Bo too.", "Ask Cy, Di too.") == "Ask [Ann, Bo>Cy, Di] too."
}

test "an added or removed word takes one space with it" {
  expect marked("It is high.", "It is still high.") == "It is [>still ]high."
  expect marked("It is high again.", "It is high.") == "It is high[ again>]."
  expect marked("It is still high.", "It is  high.") == "It is [still>] high."
}

test "spacing is a change too" {
  expect marked("It is high.", "It\nis  high.") == "It[ >\n]is [> ]high."
}

test "spans are unchanged and changed by turns" (last: Text, draft: Text) {
  for index, span in compare(last, draft) { expect span.is_changed() == (index % 2 == 1) }
}
