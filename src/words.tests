import ./samples { Jumble, Styles, restyled }

fn pieces(text: Str) -> Text { split(text).map(word => word.text_in(text)).join("|") }

test "punctuation is apart from words" {
  expect pieces("Growth, it said, was \"slight\".") == "Growth|,|it|said|,|was|\"|slight|\"|."
  expect pieces("prices - and pay—rose") == "prices|-|and|pay|—|rose"
}

test "numbers and compounds stay whole" {
  expect pieces("5-1/4 to 2.75 or 1,000") == "5-1/4|to|2.75|or|1,000"
  expect pieces("the Bank’s longer-run goal") == "the|Bank’s|longer-run|goal"
  expect pieces("short- and long-term") == "short|-|and|long-term"
}

test "digits only leave a word as the footnote's mark that ends a sentence" {
  expect pieces("Annex.2 is slight.1") == "Annex.2|is|slight|.|1"
  expect pieces("See No.1") == "See|No.1"
}

test "white space of any kind is left out" {
  expect pieces(" 2\u{a0}percent\r\n\ta year ") == "2|percent|a|year"
  expect split("").is_empty()
}

test "a text has the same words in any style of marks" (jumble: Jumble, styles: Styles) {
  text = "Bank's {jumble.text()}"
  expect keys(restyled(text, styles)) == keys(text)
}

expect keys("Très STRONG") == ["très", "strong"]
expect pieces("金利 pay,prices e\u{301}te\u{301}") == "金|利|pay|,|prices|e\u{301}te\u{301}"
