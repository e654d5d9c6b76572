import ./words

fn pieces(text: Str) -> Text {
  split(text).map(sentence => sentence.text_in(text)).join("|")
}

test "a sentence ends at its stop, with any closing quote" {
  expect pieces("Prices rose 2.5 percent. Why?  It said \"wait.\" (So we did.) Good!\n")
    == "Prices rose 2.5 percent.|Why?|It said \"wait.\"|(So we did.)|Good!"
  expect pieces("Prices rose.\u{a0}Pay fell.") == "Prices rose.|Pay fell."
}

test "titles, initials and abbreviations don't end one" {
  text = each(
    "Mr. Okafor and Ana M. Reyes voted.",
    "The U.S. Treasury meets at 2 p.m. EST on Jan. 27.",
    "Food, fuel, etc. cost more.",
  )
  expect pieces(text) == text
}

test "a blank line ends one, but a wrapped line doesn't" {
  expect pieces("Decision\n\nPrices\nrose.") == "Decision|Prices\nrose."
  expect pieces("Decision\r\n\r\nWe met on May\r\n27.") == "Decision|We met on May\r\n27."
}

test "each item of a list is one" {
  expect pieces("We will:\n- buy bonds\n- hold rates") == "We will:|- buy bonds|- hold rates"
  expect pieces("1. Buy bonds\n2. Hold rates") == "1. Buy bonds|2. Hold rates"
  expect pieces("1.¹ Buy bonds") == "1.¹ Buy bonds"
}

test "so is one whose number is followed by other white space" {
  space = each("\t", "\u{a0}")
  expect pieces("1.{space}Buy bonds\n2.{space}Hold rates")
    == "1.{space}Buy bonds|2.{space}Hold rates"
}

test "a footnote's mark changes neither where sentences end, nor their other words" {
  word = each("rose", "e\u{301}te\u{301}", "low-paid", "No", "U.S", "2", "2.5", "5%")
  stop = each(".", "?", "!", ".”", ".)")
  mark = each("¹", "²⁰", "[3]", "[104]", "5", "67")
  next = each("", " Pay fell.", "\nPay fell.", " and fell.")
  (plain, marked) = ("It {word}{stop}", "It {word}{stop}{mark}")
  if mark[0].is_digit() and word[0].is_digit() {
    expect pieces(marked + next) == marked + next
    return
  }

  expect pieces(marked + next) == pieces(plain + next).replace(plain, marked)
  if not is_one("{plain} Pay fell.") {
    expect words.keys(marked) == words.keys(plain) + words.keys(mark)
  }
}

test "nothing else after a stop is a footnote's mark" {
  text =
    "It {each("rose.(1)", "rose.[1", "rose.[a]", "rose.1a", "rose .1", "rose¹", "é1")} Pay fell."
  expect pieces(text) == text
}

test "sentences cover all but the white space" (text: Text) {
  found = split(text)
  for index in 0..=found.size {
    expect words.is_spacing(gap_before(text, found, index).text_in(text))
  }

  for sentence in found {
    expect sentence.start < sentence.end
    expect unicode.trim(sentence.text_in(text)) == sentence.text_in(text)
  }
}
