import ./words

fn pieces(text: Str) -> Text {
  split(text).map(sentence => sentence.text_in(text)).join("|")
}

test "a sentence ends at its stop, with any closing quote" {
  expect pieces("Prices rose 2.5 percent. Why?  It said \"wait.\" (So we did.) Good!\n")
    == "Prices rose 2.5 percent.|Why?|It said \"wait.\"|(So we did.)|Good!"
  expect pieces("Prices rose.\u{a0}Pay fell.") == "Prices rose.|Pay fell."
}

test "titles, initials and abbreviations don't end a sentence" {
  text = each(
    "Mr. Okafor and Ana M. Reyes voted.",
    "The U.S. Treasury meets at 2 p.m. EST on Jan. 27.",
    "Food, fuel, etc. cost more.",
  )
  expect pieces(text) == text
}

test "a blank line ends a sentence, but a wrapped line doesn't" {
  expect pieces("Decision\n\nPrices\nrose.") == "Decision|Prices\nrose."
  expect pieces("Decision\r\n\r\nWe met on May\r\n27.") == "Decision|We met on May\r\n27."
}

test "each item of a list is a sentence" {
  expect pieces("We will:\n- buy bonds\n- hold rates") == "We will:|- buy bonds|- hold rates"
  expect pieces("1. Buy bonds\n2. Hold rates") == "1. Buy bonds|2. Hold rates"
  expect pieces("1.¹ Buy bonds") == "1.¹ Buy bonds"
}

test "an item's number may be followed by any white space" {
  space = each("\t", "\u{a0}")
  expect pieces("1.{space}Buy bonds\n2.{space}Hold rates")
    == "1.{space}Buy bonds|2.{space}Hold rates"
}

// Each # stands for an item's label.
const list_scraps: List<Text> = [
  "\n# Buy",
  "\r\n  #\tbuy",
  "\n\n# buy",
  " it. # Buy",
  " it. Then sell",
  " it.¹",
  " these:",
  " it;",
  "\n- hold",
]

type ListScrap = Int where 0 <= it < list_scraps.size
type ListScraps = List<ListScrap> where it.size <= 8

// Says of each label in turn whether it starts a sentence, as far as the first that doesn't. After
// that one they can differ, since the stop of a "1." in the middle of a sentence may end it.
fn item_starts(template: Str, label: Str) -> List<Bool> {
  starts = split(template.replace("#", label)).map(sentence => sentence.start)
  var found = List<Bool>()
  for at, byte in template.bytes {
    if byte == '#' and not found.has(false) {
      found.push(starts.has(template[..at].replace("#", label).size))
    }
  }

  found
}

test "any label starts an item just where “1.” does" (scraps: ListScraps) {
  template = scraps.map(scrap => list_scraps[scrap]).join("")
  for name in ["a", "Z", "é", "7", "12", "ii", "iii", "iv", "vi", "vii", "viii", "ix", "x", "IV"] {
    for label in ["{name})", "({name})"] {
      expect item_starts(template, label) == item_starts(template, "1.")
    }
  }
}

test "nothing else in brackets is a label" {
  text = "We will:\n{each("ab)", "(xi)", "(2024)", "123)", "+1)", "()", "(a", "((a)", "(a),")} buy"
  expect pieces(text) == text
}

test "a footnote's mark changes neither where sentences end, nor their other words" {
  word = each("rose", "e\u{301}te\u{301}", "low-paid", "No", "U.S", "2", "2.5", "5%")
  stop = each(".", "?", "!", ".”", ".)")
  mark = each("¹", "²⁰", "[3]", "[104]", "5", "67")
  next = each("", " Pay fell.", "\nPay fell.", " and fell.")
  (plain, marked) = ("It {word}{stop}", "It {word}{stop}{mark}")
  if mark[0].is_digit() and word[0].is_digit() {
    expect pieces(marked + next) == marked + next
    return
  }

  expect pieces(marked + next) == pieces(plain + next).replace(plain, marked)
  if not is_one("{plain} Pay fell.") {
    expect words.keys(marked) == words.keys(plain) + words.keys(mark)
  }
}

test "nothing else after a stop is a footnote's mark" {
  text =
    "It {each("rose.(1)", "rose.[1", "rose.[a]", "rose.1a", "rose .1", "rose¹", "é1")} Pay fell."
  expect pieces(text) == text
}

test "sentences cover all but the white space" (text: Text) {
  found = split(text)
  for index in 0..=found.size {
    expect words.is_spacing(gap_before(text, found, index).text_in(text))
  }

  for sentence in found {
    expect sentence.start < sentence.end
    expect unicode.trim(sentence.text_in(text)) == sentence.text_in(text)
  }
}
