// Sentences are separated by |. In the answer, "0=1" is a link in place and "0>1" is a move.
import ./reports { expect_report }

fn paired(last: Str, draft: Str) -> Text {
  pairing = pair(last.split('|').list(), draft.split('|').list(), [])
  in_place = pairing.in_place.map(link => "{link.last}={link.draft}")
  (in_place + pairing.moved.map(link => "{link.last}>{link.draft}")).join(" ")
}

test "a sentence that's only pushed along hasn't moved" {
  expect paired("Pay rose.|Prices fell.", "We met.|Pay rose.|Prices fell.") == "0=1 1=2"
}

test "the sentence that jumped has moved, and not those that it passed" {
  expect paired("One.|Two.|Three.", "Two.|Three.|One.") == "1=0 2=1 0>2"
  expect paired("One.|Two.|Three.", "Three.|One.|Two.") == "0=1 1=2 2>0"
}

test "a reworded sentence is paired, even if it moved too" {
  expect paired("Growth was slight.", "Growth was strong.") == "0=0"
  expect paired("Growth was slight.|One.|Two.", "One.|Two.|Growth was strong.") == "1=0 2=1 0>2"
}

test "different sentences aren't paired for their small words" {
  expect paired("Growth was slight in the north.", "Hiring was strong in the spring.") == ""
  expect paired("* * *", "- - -") == ""
}

test "the likest of several sentences wins" {
  expect paired(
    "Job gains were slow.|Job gains were strong in May.",
    "Job gains were strong in June.",
  ) == "1=0"
}

test "a tie doesn't make up a move" {
  expect paired("Pay was very low.|Pay was bad.", "Pay was up.|Pay was off.") == "0=0 1=1"
  expect paired("Old.|Pay was low.|Pay was bad.", "Pay was high.|Pay was good.") == "1=0 2=1"
  expect paired("Pay was low.|One.|Pay was bad.", "One.|Pay was high.") == "1=0 2=1"
}

test "a sentence that lost a long clause is paired only in its own place" {
  long = "Inflation remains elevated, reflecting supply and demand imbalances and energy prices."
  short = "Inflation has eased but remains elevated."
  expect paired("{long}|One.", "{short}|One.") == "0=0 1=1"
  expect paired("{long}|One.", "One.|{short}") == "1=0"
}

test "a repeated sentence is paired with the copy in its own place" {
  expect paired("We agree.|One.|We agree.", "One.|We agree.") == "1=0 2=1"
  expect paired("We agree.|One.|We agree.", "We all agree.|One.|We agree.") == "0=0 1=1 2=2"
  expect paired("Pay was low.|Pay was high.", "Pay was high.|Pay was high.") == "0=0 1=1"
  expect paired("Pay was low.|We agree.", "We agree.|Pay was high.|We agree.") == "0=1 1=2"
}

test "copies don't make a pair of two sentences that have nothing in common" {
  (hiring, output) = ("Hiring seems slight.", "Output looks strong.")
  both = "Output looks strong, hiring seems slight."
  expect paired("{hiring}|{output}|{output}", "{output}|{both}|{both}") == "1=1 2=2"
}

test "neighbors are paired in place if that marks no more words, short or long" {
  expect paired(
    "Job gains were low.|Pay gains were high.",
    "Job gains were high.|Pay gains were low.",
  ) == "0=0 1=1"
  expect paired(
    "Factory gains were so low.|Service gains were up a bit.",
    "Factory gains were up a bit.|Service gains were so low.",
  ) == "0=1 1>0"
}

test "neighbors that moved together are paired in place, unless they merely changed places" {
  expect paired(
    "Job gains were low.|Pay gains were high.|One.|Two.|Six.",
    "One.|Two.|Six.|Job gains were high.|Pay gains were low.",
  ) == "2=0 3=1 4=2 0>3 1>4"
  expect paired("Pay rose, again.|Pay rose again.", "Pay rose again.|Pay rose, again.") == "0=1 1>0"
}

test "half of the shorter one's words is enough for neighbors, unless they moved" {
  last = "Growth was strong.|Job gains were modest, while wage growth was moderate."
  draft = "Growth was strong, but job gains were modest.|Wage growth was solid."
  expect paired(last, draft) == "0=0 1=1"
  expect paired("{last}|One.|Two.|Six.", "One.|Two.|Six.|{draft}") == "2=0 3=1 4=2 1>3 0>4"
}

test "a sentence with no words is paired by its marks" { expect paired("* * *", "* *") == "0=0" }

type Word = Int where 0 <= it < 5

fn sentence(numbers: (Word, Word, Word)) -> Text { "{numbers.0} {numbers.1} word{numbers.2}." }

test "no sentence has two partners, and those in place are in order" (
  last: List<(Word, Word, Word)>,
  draft: List<(Word, Word, Word)>,
) {
  (before, after) = (last.map(sentence), draft.map(sentence))
  pairing = pair(before.map(text => text[..]), after.map(text => text[..]), [])
  links = pairing.in_place + pairing.moved
  expect Set.of(links.map(link => link.last)).size == links.size
  expect Set.of(links.map(link => link.draft)).size == links.size
  expect pairing.in_place.map(link => link.last).is_sorted()
  expect pairing.in_place.map(link => link.draft).is_sorted()

  // Each moved sentence really has passed another.
  for link in pairing.moved {
    expect pairing.in_place.any(other => (other.last < link.last) != (other.draft < link.draft))
  }
}

test "however sentences are reordered, each is paired with itself" (
  ranked: List<((Word, Word, Word), u8)>,
) {
  before = ranked.map(item => sentence(item.0))
  after = ranked.sorted_by(item => item.1).map(item => sentence(item.0))
  pairing = pair(before.map(text => text[..]), after.map(text => text[..]), [])
  links = pairing.in_place + pairing.moved
  expect links.size == ranked.size and links.all(link => before[link.last] == after[link.draft])
}

// Each of these has four words, and shares three with the next. With so few, many are repeated.
type Window = Int where 0 <= it < 7

fn window_text(first: Window) -> Text { List.filled_by(4, n => "word{first + n}").join(" ") }

fn share_half(one: Window, other: Window) -> Bool { (one - other).abs() <= 2 }

test "every pair shares half of its words, and no two that do are both left out" (
  last: List<Window>,
  draft: List<Window>,
) {
  (before, after) = (last.map(window_text), draft.map(window_text))
  pairing = pair(before.map(text => text[..]), after.map(text => text[..]), [])
  links = pairing.in_place + pairing.moved
  for link in links { expect share_half(last[link.last], draft[link.draft]) }

  for i, removed in last {
    if links.any(link => link.last == i) { continue }
    for j, added in draft {
      expect not share_half(removed, added) or links.any(link => link.draft == j)
    }
  }
}

test "like neighbors show their shifts, whether they exchange terms or places" {
  last = "Job gains have been strong. Wage gains have been modest."
  expect_report(
    last,
    "Job gains have been modest. Wage gains have been strong.",
    "2 reworded",
    "▼3 strong → modest, ▲3 modest → strong",
  )
  expect_report(last, "Wage gains have been modest. Job gains have been strong.", "1 moved", "")
  expect_report(
    last,
    "Wage gains have been slight. Job gains have been solid.",
    "2 reworded, 1 moved",
    "▼1 modest → slight, ▼1 strong → solid",
  )
}
