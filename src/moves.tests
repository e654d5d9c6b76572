import ./comparison { Padding }
import ./spans { Span }

const no_padding = Padding { before: "", after: "" }

fn left(text: Str, number: Int) -> Passage { :moved_away(text, no_padding, number) }

fn arrived(last: Str, number: Int) -> Passage {
  :moved_here([Span { last, draft: "New." }], no_padding, number)
}

test "a move needs just one of each end, with the same old sentence" {
  expect check([arrived("One.", 1), left("Two.", 2), left("One.", 1), arrived("Two.", 2)])
  expect not check([each(left("One.", 1), arrived("One.", 1))])
  expect not check([left("One.", 1), each(arrived("One.", 2), arrived("Two.", 1))])
  expect not check([left("One.", 1), arrived("One.", 1), each(left("One.", 1), arrived("One.", 1))])
}
