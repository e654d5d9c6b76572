fn clauses_of(sentence: Str, terms: [Extent] = []) -> List<Clause> {
  split(sentence, words.keys(sentence), terms)
}

fn topics(sentence: Str, terms: [Extent] = []) -> Text {
  clauses_of(sentence, terms).map(clause => clause.topic.keys().join(" ")).join("|")
}

test "a clause ends at a joint once it has three words" {
  joint = each(", ", "; ", " and ", " But ", " WHILE ", ", and ")
  expect topics("Pay has risen{joint}jobs fell.") == "pay has risen|jobs fell"
  expect topics("Pay rose{joint}jobs fell{joint}we met.") == "pay rose jobs fell|we met"
  expect topics("Pay has risen: 1,000 or more") == "pay has risen 1,000 or more"
}

test "joints, punctuation, labels and footnotes' marks aren't words of a clause" {
  (label, mark) = (each("", "But ", "- ", "1. ", "a) ", "(iv) "), each("", "¹", "[1]", "1"))
  expect topics("{label}\"Pay\" rose, jobs fell.{mark}") == "pay rose jobs fell"
}

test "a repeated word counts towards a clause's three, but is only shared once" {
  expect topics("Pay PAY pay, jobs") == "pay|jobs"
}

test "a term's words count towards a clause's three but aren't shared, and no clause ends in one" {
  expect topics("It was slow and steady, not slow", [Extent { start: 2, end: 5 }])
    == "it was|not slow"
}

// Shows each match by the first words of its clauses.
fn matched(last: Str, draft: Str) -> Text {
  matches(clauses_of(last), clauses_of(draft))
    .map(both => "{words.keys(last)[both.last.start]}>{words.keys(draft)[both.draft.start]}")
    .join(" ")
}

test "clauses match if they share a word, and each shares less with any other" {
  expect matched("a b c, d e c", "x e c, y b c") == "a>y d>x"
  expect matched("a b c, d e f", "x b c f") == "a>x"
  expect matched("a b c, d e f", "x c f") == "" and matched("x c f", "a b c, d e f") == ""
  expect matched("a b c", "d e f") == "" and matched("", "") == ""
}
