import ./comparison
import ./reports { built_in, reported, spelled, step }
import ./tone

fn inflation(last: Str, draft: Str) -> Text {
  reported("Inflation remains {last}.", "Inflation remains {draft}.", built_in)
}

test "an exchange of qualifiers is graded on their scale alone" {
  expect inflation("somewhat elevated", "slightly elevated") == "▼1 somewhat → slightly"
  expect inflation("slightly elevated", "somewhat elevated") == "▲1 slightly → somewhat"
  expect inflation("somewhat elevated", "modestly elevated") == ""
  expect inflation("somewhat elevated", "significantly elevated") == "▲3 somewhat → significantly"
}

test "adding or dropping a qualifier is a shift, and so is changing what it qualifies" {
  expect inflation("somewhat elevated", "elevated") == "▲1 somewhat elevated → elevated"
  expect inflation("elevated", "somewhat elevated") == "▼1 elevated → somewhat elevated"
  expect inflation("somewhat elevated", "high") == "▲1 somewhat elevated → high"
  expect inflation("somewhat elevated", "slightly high")
    == "▼1 somewhat → slightly, ▲1 somewhat elevated → high"
  expect inflation("somewhat elevated", "elevated, if slightly lower")
    == "▼1 somewhat → slightly, ▲1 somewhat elevated → elevated"
}

test "an exchange of qualifiers leaves the sentence's other shifts" {
  expect reported(
    "Growth was very strong, and hiring was slight.",
    "Growth was fairly strong, and hiring was strong.",
    "pace: slight < strong < very strong\ndegree: fairly < very",
  ) == "▲1 slight → strong, ▼1 very → fairly"
}

test "a qualifier stays with its own term when the sentence is recast" {
  last = "Somewhat elevated prices and elevated wages worry all of the members in the north."
  start = "All of the members in the north worry about"
  exchanged = "{start} slightly elevated prices and elevated wages."
  expect reported(last, exchanged, built_in) == "▼1 somewhat → slightly"
  expect reported(exchanged, last, built_in) == "▲1 slightly → somewhat"
  expect reported(
    "Elevated wages rose and somewhat elevated prices worry all of the members in the north.",
    "{start} elevated wages and slightly elevated prices.",
    built_in,
  ) == "▼1 somewhat → slightly"
}

test "a dropped qualifier shows in a recast sentence, unless matched clauses part it from its term" {
  last =
    "Somewhat elevated prices or slightly elevated wages worry all of the members in the north."
  draft = "All of the members in the north worry about elevated prices or slightly elevated wages."
  expect reported(last, draft, built_in) == "▲1 somewhat elevated → elevated"

  // The two clauses with the members match, which leaves what reads as an exchange.
  expect reported(last.replace(" or ", " and "), draft.replace(" or ", " and "), built_in) == ""
}

test "each clause keeps its own qualifier when they're swapped" {
  last = "Inflation remains somewhat elevated, while wages look slightly elevated."
  swapped = "Wages look slightly elevated, while inflation remains"
  expect reported(last, "{swapped} elevated.", built_in) == "▲1 somewhat elevated → elevated"
  expect reported(last, "{swapped} slightly elevated.", built_in) == "▼1 somewhat → slightly"
}

table Qualifier | text: Str  | scales: Str {
  a_little      | "a little" | "degree"
  slightly      | "slightly" | "degree"
  somewhat      | "Somewhat" | "degree"
  largely       | "largely"  | "degree share"
  wholly        | "wholly"   | "share"
  oddly         | "oddly"    | ""
}

const qualifier_scales = "degree: a little = slightly < somewhat < largely\nshare: largely < wholly"

fn qualified(qualifiers: [Qualifier?]) -> Text {
  qualifiers.filter_map(qualifier => qualifier.map(one => "{one.text} ")).join("") + "tight"
}

// Adds, drops, exchanges or keeps a qualifier, which may follow one that stays.
data Rewording { kept: Qualifier?, from: Qualifier?, to: Qualifier? }
type Rewordings = List<Rewording> where it.size <= 3

fn Rewording.is_exchange(self) -> Bool {
  (some(from), some(to)) = (@from, @to) else return false
  from.scales.words().any(name => to.scales.contains(name))
}

test "on any scales, an exchanged qualifier is never taken for one added or dropped" (
  rewordings: Rewordings,
  listed: List<Qualifier>,
) {
  terms = ["tight"] + Set.of(listed).keys().map(qualifier => qualified([qualifier]))
  ours = scales.parse("level: loose < {terms.join(" < ")}\n{qualifier_scales}")
  var last = "We see", draft = "We see", expected = List<Text>()
  for index, one in rewordings {
    subject = " a{index} b{index} c{index} d{index} e{index} f{index} as "
    (before, after) = (qualified([one.kept, one.from]), qualified([one.kept, one.to]))
    (last, draft) = (last + subject + before, draft + subject + after)

    from = terms.find_last_where(term => before.ends_with(term)) else panic("it ends with a term")
    to = terms.find_last_where(term => after.ends_with(term)) else panic("it ends with a term")
    if from != to and not (one.is_exchange() and (terms[from] == "tight" or terms[to] == "tight")) {
      expected.push(step(terms[from], terms[to], to - from))
    }
  }

  on_level = tone.shifts(comparison.compare(last, draft), ours).filter(shift => shift.scale == 0)
  expect spelled(on_level, ours) == expected.join(", ")
}
