import ./reports { built_in, pace_step, reported }
import ./samples { Grade }

test "each term is set against the one in its place" {
  last = "Growth was strong and hiring was slight."
  expect reported(last, "Growth was slight and hiring was strong.")
    == "▼2 strong → slight, ▲2 slight → strong"
  expect reported(last, "Growth was uneven and hiring was fair.") == "▲1 slight → fair"
  expect reported("Growth was strong.", last) == ""
}

test "a term is followed when its sentence is recast" {
  last = "Growth in the north was moderate."
  expect reported(last, "There was strong growth in the north.") == "▲1 moderate → strong"
  expect reported(last, "There was moderate growth in the north.") == ""
}

test "a term that left one clause isn't set against one that came to another" {
  (last, draft) = each(
    ("Growth was strong and hiring was flat.", "Growth was uneven and hiring was moderate."),
    (
      "Job gains have slowed sharply, and the unemployment rate has risen.",
      "Job gains have slowed, and the unemployment rate has risen slightly.",
    ),
  )
  expect reported(last, draft, built_in) == ""
}

test "a clause is graded against its match, wherever that is" {
  last = "Household spending has been strong, while business investment has been weak."
  swapped = "Business investment has been weak, while household spending has been"
  expect reported(last, "{swapped} strong.", built_in) == ""
  expect reported(last, "{swapped} solid.", built_in) == "▼1 strong → solid"
  regraded = "Household spending has been weak, while business investment has been strong."
  expect reported(last, regraded, built_in) == "▼5 strong → weak, ▲5 weak → strong"
}

test "a term is followed within its clause, and into one that has no match" {
  draft = each("Prices slightly rose.", "Prices rose again, but only slightly.")
  expect reported("Prices rose sharply.", draft, built_in) == "▼5 sharply → slightly"
  expect reported(
    "Growth was strong, and hiring was flat.",
    "Growth and hiring were solid.",
    built_in,
  ) == "▼1 strong → solid"
}

type Clauses = List<(Grade, Grade)> where it.size <= 5

test "with several terms in a sentence, each shift is found and points the right way" (
  clauses: Clauses,
  has_moved: Bool,
) {
  var last = "We see", draft = "We see", expected = List<Text>()
  var gone = List<Grade>(), come = List<Grade>()
  for index, (from, to) in clauses {
    subject = " a{index} b{index} c{index} d{index} e{index} f{index} as "
    (last, draft) = (last + subject + from.text, draft + subject + to.text)
    match (from, to) {
      _ if from == to => {}
      (_, :high) => gone.push(from)
      (:high, _) => come.push(to)
      else => expected.push(pace_step(from, to))
    }
  }

  // If just one term went and just one came, they're set against each other wherever they are.
  for grade in Grade.all {
    while gone.find(grade) is some(i) and come.find(grade) is some(j) {
      _ = (gone.remove(i), come.remove(j))
    }
  }

  if gone is [from] and come is [to] { expected.push(pace_step(from, to)) }

  revised = if has_moved { "One. Two. {draft}." } else { "{draft}. One. Two." }
  expect reported("{last}. One. Two.", revised) == expected.join(", ")
}

const joints: List<Text> = [", ", "; ", " and ", " BUT ", " while ", ", and ", "; but while "]

type Joint = Int where 0 <= it < joints.size

// A clause about a subject of its own, whose `rank` places it in the draft.
data RankedClause { from: Grade?, to: Grade?, rank: u8, old_joint: Joint, new_joint: Joint }
type RankedClauses = List<RankedClause> where it.size <= 5

test "however clauses are joined and reordered, each is only graded against itself" (
  ranked: RankedClauses,
) {
  var last = "", draft = "", expected = List<Text>()
  for index, one in ranked {
    last += "a{index} b{index} c{index} was {one.from?.text else "flat"}{joints[one.old_joint]}"
  }

  for index in List.filled_by(ranked.size, at => at).sorted_by(at => ranked[at].rank) {
    one = ranked[index]
    draft += "a{index} b{index} c{index} was {one.to?.text else "flat"}{joints[one.new_joint]}"
    (some(from), some(to)) = (one.from, one.to) else continue
    if from != to and from != :high and to != :high { expected.push(pace_step(from, to)) }
  }

  expect reported("{last}we met.", "{draft}we met.") == expected.join(", ")
}
