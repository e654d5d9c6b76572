import ./reports { expect_report, pace_step, reported }
import ./samples { Pace, laid_out }

// In the answer, "1-3=0-2" is a section that has two sentences, and has moved to the top.
fn found(last: Str, draft: Str) -> Text {
  (before, after) = (laid_out(last), laid_out(draft))
  find(
    sentences.with_gaps(before, sentences.split(before)),
    sentences.with_gaps(after, sentences.split(after)),
  )
    .map(one => "{one.last.start}-{one.last.end}={one.draft.start}-{one.draft.end}")
    .join(" ")
}

test "a section runs to the next heading, and what comes before the first is one too" {
  expect found("We met. ¶ Boston ¶ One. Two. ¶ St. Louis", "St. Louis ¶ New. ¶ Boston ¶ One.")
    == "0-1=0-0 1-4=2-4 4-5=0-2"
}

test "a heading has no stop, is a paragraph by itself, and is in each statement once" {
  other =
    each("Dallas ¶ One. Two.", "One. Boston ¶ Two.", "Boston ⏎ - One. Two.", "Boston ¶ One. Boston")
  expect found("Boston ¶ One. Two.", other) == "0-3=0-3"
  expect found(other, "Boston ¶ One. Two.") == "0-3=0-3"

  stopped = "Boston{each(".", "?", "!”", ".[1]")} ¶ One."
  expect found(stopped, stopped) == "0-2=0-2"
}

test "a stock sentence is graded within its section" {
  last = "Boston ¶ Growth was modest. ¶ Dallas ¶ Growth was strong."
  expect_report(
    last,
    "Boston ¶ Growth was strong. ¶ Dallas ¶ Growth was moderate.",
    "2 reworded",
    "▲3 modest → strong, ▼2 strong → moderate",
  )
  expect_report(
    last,
    "Boston ¶ Growth was strong. ¶ Dallas ¶ Growth was modest.",
    "2 reworded",
    "▲3 modest → strong, ▼3 strong → modest",
  )
  expect_report(last, "Dallas ¶ Growth was strong. ¶ Boston ¶ Growth was modest.", "2 moved", "")
}

test "a section that moved keeps its stock sentences" {
  dallas = "Dallas ¶ Growth was weak. Prices rose slightly."
  atlanta = "Atlanta ¶ Growth was weak. Prices rose sharply."
  expect_report(
    "Boston ¶ Growth was strong. Prices rose slightly. ¶ {dallas} ¶ {atlanta}",
    "Boston ¶ Growth was strong. Prices rose sharply. ¶ {atlanta} ¶ {dallas}",
    "1 reworded, 3 moved",
    "▲5 slightly → sharply",
  )
}

test "a sentence can move to another section" {
  expect_report(
    "Boston ¶ Growth was modest. Exports fell sharply. ¶ Dallas ¶ Growth was strong.",
    "Boston ¶ Growth was modest. ¶ Dallas ¶ Growth was strong. Exports fell sharply.",
    "1 moved",
    "",
  )
}

test "a like partner in its new section wins over showing that a sentence moved" {
  expect_report(
    "Boston ¶ Exports fell sharply. ¶ Dallas ¶ Exports fell slightly.",
    "Boston ¶ Dallas ¶ Exports fell sharply.",
    "1 reworded, 1 removed",
    "▲5 slightly → sharply",
  )
}

// A section of two like sentences, with their old and new grades, which differ by one word as their
// subjects do. `rank` places it in the draft.
data District { jobs: (Pace, Pace), wages: (Pace, Pace), rank: u8 }
type Districts = List<District> where it.size <= 6

fn district(number: Int, jobs: Pace, wages: Pace) -> Text {
  "Town {number} ¶ Job gains were {jobs.text}. Wage gains were {wages.text}. ¶ "
}

test "however sections are regraded and reordered, each sentence is graded against itself" (
  districts: Districts,
) {
  var last = "", draft = "", expected = List<Text>()
  for index, one in districts { last += district(index, one.jobs.0, one.wages.0) }
  for index in List.filled_by(districts.size, at => at).sorted_by(at => districts[at].rank) {
    one = districts[index]
    draft += district(index, one.jobs.1, one.wages.1)
    for (from, to) in [one.jobs, one.wages] {
      if from != to { expected.push(pace_step(from, to)) }
    }
  }

  expect reported(laid_out(last), laid_out(draft)) == expected.join(", ")
}
