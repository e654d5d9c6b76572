import ./reports { built_in, reported }
import ./samples { jobs_joined, jobs_split }

test "no scale's terms end a clause or help to match one" {
  ours = "pace: weak < strong\nmanner: slow and steady < brisk"
  last = "Our growth was slow and steady if weak, while hiring looks brisk if strong."
  draft = "Hiring looks slow and steady if strong, while our growth was brisk if weak."
  expect reported(last, draft, ours) == "▼1 brisk → slow and steady, ▲1 slow and steady → brisk"
}

test "a label or a footnote doesn't keep swapped clauses from matching" {
  (label, mark) = (each("", "1. ", "a) "), each("", "[1]", "1"))
  expect reported(
    "{label}Growth was strong and hiring was slight.{mark}",
    "{label}Hiring was slight and growth was strong.{mark}",
  ) == ""
}

test "a pair's parts are graded together against the whole" {
  parts = each(jobs_split, "The unemployment rate has remained low. Job gains have been modest.")
  marked = parts.replace(". ", each(". ", ".1 ", ".[1] "))
  expect reported(jobs_joined, marked, built_in) == "▼3 strong → modest"
  expect reported(marked, jobs_joined, built_in) == "▲3 modest → strong"
  expect reported(
    "{jobs_joined} Prices rose. Output fell.",
    "Prices rose. Output fell. {marked}",
    built_in,
  ) == "▼3 strong → modest"
}

test "each part is graded against its own clause" {
  expect reported(
    "Household spending has been strong, business investment has been weak, and inflation remains elevated.",
    "Household spending has been solid. Business investment has been modest. Inflation remains elevated.",
    built_in,
  ) == "▼1 strong → solid, ▲2 weak → modest"
  expect reported(
    "Export growth was strong and factory hiring was flat.",
    "Export growth was uneven. Factory hiring was moderate.",
    built_in,
  ) == ""

  progress = "further progress toward the 2 percent objective"
  expect reported(
    "Inflation has eased but remains somewhat elevated. There has been {progress}.",
    "Inflation has made {progress} but remains elevated.",
    built_in,
  ) == "▲1 somewhat elevated → elevated"
}

test "a sentence that isn't a part isn't graded against the whole" {
  expect reported(jobs_joined, jobs_split.replace(". ", ".\n\n"), built_in) == ""
  expect reported("Job gains have been modest. {jobs_joined}", jobs_split, built_in) == ""
}

test "a break ends a clause, however short, and no term runs across one" {
  // As one clause, the draft would match neither, and "strong" would be set against "fair".
  expect reported(
    "Export demand was strong, and new hiring is flat.",
    "Export demand? New hiring looks fair.",
  ) == ""
  expect reported(
    "Wages rose, output fell.",
    "Wages rose. Output fell.",
    "odd: rose < rose. output",
  ) == ""
}
