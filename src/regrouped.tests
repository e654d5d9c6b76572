import ./reports { built_in, pace_step, reported }
import ./samples { Pace, Regrouped, Remark, Seam, laid_out }
import ./sentences

test "a mere split or join gives no shift, though its clauses may end elsewhere" {
  whole = "Growth slight, exports faltered but strong."
  parts = "Growth slight. Exports faltered but {each("", "they are ")}strong."
  expect reported(whole, parts) == "" and reported(parts, whole) == ""
}

test "a pair that keeps its terms in order gives no shift, even where no chain is found" {
  draft = each(
    "Growth slight. Exports faltered but they are now still strong.",
    "Growth was slight, and exports faltered but were strong.",
  )
  expect reported("Growth slight, exports faltered but strong.", draft) == ""
}

test "the same terms give shifts if they changed clause, or a break cut one short" {
  last = "Household spending has been strong, while business investment has been slight."
  expect reported(last, "Business investment has been strong. Household spending has been slight.")
    == "▲2 slight → strong, ▼2 strong → slight"
  expect reported(
    "Growth was slow and steady gains were made.",
    "Growth was slow. Steady gains were made.",
    "pace: slow < slow and steady",
  ) == "▼1 slow and steady → slow"
}

test "a clause that merely passed to another pair gives no shift, whatever changes around it" {
  demand = "China's demand held up through the spring"
  expect reported(
    "Pay was strong, and {demand}. Hiring looks slight. Risks are low.",
    "We met. Pay was strong. {demand}, and hiring looks slight. Risks are high.",
  ) == "▲1 low → high"
}

test "merely splitting and joining sentences never gives a shift" (both: Regrouped) {
  expect reported(both.last(), both.merely_regrouped()) == ""
  expect reported(both.last(), both.merely_regrouped().replace("\n", "\n\n")) == ""
}

test "regrouping gives no shift beside a sentence that moved or came, a new word or other joints" {
  (last, draft) = each(
    (
      "The vote was unanimous. Output fell. Unemployment is high, and inflation is low.",
      "Output fell, and unemployment is high. Inflation is low. The vote was unanimous.",
    ),
    (
      "Output fell. Growth was strong. Exports were weak, and wage growth was moderate.",
      "The vote was unanimous. Output fell, and growth was strong, and exports were weak. Wage growth was moderate.",
    ),
    (
      "Growth was strong. Job gains were modest, while wage growth was moderate.",
      "Growth was strong, but job gains were modest overall. Wage growth was moderate.",
    ),
    (
      "Growth slight, growth slight but growth strong, and growth slight.",
      "Growth slight but growth slight, and growth strong; growth slight.",
    ),
  )
  expect reported(last, draft, built_in) == "" and reported(draft, last, built_in) == ""
}

test "regrouping gives no shift where new joints make other sentences likest" {
  expect reported(
    "Growth was strong, and pay was slight. We met. Growth was slight, but pay was strong.",
    "Growth was strong, but pay was slight. We met. Growth was slight, and pay was strong.",
  ) == ""
}

test "regrouping gives no shift beside a new sentence that has some of the chain's words" {
  last = "Output fell. Unemployment is high, and inflation is low."
  draft = "Output fell, and unemployment is high. Inflation is low."
  other = each("Our stock of gold is high.", "Inflation targets were set in 1992.")
  expect reported(last, with_sentence(draft, other, each(0, 1, 2))) == ""
}

test "regrouping gives no shift in the repeated sentences beside it" {
  rest = "Hiring seems slight. Hiring seems moderate."
  expect reported(
    "Growth high. The vote was unanimous. Output fell. Hiring seems slight but overall inflation is low, while growth very strong. Hiring seems moderate. {rest}",
    "Growth high, while output fell. Hiring seems slight. Inflation is low. Growth very strong, hiring seems moderate. {rest}",
  ) == ""
}

const unrelated: List<Text> = [
  "The vote was unanimous.",
  "Our own reserves are low today.",
  "Members will meet again on the third of next month, in the old hall by the river, to hear what it has been like for those of us who work there.",
]

type Unrelated = Int where 0 <= it < unrelated.size

fn with_sentence(text: Str, sentence: Str, place: u8?) -> Text {
  var all = sentences.split(text).map(one => one.text_in(text))
  if place is some(at) { all.insert(at % (all.size + 1), sentence) }
  all.join(" ")
}

fn with_word(text: Str, place: u8?) -> Text {
  choice = place else return text
  ends = words.split(text).filter(word => word.text_in(text) is not "very" | "." | "," | ";")
  at = ends[choice % ends.size].end
  "{text[..at]} overall{text[at..]}"
}

test "regrouping gives no shift, though another sentence comes, goes or moves, or a word comes or goes" (
  both: Regrouped,
  other: Unrelated,
  places: [u8?; 3],
) {
  last = with_sentence(both.last(), unrelated[other], places[0])
  draft = with_sentence(with_word(both.with_old_grades(), places[2]), unrelated[other], places[1])
  expect reported(last, draft) == "" and reported(draft, last) == ""
}

test "a real regrading shows beside a split, and between like sentences" {
  expect reported(
    "Job gains were modest, while wage growth was moderate.",
    "The vote was unanimous. Job gains were modest. Wage growth was strong.",
    built_in,
  ) == "▲2 moderate → strong"
  expect reported(
    "In the Boston district, growth was modest. In the Dallas district, growth was strong.",
    "In the Boston district, growth was strong. In the Dallas district, growth was moderate.",
    built_in,
  ) == "▲3 modest → strong, ▼2 strong → moderate"
}

test "a real regrading shows in a regrouped chain, without any other shift" {
  expect reported(
    "Output fell. Growth was strong. Exports were weak, and wage growth was moderate.",
    "Output fell, and growth was strong, and exports were weak. Wage growth was solid.",
    built_in,
  ) == "▲1 moderate → solid"
}

test "a term hasn't stayed if it lines up with one about something else" {
  (last, draft) = each(
    (
      "Growth in the whole district was strong, and hiring was modest. Prices rose.",
      "Growth in the whole district was modest, and prices rose.",
    ),
    (
      "Job gains were modest, and output fell. Wage gains were strong.",
      "Wage gains were modest. Output fell.",
    ),
    (
      "Boston ¶ Growth was strong. Prices rose again in May. ¶ Dallas ¶ Growth was modest, and prices rose again in May.",
      "Dallas ¶ Growth was modest, and prices rose. ¶ Boston ¶ Growth was modest. Prices rose again in May.",
    ),
  )
  expect reported(laid_out(last), laid_out(draft), built_in) == "▼3 strong → modest"
}

test "in a regrouped chain, a shift is only ever the one that was written" (
  seams: [[Seam; 2]; 5],
  grades: [Pace; 6],
  regraded: u8,
) {
  at = Int(regraded) % 5
  both = Regrouped {
    remarks: List.filled_by(5, index => Remark {
      subject: index + 1,
      grades: [grades[index], grades[if index == at { 5 } else { index }]],
      seams: seams[index],
    }),
  }

  written = pace_step(grades[at], grades[5])
  for shift in reported(both.last(), both.draft()).split_text(", ") {
    expect shift == "" or shift == written
  }
}
