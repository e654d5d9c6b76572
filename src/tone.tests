import unicode
import ./changes
import ./samples {
  Grade, Jumble, Regrouped, Remark, Seam, Subject, jobs_joined, jobs_split, laid_out,
}
import ./sentences
import ./words

const usual = "pace: slight < moderate = fair < strong < very strong\nlevel: low < high"
const built_in: Str = embed "default_scales.txt"

fn reported(last: Str, draft: Str, source: Str = usual) -> Text {
  ours = scales.parse(source)
  shifts(comparison.compare(last, draft), ours)
    .map(shift => "{shift.wording(ours)} {shift.grades(ours).1 - shift.grades(ours).0}")
    .join(", ")
}

test "a shift has a direction and a size" {
  expect reported("Growth was slight.", "Growth was strong.") == "slight → strong 2"
  expect reported("HIGH prices persist.", "Low prices persist.") == "high → low -1"
}

test "other scales, synonyms and other words aren't shifts" {
  expect reported(
    "Growth was moderate.",
    "Growth was {each("high", "fair", "Moderate", "stronger", "strong-ish")}.",
  ) == ""
}

test "unpaired sentences have no shift, but a moved one can" {
  expect reported("Growth was slight.", "Hiring looks strong.") == ""
  expect reported("Growth was slight. One. Two.", "One. Two. Growth was fair.") == "slight → fair 1"
}

test "two terms that share several scales make a shift on each, in the scales' order" {
  expect reported("Demand was low.", "Demand was high.", "level: low < high\nconcern: high < low")
    == "low → high 1, low → high -1"
}

test "a # after a term is part of that term" {
  (last, draft) = ("Demand was low.", "Demand was high.")
  expect changes.summary(comparison.compare(last, draft)) == "1 reworded"
  expect reported(last, draft, "level: low < high # ours") == ""
}

test "a phrase counts as one term, even across lines" {
  expect reported("Growth was strong.", "Growth was very\nstrong.") == "strong → very strong 1"
}

test "a term matches as a word processor writes it" {
  (listed, written) = each(
    ("won't", "won’t"),
    ("\"patient\"", "“patient”"),
    ("‘neutral’", "'neutral'"),
    ("broad-based", "broad\u{2011}based"),
    ("modéré", "mode\u{301}re\u{301}"),
  )
  expect reported("They said {written}.", "They said more.", "ours: {listed} < more")
    == "{listed} → more 1"
}

// Each of these lists the ways to write one piece of a term.
const spellings: List<Text> = [
  "a|A",
  "é|É|e\u{301}|E\u{301}",
  "ệ|e\u{323}\u{302}|ê\u{323}",
  "한|\u{1112}\u{1161}\u{11ab}",
  "n't|n’t|n‘t",
  "d-b|d\u{2010}b|d\u{2011}b",
  "y s|y\u{a0}s|y\ts",
]

type Piece = Int where 0 <= it < spellings.size
type Pieces = List<(Piece, u8, u8)> where 1 <= it.size <= 4

fn spelled(piece: Piece, choice: u8) -> Text {
  ways = spellings[piece].split('|').list()
  ways[choice % ways.size]
}

test "a term is found however the scale and the statement each write it" (pieces: Pieces) {
  listed = pieces.map(((piece, choice, _)) => spelled(piece, choice)).join("")
  written = pieces.map(((piece, _, choice)) => spelled(piece, choice)).join("")
  expect reported("They said {written}.", "They said more.", "ours: {listed} < more")
    == "{listed} → more 1"
}

test "the month isn't a use of “may”" {
  expect reported("The Committee met in May.", "The Committee will meet in June.", built_in) == ""
  (last, draft) = each(
    ("The Committee may act in May.", "The Committee will act in June."),
    ("RATES MAY RISE.", "RATES WILL RISE."),
  )
  expect reported(last, draft, built_in) == "may → will 3"
}

// Writes a letter as a capital if its bit is set.
fn cased(word: Str, capitals: Int) -> Text {
  var written = ""
  for at, char in word.char_list() {
    written.push_char(if ((capitals >> at) & 1) == 1 { unicode.upper_char(char) } else { char })
  }

  written
}

test "a scale and a statement may differ in case, except that “May” only matches itself" {
  word = each("may", "mays", "low")
  (listed, written) = (cased(word, each(0..8)), cased(word, each(0..8)))
  expect reported("They said {written}.", "They said more.", "ours: {listed} < more")
    == if (listed == "May") == (written == "May") { "{listed} → more 1" } else { "" }
}

test "a footnote's mark doesn't hide the term before it" {
  expect reported("Growth was slight.1", "Growth was strong.1") == "slight → strong 2"
  expect reported("Use tier.1 now.", "Use tier.2 now.", "ours: tier.1 < tier.2")
    == "tier.1 → tier.2 1"
}

test "negation is only read where a scale lists the phrase" {
  (last, draft) = ("Growth was strong.", "Growth was not strong.")
  expect reported(last, draft) == ""
  expect reported(last, draft, "pace: weak < not strong < strong") == "strong → not strong -1"
}

test "each term is set against the one in its place" {
  last = "Growth was strong and hiring was slight."
  expect reported(last, "Growth was slight and hiring was strong.")
    == "strong → slight -2, slight → strong 2"
  expect reported(last, "Growth was uneven and hiring was fair.") == "slight → fair 1"
  expect reported("Growth was strong.", last) == ""
}

test "a term is followed when its sentence is recast" {
  last = "Growth in the north was moderate."
  expect reported(last, "There was strong growth in the north.") == "moderate → strong 1"
  expect reported(last, "There was moderate growth in the north.") == ""
}

test "a term that left one clause isn't set against one that came to another" {
  (last, draft) = each(
    ("Growth was strong and hiring was flat.", "Growth was uneven and hiring was moderate."),
    (
      "Job gains have slowed sharply, and the unemployment rate has risen.",
      "Job gains have slowed, and the unemployment rate has risen slightly.",
    ),
  )
  expect reported(last, draft, built_in) == ""
}

test "a clause is graded against its match, wherever that is" {
  last = "Household spending has been strong, while business investment has been weak."
  swapped = "Business investment has been weak, while household spending has been"
  expect reported(last, "{swapped} strong.", built_in) == ""
  expect reported(last, "{swapped} solid.", built_in) == "strong → solid -1"
  regraded = "Household spending has been weak, while business investment has been strong."
  expect reported(last, regraded, built_in) == "strong → weak -5, weak → strong 5"
}

test "a term is followed within its clause, and into one that has no match" {
  draft = each("Prices slightly rose.", "Prices rose again, but only slightly.")
  expect reported("Prices rose sharply.", draft, built_in) == "sharply → slightly -5"
  expect reported(
    "Growth was strong, and hiring was flat.",
    "Growth and hiring were solid.",
    built_in,
  ) == "strong → solid -1"
}

test "no scale's terms end a clause or help to match one" {
  ours = "pace: weak < strong\nmanner: slow and steady < brisk"
  last = "Our growth was slow and steady if weak, while hiring looks brisk if strong."
  draft = "Hiring looks slow and steady if strong, while our growth was brisk if weak."
  expect reported(last, draft, ours) == "brisk → slow and steady -1, slow and steady → brisk 1"
}

test "a label or a footnote doesn't keep swapped clauses from matching" {
  (label, mark) = (each("", "1. ", "a) "), each("", "[1]", "1"))
  expect reported(
    "{label}Growth was strong and hiring was slight.{mark}",
    "{label}Hiring was slight and growth was strong.{mark}",
  ) == ""
}

test "changing one term is reported just when both are on the scale" {
  (subject, from, to) = (each(Subject.all), each(Grade.all), each(Grade.all))
  is_on_scale = from != to and from != :high and to != :high
  expect reported("{subject.text} {from.text}.", "{subject.text} {to.text}.")
    == if is_on_scale { "{from.text} → {to.text} {Int(to) - Int(from)}" } else { "" }
}

fn step(from: Grade, to: Grade) -> Text {
  "{if Int(to) > Int(from) { "▲" } else { "▼" }} {from.text} → {to.text}"
}

type Clauses = List<(Grade, Grade)> where it.size <= 5

test "with several terms in a sentence, each shift is found and points the right way" (
  clauses: Clauses,
  has_moved: Bool,
) {
  var last = "We see", draft = "We see", expected = List<Text>()
  var gone = List<Grade>(), come = List<Grade>()
  for index, (from, to) in clauses {
    subject = " a{index} b{index} c{index} d{index} e{index} f{index} as "
    (last, draft) = (last + subject + from.text, draft + subject + to.text)
    match (from, to) {
      _ if from == to => {}
      (_, :high) => gone.push(from)
      (:high, _) => come.push(to)
      else => expected.push(step(from, to))
    }
  }

  // If just one term went and just one came, they're set against each other wherever they are.
  for grade in Grade.all {
    while gone.find(grade) is some(i) and come.find(grade) is some(j) {
      _ = (gone.remove(i), come.remove(j))
    }
  }

  if gone is [from] and come is [to] { expected.push(step(from, to)) }

  ours = scales.parse(usual)
  passages = comparison.compare(
    "{last}. One. Two.",
    if has_moved { "One. Two. {draft}." } else { "{draft}. One. Two." },
  )
  expect shifts(passages, ours).map(shift => "{shift.arrow(ours)} {shift.wording(ours)}")
    == expected
}

const joints: List<Text> = [", ", "; ", " and ", " BUT ", " while ", ", and ", "; but while "]

type Joint = Int where 0 <= it < joints.size

// A clause about a subject of its own, whose `rank` places it in the draft.
data RankedClause { from: Grade?, to: Grade?, rank: u8, old_joint: Joint, new_joint: Joint }
type RankedClauses = List<RankedClause> where it.size <= 5

test "however clauses are joined and reordered, each is only graded against itself" (
  remarks: RankedClauses,
) {
  var last = "", draft = "", expected = List<Text>()
  for index, one in remarks {
    last += "a{index} b{index} c{index} was {one.from?.text else "flat"}{joints[one.old_joint]}"
  }

  for index in List.filled_by(remarks.size, at => at).sorted_by(at => remarks[at].rank) {
    one = remarks[index]
    draft += "a{index} b{index} c{index} was {one.to?.text else "flat"}{joints[one.new_joint]}"
    (some(from), some(to)) = (one.from, one.to) else continue
    if from != to and from != :high and to != :high {
      expected.push("{from.text} → {to.text} {Int(to) - Int(from)}")
    }
  }

  expect reported("{last}we met.", "{draft}we met.") == expected.join(", ")
}

// Returns the count of changes, and then the shifts on the built-in scales.
fn shown(last: Str, draft: Str) -> Text {
  (passages, ours) = (comparison.compare(laid_out(last), laid_out(draft)), scales.defaults())
  steps = shifts(passages, ours).map(shift => " {shift.arrow(ours)} {shift.wording(ours)}")
  changes.summary(passages) + steps.join("")
}

test "a stock sentence is graded within its section" {
  last = "Boston ¶ Growth was modest. ¶ Dallas ¶ Growth was strong."
  expect shown(last, "Boston ¶ Growth was strong. ¶ Dallas ¶ Growth was moderate.")
    == "2 reworded ▲ modest → strong ▼ strong → moderate"
  expect shown(last, "Boston ¶ Growth was strong. ¶ Dallas ¶ Growth was modest.")
    == "2 reworded ▲ modest → strong ▼ strong → modest"
  expect shown(last, "Dallas ¶ Growth was strong. ¶ Boston ¶ Growth was modest.") == "2 moved"
}

test "a section that moved keeps its stock sentences" {
  dallas = "Dallas ¶ Growth was weak. Prices rose slightly."
  atlanta = "Atlanta ¶ Growth was weak. Prices rose sharply."
  expect shown(
    "Boston ¶ Growth was strong. Prices rose slightly. ¶ {dallas} ¶ {atlanta}",
    "Boston ¶ Growth was strong. Prices rose sharply. ¶ {atlanta} ¶ {dallas}",
  ) == "1 reworded, 3 moved ▲ slightly → sharply"
}

test "a sentence can still move to another section" {
  expect shown(
    "Boston ¶ Growth was modest. Exports fell sharply. ¶ Dallas ¶ Growth was strong.",
    "Boston ¶ Growth was modest. ¶ Dallas ¶ Growth was strong. Exports fell sharply.",
  ) == "1 moved"
}

test "but a like partner there wins over showing the move" {
  expect shown(
    "Boston ¶ Exports fell sharply. ¶ Dallas ¶ Exports fell slightly.",
    "Boston ¶ Dallas ¶ Exports fell sharply.",
  ) == "1 reworded, 1 removed ▲ slightly → sharply"
}

test "like neighbors show their shifts, whether they exchange terms or places" {
  last = "Job gains have been strong. Wage gains have been modest."
  expect shown(last, "Job gains have been modest. Wage gains have been strong.")
    == "2 reworded ▼ strong → modest ▲ modest → strong"
  expect shown(last, "Wage gains have been modest. Job gains have been strong.") == "1 moved"
  expect shown(last, "Wage gains have been slight. Job gains have been solid.")
    == "2 reworded, 1 moved ▼ modest → slight ▼ strong → solid"
}

// Each is one word, as the two subjects differ by.
type Pace = Grade where it is :slight | :moderate | :strong

// A section of two like sentences, with their old and new grades. `rank` places it in the draft.
data District { jobs: (Pace, Pace), wages: (Pace, Pace), rank: u8 }
type Districts = List<District> where it.size <= 6

fn district(number: Int, jobs: Pace, wages: Pace) -> Text {
  "Town {number} ¶ Job gains were {jobs.text}. Wage gains were {wages.text}. ¶ "
}

test "however sections are regraded and reordered, each sentence is graded against itself" (
  districts: Districts,
) {
  var last = "", draft = "", expected = List<Text>()
  for index, one in districts { last += district(index, one.jobs.0, one.wages.0) }
  for index in List.filled_by(districts.size, at => at).sorted_by(at => districts[at].rank) {
    one = districts[index]
    draft += district(index, one.jobs.1, one.wages.1)
    for (from, to) in [one.jobs, one.wages] {
      if from != to {
        expected.push("{from.text} → {to.text} {Int(to) - Int(from)}")
      }
    }
  }

  expect reported(laid_out(last), laid_out(draft)) == expected.join(", ")
}

test "the parts are graded together against the whole" {
  parts = each(jobs_split, "The unemployment rate has remained low. Job gains have been modest.")
  marked = parts.replace(". ", each(". ", ".1 ", ".[1] "))
  expect reported(jobs_joined, marked, built_in) == "strong → modest -3"
  expect reported(marked, jobs_joined, built_in) == "modest → strong 3"
  expect reported(
    "{jobs_joined} Prices rose. Output fell.",
    "Prices rose. Output fell. {marked}",
    built_in,
  ) == "strong → modest -3"
}

test "each part is graded against its own clause" {
  expect reported(
    "Household spending has been strong, business investment has been weak, and inflation remains elevated.",
    "Household spending has been solid. Business investment has been modest. Inflation remains elevated.",
    built_in,
  ) == "strong → solid -1, weak → modest 2"
  expect reported(
    "Export growth was strong and factory hiring was flat.",
    "Export growth was uneven. Factory hiring was moderate.",
    built_in,
  ) == ""

  progress = "further progress toward the 2 percent objective"
  expect reported(
    "Inflation has eased but remains somewhat elevated. There has been {progress}.",
    "Inflation has made {progress} but remains elevated.",
    built_in,
  ) == "somewhat elevated → elevated 1"
}

test "a sentence that isn't a part isn't graded against the whole" {
  expect reported(jobs_joined, jobs_split.replace(". ", ".\n\n"), built_in) == ""
  expect reported("Job gains have been modest. {jobs_joined}", jobs_split, built_in) == ""
}

test "a break ends a clause, however short, and no term runs across one" {
  // As one clause, the draft would match neither, and "strong" would be set against "fair".
  expect reported(
    "Export demand was strong, and new hiring is flat.",
    "Export demand? New hiring looks fair.",
  ) == ""
  expect reported(
    "Wages rose, output fell.",
    "Wages rose. Output fell.",
    "odd: rose < rose. output",
  ) == ""
}

test "a mere split or join gives no shift, though its clauses may end elsewhere" {
  whole = "Growth slight, exports faltered but strong."
  parts = "Growth slight. Exports faltered but {each("", "they are ")}strong."
  expect reported(whole, parts) == "" and reported(parts, whole) == ""
}

test "a pair that keeps its terms in order gives no shift, even where no chain is found" {
  draft = each(
    "Growth slight. Exports faltered but they are now still strong.",
    "Growth was slight, and exports faltered but were strong.",
  )
  expect reported("Growth slight, exports faltered but strong.", draft) == ""
}

test "the same terms still give shifts if they changed clause, or a break cut one short" {
  last = "Household spending has been strong, while business investment has been slight."
  expect reported(last, "Business investment has been strong. Household spending has been slight.")
    == "slight → strong 2, strong → slight -2"
  expect reported(
    "Growth was slow and steady gains were made.",
    "Growth was slow. Steady gains were made.",
    "pace: slow < slow and steady",
  ) == "slow and steady → slow -1"
}

test "a clause that merely passed to another pair gives no shift, whatever changes around it" {
  demand = "China's demand held up through the spring"
  expect reported(
    "Pay was strong, and {demand}. Hiring looks slight. Risks are low.",
    "We met. Pay was strong. {demand}, and hiring looks slight. Risks are high.",
  ) == "low → high 1"
}

test "merely splitting and joining sentences never gives a shift" (both: Regrouped) {
  expect reported(both.last(), both.merely_regrouped()) == ""
  expect reported(both.last(), both.merely_regrouped().replace("\n", "\n\n")) == ""
}

test "nor does it beside a sentence that moved or came, a new word or other joints" {
  (last, draft) = each(
    (
      "The vote was unanimous. Output fell. Unemployment is high, and inflation is low.",
      "Output fell, and unemployment is high. Inflation is low. The vote was unanimous.",
    ),
    (
      "Output fell. Growth was strong. Exports were weak, and wage growth was moderate.",
      "The vote was unanimous. Output fell, and growth was strong, and exports were weak. Wage growth was moderate.",
    ),
    (
      "Growth was strong. Job gains were modest, while wage growth was moderate.",
      "Growth was strong, but job gains were modest overall. Wage growth was moderate.",
    ),
    (
      "Growth slight, growth slight but growth strong, and growth slight.",
      "Growth slight but growth slight, and growth strong; growth slight.",
    ),
  )
  expect reported(last, draft, built_in) == "" and reported(draft, last, built_in) == ""
}

test "nor does it where new joints make other sentences likest" {
  expect reported(
    "Growth was strong, and pay was slight. We met. Growth was slight, but pay was strong.",
    "Growth was strong, but pay was slight. We met. Growth was slight, and pay was strong.",
  ) == ""
}

test "nor beside a new sentence that has some of the row's words" {
  last = "Output fell. Unemployment is high, and inflation is low."
  draft = "Output fell, and unemployment is high. Inflation is low."
  other = each("Our stock of gold is high.", "Inflation targets were set in 1992.")
  expect reported(last, with_sentence(draft, other, each(0, 1, 2))) == ""
}

test "nor in repeated sentences beside those that were regrouped" {
  rest = "Hiring seems slight. Hiring seems moderate."
  expect reported(
    "Growth high. The vote was unanimous. Output fell. Hiring seems slight but overall inflation is low, while growth very strong. Hiring seems moderate. {rest}",
    "Growth high, while output fell. Hiring seems slight. Inflation is low. Growth very strong, hiring seems moderate. {rest}",
  ) == ""
}

const unrelated: List<Text> = [
  "The vote was unanimous.",
  "Our own reserves are low today.",
  "Members will meet again on the third of next month, in the old hall by the river, to hear what it has been like for those of us who work there.",
]

type Unrelated = Int where 0 <= it < unrelated.size

fn with_sentence(text: Str, sentence: Str, place: u8?) -> Text {
  var all = sentences.split(text).map(one => one.text_in(text))
  if place is some(at) { all.insert(at % (all.size + 1), sentence) }
  all.join(" ")
}

fn with_word(text: Str, place: u8?) -> Text {
  choice = place else return text
  ends = words.split(text).filter(word => word.text_in(text) is not "very" | "." | "," | ";")
  at = ends[choice % ends.size].end
  "{text[..at]} overall{text[at..]}"
}

test "regrouping gives no shift, though another sentence comes, goes or moves, or a word comes or goes" (
  both: Regrouped,
  other: Unrelated,
  places: [u8?; 3],
) {
  last = with_sentence(both.last(), unrelated[other], places[0])
  draft = with_sentence(with_word(both.with_old_grades(), places[2]), unrelated[other], places[1])
  expect reported(last, draft) == "" and reported(draft, last) == ""
}

test "a real regrading still shows" {
  expect reported(
    "Job gains were modest, while wage growth was moderate.",
    "The vote was unanimous. Job gains were modest. Wage growth was strong.",
    built_in,
  ) == "moderate → strong 2"
  expect reported(
    "In the Boston district, growth was modest. In the Dallas district, growth was strong.",
    "In the Boston district, growth was strong. In the Dallas district, growth was moderate.",
    built_in,
  ) == "modest → strong 3, strong → moderate -2"
}

test "so it does in a regrouped row, without any other" {
  expect reported(
    "Output fell. Growth was strong. Exports were weak, and wage growth was moderate.",
    "Output fell, and growth was strong, and exports were weak. Wage growth was solid.",
    built_in,
  ) == "moderate → solid 1"
}

test "a term hasn't stayed if it lines up with one about something else" {
  (last, draft) = each(
    (
      "Growth in the whole district was strong, and hiring was modest. Prices rose.",
      "Growth in the whole district was modest, and prices rose.",
    ),
    (
      "Job gains were modest, and output fell. Wage gains were strong.",
      "Wage gains were modest. Output fell.",
    ),
    (
      "Boston ¶ Growth was strong. Prices rose again in May. ¶ Dallas ¶ Growth was modest, and prices rose again in May.",
      "Dallas ¶ Growth was modest, and prices rose. ¶ Boston ¶ Growth was modest. Prices rose again in May.",
    ),
  )
  expect reported(laid_out(last), laid_out(draft), built_in) == "strong → modest -3"
}

test "in a regrouped row, a shift is only ever the one that was written" (
  seams: [[Seam; 2]; 5],
  grades: [Pace; 6],
  regraded: u8,
) {
  at = Int(regraded) % 5
  both = Regrouped {
    remarks: List.filled_by(5, index => Remark {
      subject: index + 1,
      grades: [grades[index], grades[if index == at { 5 } else { index }]],
      seams: seams[index],
    }),
  }

  written = "{grades[at].text} → {grades[5].text} {Int(grades[5]) - Int(grades[at])}"
  for shift in reported(both.last(), both.draft()).split_text(", ") {
    expect shift == "" or shift == written
  }
}

fn inflation(last: Str, draft: Str) -> Text {
  reported("Inflation remains {last}.", "Inflation remains {draft}.", built_in)
}

test "an exchange of qualifiers is graded on their scale alone" {
  expect inflation("somewhat elevated", "slightly elevated") == "somewhat → slightly -1"
  expect inflation("slightly elevated", "somewhat elevated") == "slightly → somewhat 1"
  expect inflation("somewhat elevated", "modestly elevated") == ""
  expect inflation("somewhat elevated", "significantly elevated") == "somewhat → significantly 3"
}

test "adding or dropping a qualifier is a shift, and so is changing what it qualifies" {
  expect inflation("somewhat elevated", "elevated") == "somewhat elevated → elevated 1"
  expect inflation("elevated", "somewhat elevated") == "elevated → somewhat elevated -1"
  expect inflation("somewhat elevated", "high") == "somewhat elevated → high 1"
  expect inflation("somewhat elevated", "slightly high")
    == "somewhat → slightly -1, somewhat elevated → high 1"
  expect inflation("somewhat elevated", "elevated, if slightly lower")
    == "somewhat → slightly -1, somewhat elevated → elevated 1"
}

test "an exchange of qualifiers leaves the sentence's other shifts" {
  expect reported(
    "Growth was very strong, and hiring was slight.",
    "Growth was fairly strong, and hiring was strong.",
    "pace: slight < strong < very strong\ndegree: fairly < very",
  ) == "slight → strong 1, very → fairly -1"
}

test "a qualifier stays with its own term when the sentence is recast" {
  last = "Somewhat elevated prices and elevated wages worry all of the members in the north."
  start = "All of the members in the north worry about"
  exchanged = "{start} slightly elevated prices and elevated wages."
  expect reported(last, exchanged, built_in) == "somewhat → slightly -1"
  expect reported(exchanged, last, built_in) == "slightly → somewhat 1"
  expect reported(
    "Elevated wages rose and somewhat elevated prices worry all of the members in the north.",
    "{start} elevated wages and slightly elevated prices.",
    built_in,
  ) == "somewhat → slightly -1"
}

test "so does a dropped one, unless matched clauses part it from its term" {
  last =
    "Somewhat elevated prices or slightly elevated wages worry all of the members in the north."
  draft = "All of the members in the north worry about elevated prices or slightly elevated wages."
  expect reported(last, draft, built_in) == "somewhat elevated → elevated 1"

  // The two clauses with the members match, which leaves what reads as an exchange.
  expect reported(last.replace(" or ", " and "), draft.replace(" or ", " and "), built_in) == ""
}

test "each clause keeps its own qualifier when they're swapped" {
  last = "Inflation remains somewhat elevated, while wages look slightly elevated."
  swapped = "Wages look slightly elevated, while inflation remains"
  expect reported(last, "{swapped} elevated.", built_in) == "somewhat elevated → elevated 1"
  expect reported(last, "{swapped} slightly elevated.", built_in) == "somewhat → slightly -1"
}

table Qualifier | text: Str  | scales: Str {
  a_little      | "a little" | "degree"
  slightly      | "slightly" | "degree"
  somewhat      | "Somewhat" | "degree"
  largely       | "largely"  | "degree share"
  wholly        | "wholly"   | "share"
  oddly         | "oddly"    | ""
}

const qualifier_scales = "degree: a little = slightly < somewhat < largely\nshare: largely < wholly"

fn qualified(qualifiers: [Qualifier?]) -> Text {
  qualifiers.filter_map(qualifier => qualifier.map(one => "{one.text} ")).join("") + "tight"
}

// Adds, drops, exchanges or keeps a qualifier, which may follow one that stays.
data Rewording { kept: Qualifier?, from: Qualifier?, to: Qualifier? }
type Rewordings = List<Rewording> where it.size <= 3

fn Rewording.is_exchange(self) -> Bool {
  (some(from), some(to)) = (@from, @to) else return false
  from.scales.words().any(name => to.scales.contains(name))
}

test "on any scales, an exchanged qualifier is never taken for one added or dropped" (
  rewordings: Rewordings,
  listed: List<Qualifier>,
) {
  terms = ["tight"] + Set.of(listed).keys().map(qualifier => qualified([qualifier]))
  ours = scales.parse("level: loose < {terms.join(" < ")}\n{qualifier_scales}")
  var last = "We see", draft = "We see", expected = List<Text>()
  for index, one in rewordings {
    subject = " a{index} b{index} c{index} d{index} e{index} f{index} as "
    (before, after) = (qualified([one.kept, one.from]), qualified([one.kept, one.to]))
    (last, draft) = (last + subject + before, draft + subject + after)

    from = terms.last_where(term => before.ends_with(term)) else panic("it ends with a term")
    to = terms.last_where(term => after.ends_with(term)) else panic("it ends with a term")
    if from != to and not (one.is_exchange() and (from == "tight" or to == "tight")) {
      expected.push("{from} → {to}")
    }
  }

  on_level = shifts(comparison.compare(last, draft), ours).filter(shift => shift.scale == 0)
  expect on_level.map(shift => shift.wording(ours)) == expected
}

// The claims cover the calls that return, so this looks for one that doesn't.
test "any texts can be graded, even by terms that hold joints, labels and marks" (
  parts: [Jumble; 3],
) {
  [first, second, third] = parts.map(part => part.text()) else panic("there are three")
  ours = "odd: b < pay and b < rose, a < a) < 1 < and\nodder: . 1 < b, < , pay < rose"
  _ = reported("{first}, {second} and {third}", "{second} and {first}, {third}", ours)
}
