// Generated statements for tests. They draw on few sentences, so that two of them have much in
// common.

pub table Subject | text: Str {
  growth          | "Growth in output was"
  hiring          | "Hiring by firms seems"
  prices          | "Mr. Éluard calls price\npressures"
  risks           | "Risks, on balance, look"
  demand          | "Demand <abroad> & at home stays"
  quoted          | "The Bank's \"core\" gauge is"
}

pub table Grade | text: Str {
  slight        | "slight"
  moderate      | "moderate"
  strong        | "strong"
  very_strong   | "very strong"
  high          | "high"
}

// The grades of one word that are on one scale.
pub type Pace = Grade where it is :slight | :moderate | :strong

pub table Gap    | text: Str {
  space          | " "
  two_spaces     | "  "
  line           | "\n"
  paragraph      | "\n\n"
  crlf_line      | "\r\n"
  crlf_paragraph | "\r\n\r\n"
}

pub data Sentence { subject: Subject, grade: Grade, gap: Gap }
pub data Statement { sentences: List<Sentence>, is_trimmed: Bool }

pub fn Statement.text(self) -> Text {
  text = @sentences.map(one => "{one.subject.text} {one.grade.text}.{one.gap.text}").join("")
  if @is_trimmed { text.trim() } else { text }
}

const scraps: List<Text> = [
  "A",
  "b",
  "Pay",
  "rose",
  ".",
  ". ",
  " ",
  "\n",
  "\n\n",
  "\r\n",
  "- ",
  "1. ",
  "a) ",
  "1",
  "¹",
  "[1]",
  "\u{301}",
  "Mr",
  "\"",
  "'",
  "”",
  "\r",
  "\u{a0}",
  "&amp;",
  "</del>",
]

pub type Scrap = Int where 0 <= it < scraps.size

// A text that's put together with no regard for words or sentences.
pub data Jumble { pieces: List<Scrap> } where pieces.size <= 40

pub fn Jumble.text(self) -> Text { @pieces.map(piece => scraps[piece]).join("") }

// What comes between two clauses. A stop gives the next one a capital.
pub table Seam  | text: Str {
  comma         | ", "
  semicolon     | "; "
  comma_and     | ", and "
  but           | " but "
  stop          | ". "
  stop_and_line | ".\n"
}

const clause_subjects: List<Text> = [
  "growth",
  "hiring by firms seems",
  "household spending has been",
  "business spending has been",
  "risks, on balance, look",
  "pay and prices",
  "China's demand stays",
]

pub type ClauseSubject = Int where 0 <= it < clause_subjects.size

// A clause in both statements, and what comes before it in each.
pub data Remark { subject: ClauseSubject, grades: [Grade; 2], seams: [Seam; 2] }

// Two statements that have the same clauses, in sentences that end at different places.
pub data Regrouped { remarks: List<Remark> } where 1 <= remarks.size <= 8

pub fn Regrouped.last(self) -> Text { @written(grades: 0, seams: 0) }
pub fn Regrouped.draft(self) -> Text { @written(grades: 1, seams: 1) }
pub fn Regrouped.with_old_grades(self) -> Text { @written(grades: 0, seams: 1) }

// The draft with only its splits and joins, which exchanging one joint for another isn't.
pub fn Regrouped.merely_regrouped(take self) -> Text {
  for edit remark in @remarks {
    if not remark.seams.any(seam => seam.text.has('.')) { remark.seams[1] = remark.seams[0] }
  }

  @written(grades: 0, seams: 1)
}

fn Regrouped.written(self, grades: Size, seams: Size) -> Text {
  var text = ""
  for index, remark in @remarks {
    clause = "{clause_subjects[remark.subject]} {remark.grades[grades].text}"
    seam = if index == 0 { "" } else { remark.seams[seams].text }
    initial: Text = if index == 0 or seam.has('.') {
      clause[..1].upper_ascii()
    } else {
      clause[..1]
    }

    text.add("{seam}{initial}{clause[1..]}")
  }

  text + "."
}

// Picks a style for each apostrophe and quotation mark in turn.
pub type Styles = [u8; 7]

pub fn restyled(text: Str, styles: Styles) -> Text {
  var written = "", count = 0
  for char in text.chars {
    if [['\'', '‘', '’'], ['"', '“', '”']].first_where(forms => forms.has(char)) is some(forms) {
      written.push_char(forms[styles[count % styles.size] % 3])
      count += 1
    } else {
      written.push_char(char)
    }
  }

  written
}

pub fn with_straight_marks(text: Str) -> Text { restyled(text, [0; 7]) }

pub const jobs_joined = "Job gains have been strong, and the unemployment rate has remained low."
pub const jobs_split = "Job gains have been modest. The unemployment rate has remained low."

// ¶ stands for a blank line, and ⏎ for one line break.
pub fn laid_out(text: Str) -> Text { text.replace(" ¶ ", "\n\n").replace(" ⏎ ", "\n") }
