// Generated statements for tests. They draw on few sentences, so that two of them have much in
// common.

pub table Subject | text: Str {
  growth          | "Growth in output was"
  hiring          | "Hiring by firms seems"
  prices          | "Mr. Éluard calls price\npressures"
  risks           | "Risks, on balance, look"
  demand          | "Demand <abroad> & at home stays"
}

pub table Grade | text: Str {
  slight        | "slight"
  moderate      | "moderate"
  strong        | "strong"
  very_strong   | "very strong"
  high          | "high"
}

pub table Gap | text: Str {
  space       | " "
  two_spaces  | "  "
  line        | "\n"
  paragraph   | "\n\n"
}

pub data Sentence { subject: Subject, grade: Grade, gap: Gap }
pub data Statement { sentences: List<Sentence>, is_trimmed: Bool }

pub fn Statement.text(self) -> Text {
  text = @sentences.map(one => "{one.subject.text} {one.grade.text}.{one.gap.text}").join("")
  if @is_trimmed { text.trim() } else { text }
}
