// Generated statements for tests. They draw on few sentences, so that two of them have much in
// common.

pub table Subject | text: Str {
  growth          | "Growth in output was"
  hiring          | "Hiring by firms seems"
  prices          | "Mr. Éluard calls price\npressures"
  risks           | "Risks, on balance, look"
  demand          | "Demand <abroad> & at home stays"
  quoted          | "The Bank's \"core\" gauge is"
}

pub table Grade | text: Str {
  slight        | "slight"
  moderate      | "moderate"
  strong        | "strong"
  very_strong   | "very strong"
  high          | "high"
}

pub table Gap    | text: Str {
  space          | " "
  two_spaces     | "  "
  line           | "\n"
  paragraph      | "\n\n"
  crlf_line      | "\r\n"
  crlf_paragraph | "\r\n\r\n"
}

pub data Sentence { subject: Subject, grade: Grade, gap: Gap }
pub data Statement { sentences: List<Sentence>, is_trimmed: Bool }

pub fn Statement.text(self) -> Text {
  text = @sentences.map(one => "{one.subject.text} {one.grade.text}.{one.gap.text}").join("")
  if @is_trimmed { text.trim() } else { text }
}

const scraps: List<Text> = [
  "A",
  "b",
  "Pay",
  "rose",
  ".",
  ". ",
  " ",
  "\n",
  "\n\n",
  "\r\n",
  "- ",
  "1. ",
  "a) ",
  "1",
  "¹",
  "[1]",
  "\u{301}",
  "Mr",
  "\"",
  "'",
  "”",
  "\r",
  "\u{a0}",
  "&amp;",
  "</del>",
]

pub type Scrap = Int where 0 <= it < scraps.size

// A text that's put together with no regard for words or sentences.
pub data Jumble { pieces: List<Scrap> } where pieces.size <= 40

pub fn Jumble.text(self) -> Text { @pieces.map(piece => scraps[piece]).join("") }
