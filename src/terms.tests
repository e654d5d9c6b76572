import unicode
import ./reports { built_in, counted, reported }

test "a # after a term is part of that term" {
  (last, draft) = ("Demand was low.", "Demand was high.")
  expect counted(last, draft) == "1 reworded"
  expect reported(last, draft, "level: low < high # ours") == ""
}

test "a phrase counts as one term, even across lines" {
  expect reported("Growth was strong.", "Growth was very\nstrong.") == "▲1 strong → very strong"
}

test "a term matches as a word processor writes it" {
  (listed, written) = each(
    ("won't", "won’t"),
    ("\"patient\"", "“patient”"),
    ("‘neutral’", "'neutral'"),
    ("broad-based", "broad\u{2011}based"),
    ("modéré", "mode\u{301}re\u{301}"),
  )
  expect reported("They said {written}.", "They said more.", "ours: {listed} < more")
    == "▲1 {listed} → more"
}

// Each of these lists the ways to write one piece of a term.
const spellings: List<Text> = [
  "a|A",
  "é|É|e\u{301}|E\u{301}",
  "ệ|e\u{323}\u{302}|ê\u{323}",
  "한|\u{1112}\u{1161}\u{11ab}",
  "n't|n’t|n‘t",
  "d-b|d\u{2010}b|d\u{2011}b",
  "y s|y\u{a0}s|y\ts",
]

type Piece = Int where 0 <= it < spellings.size
type Pieces = List<(Piece, u8, u8)> where 1 <= it.size <= 4

fn form_of(piece: Piece, choice: u8) -> Text {
  ways = spellings[piece].split('|').list()
  ways[choice % ways.size]
}

test "a term is found however the scale and the statement each write it" (pieces: Pieces) {
  listed = pieces.map(((piece, choice, _)) => form_of(piece, choice)).join("")
  written = pieces.map(((piece, _, choice)) => form_of(piece, choice)).join("")
  expect reported("They said {written}.", "They said more.", "ours: {listed} < more")
    == "▲1 {listed} → more"
}

test "the month isn't a use of “may”" {
  expect reported("The Committee met in May.", "The Committee will meet in June.", built_in) == ""
  (last, draft) = each(
    ("The Committee may act in May.", "The Committee will act in June."),
    ("RATES MAY RISE.", "RATES WILL RISE."),
  )
  expect reported(last, draft, built_in) == "▲3 may → will"
}

// Writes a letter as a capital if its bit is set.
fn cased(word: Str, capitals: Int) -> Text {
  var written = ""
  for at, char in word.char_list() {
    written.push_char(if ((capitals >> at) & 1) == 1 { unicode.upper_char(char) } else { char })
  }

  written
}

test "a scale and a statement may differ in case, except that “May” only matches itself" {
  word = each("may", "mays", "low")
  (listed, written) = (cased(word, each(0..8)), cased(word, each(0..8)))
  expect reported("They said {written}.", "They said more.", "ours: {listed} < more")
    == if (listed == "May") == (written == "May") { "▲1 {listed} → more" } else { "" }
}

test "a footnote's mark doesn't hide the term before it" {
  expect reported("Growth was slight.1", "Growth was strong.1") == "▲2 slight → strong"
  expect reported("Use tier.1 now.", "Use tier.2 now.", "ours: tier.1 < tier.2")
    == "▲1 tier.1 → tier.2"
}

test "negation is only read where a scale lists the phrase" {
  (last, draft) = ("Growth was strong.", "Growth was not strong.")
  expect reported(last, draft) == ""
  expect reported(last, draft, "pace: weak < not strong < strong") == "▼1 strong → not strong"
}
