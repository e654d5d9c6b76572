// How tests write what the program reports of two statements. A shift is its arrow, its number of
// grades and its two terms, as in "▲2 slight → strong".
import ./changes
import ./comparison
import ./samples { Grade, laid_out }
import ./scales { Scale }
import ./shift { Shift }
import ./tone

// Its first scale has every `Grade` but "high", in their order.
const usual = "pace: slight < moderate = fair < strong < very strong\nlevel: low < high"
pub const built_in: Str = embed "default_scales.txt"

pub fn counted(last: Str, draft: Str) -> Text { changes.summary(comparison.compare(last, draft)) }

pub fn reported(last: Str, draft: Str, source: Str = usual) -> Text {
  ours = scales.parse(source)
  spelled(tone.shifts(comparison.compare(last, draft), ours), ours)
}

// Checks both the count and the shifts, on the built-in scales. ¶ stands for a blank line.
pub fn expect_report(last: Str, draft: Str, count: Str, shifts: Str) {
  expect counted(laid_out(last), laid_out(draft)) == count
  expect reported(laid_out(last), laid_out(draft), built_in) == shifts
}

pub fn spelled(shifts: [Shift], ours: [Scale]) -> Text {
  shifts
    .map(shift => {
      (from, to) = shift.grades(ours)
      "{shift.arrow(ours)}{(to - from).abs()} {shift.wording(ours)}"
    })
    .join(", ")
}

// What a test expects of a term that went up by this many grades.
pub fn step(from: Str, to: Str, rise: Int) -> Text {
  "{if rise > 0 { "▲" } else { "▼" }}{rise.abs()} {from} → {to}"
}

pub fn pace_step(from: Grade, to: Grade) -> Text { step(from.text, to.text, Int(to) - Int(from)) }
