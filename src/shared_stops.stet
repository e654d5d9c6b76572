// A stop that both statements have at a split or a join, as after "etc.", is no change. The diff
// can't match it, since a break's stop is kept out of that, so it's taken out of the differences
// here. As in splits.stet, each has the whole as its `last`.
import ./breaks { Wording }
import ./differences { Difference }

// These may end a sentence, and keep their stop where they don't.
const words_with_own_stop: List<Text> = ["etc", "Ltd", "Inc", "Corp", "Co"]

// Leaves out a stop that follows the same word on both sides, as in "etc., and" and "etc. The".
// Returns none if the sides only seemed to differ.
pub fn trimmed(found: Difference, whole: Str, parts: Wording) -> Difference? {
  (one, other) = (found.last.text_in(whole), found.draft.text_in(parts.text))
  if one == other { return none }
  if parts.breaks_in(found.draft).is_empty() { return found }

  var size: Size = 0
  while one.get(size) is some('.' | '?' | '!') and other.get(size) == one[size] { size += 1 }
  Difference { last: found.last.without_first(size), draft: found.draft.without_first(size) }
}

// Where one abbreviation gave way to another, as in "Inc., and" and "Ltd. The", the whole has the
// stop in the rewording, and the parts have it in the break. Returns those two changes without it.
pub fn left_between(
  rewording: Difference,
  split: Difference,
  whole: Str,
  parts: Str,
) -> (Difference, Difference) {
  is_shared = rewording.last.text_in(whole).ends_with(".")
    and split.draft.text_in(parts).starts_with(".")
    and words_with_own_stop.any(word => rewording.draft.text_in(parts).ends_with(word))
  if not is_shared { return (rewording, split) }

  (
    Difference { ..rewording, last: rewording.last.without_last(1) },
    Difference { ..split, draft: split.draft.without_first(1) },
  )
}
