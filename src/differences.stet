// Finds where the two sides of a pair differ, by a diff of their words.
import diff
import ./breaks { Wording }
import ./extent { Extent }
import ./gaps
import ./grouping { Way }
import ./splits
import ./words

// Says that a change has a break between two parts, and whether that's a change of its own.
pub data Regrouping { way: Way, is_alone: Bool }

// A stretch of each side.
pub data Difference { last: Extent, draft: Extent, regrouping: Regrouping? = none }

// White space is kept out of the diff, so that neighboring changed words make one difference.
pub fn find(last: Str, draft: Str) -> List<Difference> {
  var found = List<Difference>(), last_at: Size = 0, draft_at: Size = 0
  (before, after) = (Wording(last), Wording(draft))
  ends =
    (Extent { start: last.size, end: last.size }, Extent { start: draft.size, end: draft.size })
  for (in_last, in_draft) in common_words(before, after) + [ends] {
    between = Difference {
      last: Extent { start: last_at, end: in_last.start },
      draft: Extent { start: draft_at, end: in_draft.start },
    }

    if between.narrowed(last, draft) is some(difference) { add(edit found, difference, last) }
    (last_at, draft_at) = (in_last.end, in_draft.end)
  }

  found.flat_map(difference => splits.separate(difference, before, after))
}

// Joins two differences if there's only punctuation between them, since that matches by chance.
fn add(edit found: List<Difference>, next: Difference, last: Str) {
  if found.last() is some(open) and not words.has_word(last[open.last.end..next.last.start]) {
    found[found.size - 1] = Difference {
      last: Extent { start: open.last.start, end: next.last.end },
      draft: Extent { start: open.draft.start, end: next.draft.end },
    }
  } else {
    found.push(next)
  }
}

fn common_words(last: Wording, draft: Wording) -> List<(Extent, Extent)> {
  // A word that opens a part lines up in either case. Otherwise the joint of ", and pay and prices"
  // could be taken for the "and" of ". Pay and prices".
  openers = Set.of(last.openers() + draft.openers())
  changes = if openers.is_empty() {
    diff.items(last.pieces(), draft.pieces())
  } else {
    diff.items(last.folding(openers), draft.folding(openers))
  }

  changes
    .filter_map(change => {
      if change is :same(before, after) { (last.words[before], draft.words[after]) } else { none }
    })
    .filter(((before, after)) => before.text_in(last.text) == after.text_in(draft.text))
}

pub fn Difference.flipped(self) -> Difference { Difference { ..self, last: @draft, draft: @last } }

// Returns what this has in front of a piece of it.
pub fn Difference.before(self, piece: Difference) -> Difference {
  Difference {
    last: Extent { ..@last, end: piece.last.start },
    draft: Extent { ..@draft, end: piece.draft.start },
  }
}

pub fn Difference.after(self, piece: Difference) -> Difference {
  Difference {
    last: Extent { ..@last, start: piece.last.end },
    draft: Extent { ..@draft, start: piece.draft.end },
  }
}

pub fn Difference.with_gaps(self, last: Str, draft: Str) -> Difference {
  Difference { last: gaps.around(@last, last), draft: gaps.around(@draft, draft) }
}

// Leaves out the white space that both sides begin or end with. Returns none if they're equal.
pub fn Difference.narrowed(self, last: Str, draft: Str) -> Difference? {
  (before, after) = (@last.text_in(last), @draft.text_in(draft))
  if before == after { return none }

  leading = common_spacing(before.char_list(), after.char_list())
  trailing = common_spacing(
    before[leading..].char_list().reversed(),
    after[leading..].char_list().reversed(),
  )
  Difference {
    last: Extent { start: @last.start + leading, end: @last.end - trailing },
    draft: Extent { start: @draft.start + leading, end: @draft.end - trailing },
  }
}

// Returns the size in bytes of the white space that both lists begin with.
fn common_spacing(first: [Char], second: [Char]) -> Size {
  var size: Size = 0
  for index, char in first {
    if not char.is_space() or second.get(index) != char { break }
    size += char.utf8_size()
  }

  size
}
