// When a shift in tone may be reported, and when one has to be. Only claims use this.
import ./chains { Stayed }
import ./pairs { Pair }
import ./regrouped
import ./scales { Scale }
import ./shift { Shift }
import ./terms { Use }

// The new term starts at the draft's `word`.
pub spec fn is_shift(scale: Scale, from: Int, to: Int, word: Int, pair: Pair) -> Bool {
  has_term(pair.draft, scale, to, word) and any at in 0..pair.last.size {
    has_term(pair.last, scale, from, at)
      and scale.terms[from].grade != scale.terms[to].grade
      and not are_apart(pair, at, word)
  }
}

pub spec fn has_term(keys: [Text], scale: Scale, term: Int, at: Int) -> Bool {
  0 <= term < scale.terms.size
    and 0 <= at < keys.size
    and scale.terms[term].keys.is_prefix_of(keys[at..])
}

// An old word and a new one are both in matched clauses, which aren't matched with each other.
pub spec fn are_apart(pair: Pair, from: Int, to: Int) -> Bool {
  (any both in pair.matches { both.last.start <= from < both.last.end })
    and (any both in pair.matches { both.draft.start <= to < both.draft.end })
    and not any both in pair.matches {
      both.last.start <= from < both.last.end and both.draft.start <= to < both.draft.end
    }
}

// The two sides differ in a word other than a joint, or in this scale's terms.
pub spec fn is_more_than_regrouped(scale: Scale, pair: Pair) -> Bool {
  if regrouped.without_joints(pair.last) returns old_words
      and regrouped.without_joints(pair.draft) returns new_words
      and terms.uses_of(scale, pair.last) returns before
      and terms.uses_of(scale, pair.draft) returns after {
    old_words != new_words or before.map(use => use.term) != after.map(use => use.term)
  }
}

// Whether these are the right shifts for a pair of sentences, on each scale that both use once.
pub spec fn is_pair_right(found: [Shift], scales: [Scale], pair: Pair) -> Bool {
  every position, scale in scales {
    is_scale_right(found.filter(shift => shift.scale == position), scale, scales, pair)
  }
}

pub spec fn is_scale_right(found: [Shift], scale: Scale, scales: [Scale], pair: Pair) -> Bool {
  every from: Use {
    every to: Use {
      if is_only_use(pair.last, scale, from) and is_only_use(pair.draft, scale, to) {
        (found is [shift]
            and shift.from == from.term
            and shift.to == to.term
            and shift.word == to.words.start)
          or (found.is_empty() and not must_shift(scale, scales, from, to, pair))
      }
    }
  }
}

// The sentence uses the scale just here. Any other term that it has is a part of this one, as
// "strong" is of "very strong".
pub spec fn is_only_use(keys: [Text], scale: Scale, use: Use) -> Bool {
  use.term < scale.terms.size
    and use.words.end <= keys.size
    and keys[use.words.start..use.words.end] == scale.terms[use.term].keys
    and every at in 0..keys.size {
      every index, other in scale.terms {
        if other.keys.is_prefix_of(keys[at..]) {
          use.words.start <= at
            and at + other.keys.size <= use.words.end
            and (index == use.term or other.keys.size < use.words.end - use.words.start)
        }
      }
    }
}

// The term has given way to one of another grade, and not in a clause that's matched with another,
// by regrouping or by an exchange of qualifiers.
pub spec fn must_shift(scale: Scale, scales: [Scale], from: Use, to: Use, pair: Pair) -> Bool {
  (some(before), some(after)) =
    (scale.terms.get(from.term), scale.terms.get(to.term)) else return false
  before.grade != after.grade
    and not are_apart(pair, from.words.start, to.words.start)
    and not is_excused(pair.stayed, from, before.text, to, after.text)
    and not may_be_exchange(
      scales,
      pair.last.first_items(from.words.start),
      before.keys,
      after.keys,
    )
    and not may_be_exchange(scales, pair.draft.first_items(to.words.start), after.keys, before.keys)
}

// One of the two terms stayed, and no chain has the new term in the old one's place.
spec fn is_excused(stayed: Stayed, from: Use, old_term: Text, to: Use, new_term: Text) -> Bool {
  (has_word_among(from, stayed.last) or has_word_among(to, stayed.draft))
    and not stayed.regradings.has((old_term, new_term))
}

pub spec fn has_word_among(use: Use, positions: Set<Size>) -> Bool {
  any at in positions { use.words.start <= at < use.words.end }
}

// `long` is `short` with a qualifier, and the words in front of `short` end with a term of that
// qualifier's scale.
pub spec fn may_be_exchange(scales: [Scale], front: [Text], short: [Text], long: [Text]) -> Bool {
  any scale in scales {
    (any term in scale.terms { long == term.keys + short })
      and (any term in scale.terms { front.last_items(term.keys.size) == term.keys })
  }
}
