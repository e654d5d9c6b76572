// Finds where a paired sentence has moved along a scale of wording.
import ./chains
import ./comparison { Passage }
import ./counterparts
import ./pairs { Pair, pair_of }
import ./regrouped
import ./scales { Scale }
import ./shift { Shift }
import ./terms { Use }
import ./tone_rule { is_more_than_regrouped, is_only_use, is_shift, must_shift }

// Returns the shifts, in the order of their sentences in the draft.
pub fn shifts(passages: [Passage], scales: [Scale]) -> List<Shift> uses nothing {
  // A shift is only between paired sentences, which use different grades of one scale, and never
  // between clauses that are each matched with another.
  claim every shift in result {
    shift.passage < passages.size
      and shift.scale < scales.size
      and passages[shift.passage] is :kept(_) | :moved_here(..)
      and is_shift(
        scales[shift.scale],
        shift.from,
        shift.to,
        shift.word,
        pair_of(
          passages[shift.passage],
          scales,
          chains.stayed_terms(passages, scales)[shift.passage],
        ),
      )
  }

  // Where a pair uses a scale once on each side, a change of grade is reported, unless it may be an
  // exchange of qualifiers, is between such clauses or has a term that stayed in a regrouped
  // chain. There's just one shift, and it goes from the old term to the new one.
  claim every index, passage in passages {
    if passage is :kept(_) | :moved_here(..)
        and pair_of(passage, scales, chains.stayed_terms(passages, scales)[index]) returns pair {
      tone_rule.is_pair_right(result.filter(shift => shift.passage == index), scales, pair)
    }
  }

  // A pair that keeps its words, apart from joints, and a scale's terms gives no shift on that
  // scale.
  claim every shift in result {
    if pair_of(
      passages[shift.passage],
      scales,
      chains.stayed_terms(passages, scales)[shift.passage],
    ) returns pair {
      is_more_than_regrouped(scales[shift.scale], pair)
    }
  }

  stayed = chains.stayed_terms(passages, scales)
  var found = List<Shift>()
  for index, passage in passages {
    invariant every shift in found { shift.passage < index }
    invariant every done in 0..index {
      if passages[done] is :kept(_) | :moved_here(..)
          and pair_of(passages[done], scales, stayed[done]) returns pair {
        tone_rule.is_pair_right(found.filter(shift => shift.passage == done), scales, pair)
      }
    }

    if passage is not :kept(_) | :moved_here(..) { continue }
    prove found.filter(shift => shift.passage == index) == []
    if not passage.spans().any(span => span.is_changed()) { continue }

    more = shifts_in(index, scales, pair_of(passage, scales, stayed[index]))
    prove more.filter(shift => shift.passage == index) == more
    prove every done in 0..index { more.filter(shift => shift.passage == done) == [] }
    found += more
  }

  found
}

fn shifts_in(passage: Size, scales: [Scale], pair: Pair) -> List<Shift> {
  claim every shift in result {
    shift.passage == passage
      and shift.scale < scales.size
      and is_shift(scales[shift.scale], shift.from, shift.to, shift.word, pair)
  }

  claim tone_rule.is_pair_right(result, scales, pair)
  claim every shift in result { is_more_than_regrouped(scales[shift.scale], pair) }

  var found = List<Shift>()
  for position, scale in scales {
    invariant every shift in found { shift.scale < position }
    invariant every done in 0..position {
      tone_rule.is_scale_right(
        found.filter(shift => shift.scale == done),
        scales[done],
        scales,
        pair,
      )
    }

    more = shifts_on(scale, scales, pair).map(((from, to)) => {
      Shift { passage, scale: position, from: from.term, to: to.term, word: to.words.start }
    })

    found += more
  }

  found
}

// Returns each term that gave way to one of another grade, with that term.
fn shifts_on(scale: Scale, scales: [Scale], pair: Pair) -> List<(Use, Use)> {
  claim every step in result {
    is_shift(scale, step.0.term, step.1.term, step.1.words.start, pair)
  }

  claim every from: Use {
    every to: Use {
      if is_only_use(pair.last, scale, from) and is_only_use(pair.draft, scale, to) {
        result == [(from, to)]
          or (result.is_empty() and not must_shift(scale, scales, from, to, pair))
      }
    }
  }

  claim result.is_empty() or is_more_than_regrouped(scale, pair)

  before = terms.uses_of(scale, pair.last)
  if before.is_empty() { return [] }

  after = terms.uses_of(scale, pair.draft)
  if terms_of(before) == terms_of(after) and regrouped.keeps_order(pair) { return [] }

  found = counterparts.find(before, after, scales, pair).filter(((from, to)) => {
    scale.terms[from.term].grade != scale.terms[to.term].grade
      and not regrouped.has_stayed(pair, scale, from, to)
      and not pair.is_exchange(from, to, scales)
  })

  // Matching clauses can part a term from the use that has its new qualifier, as if that had been
  // dropped. So where an exchange is possible, the sentences as wholes have to give the shift too.
  doubtful = found.filter(((from, to)) => may_hide_exchange(from, to, before, after, scales, pair))
  if doubtful.is_empty() { return found }

  as_wholes = counterparts.find(before, after, scales, Pair { ..pair, matches: [] })
  found.filter(step => as_wholes.has(step) or not doubtful.has(step))
}

fn terms_of(found: [Use]) -> List<Size> { found.map(use => use.term) }

// Whether another use of either term would make this an exchange of qualifiers.
fn may_hide_exchange(
  from: Use,
  to: Use,
  before: [Use],
  after: [Use],
  scales: [Scale],
  pair: Pair,
) -> Bool {
  rivals = before.filter(use => use.term == from.term).map(use => (use, to))
    + after.filter(use => use.term == to.term).map(use => (from, use))
  rivals.any(((gone, come)) => {
    pair.is_exchange(gone, come, scales) and not pair.are_both_matched(gone, come)
  })
}
