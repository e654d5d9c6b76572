// Finds where a paired sentence has moved along a scale of wording.
import diff
import ./clauses { Match }
import ./comparison { Passage }
import ./extent { Extent }
import ./pairs { Pair, pair_of }
import ./rows
import ./scales { Scale }
import ./shift { Shift }
import ./terms { Use }
import ./tone_rule { are_apart, is_more_than_regrouped, is_only_use, is_shift, must_shift }
import ./verbatim

// Returns the shifts, in the order of their sentences in the draft.
pub fn shifts(passages: [Passage], scales: [Scale]) -> List<Shift> uses nothing {
  // A shift is only between paired sentences, which use different grades of one scale, and never
  // between clauses that are each matched with another.
  claim every shift in result {
    shift.passage < passages.size
      and shift.scale < scales.size
      and passages[shift.passage] is :kept(_) | :moved_here(..)
      and is_shift(
        scales[shift.scale],
        shift.from,
        shift.to,
        shift.word,
        pair_of(passages[shift.passage], scales, rows.find(passages, scales)[shift.passage]),
      )
  }

  // Where a pair uses a scale once on each side, a change of grade is reported, unless it may be an
  // exchange of qualifiers, is between such clauses or has a term that stayed in a regrouped
  // row. There's just one shift, and it goes from the old term to the new one.
  claim every index, passage in passages {
    if passage is :kept(_) | :moved_here(..)
        and pair_of(passage, scales, rows.find(passages, scales)[index]) returns pair {
      tone_rule.is_pair_right(result.filter(shift => shift.passage == index), scales, pair)
    }
  }

  // A pair that keeps its words, apart from joints, and a scale's terms gives no shift on that
  // scale.
  claim every shift in result {
    if pair_of(
      passages[shift.passage],
      scales,
      rows.find(passages, scales)[shift.passage],
    ) returns pair {
      is_more_than_regrouped(scales[shift.scale], pair)
    }
  }

  stayed = rows.find(passages, scales)
  var found = List<Shift>()
  for index, passage in passages {
    invariant every shift in found { shift.passage < index }
    invariant every done in 0..index {
      if passages[done] is :kept(_) | :moved_here(..)
          and pair_of(passages[done], scales, stayed[done]) returns pair {
        tone_rule.is_pair_right(found.filter(shift => shift.passage == done), scales, pair)
      }
    }

    if passage is not :kept(_) | :moved_here(..) { continue }
    prove found.filter(shift => shift.passage == index) == []
    if not passage.spans().any(span => span.is_changed()) { continue }

    more = shifts_in(index, scales, pair_of(passage, scales, stayed[index]))
    prove more.filter(shift => shift.passage == index) == more
    prove every done in 0..index { more.filter(shift => shift.passage == done) == [] }
    found += more
  }

  found
}

fn shifts_in(passage: Size, scales: [Scale], pair: Pair) -> List<Shift> {
  claim every shift in result {
    shift.passage == passage
      and shift.scale < scales.size
      and is_shift(scales[shift.scale], shift.from, shift.to, shift.word, pair)
  }

  claim tone_rule.is_pair_right(result, scales, pair)
  claim every shift in result { is_more_than_regrouped(scales[shift.scale], pair) }

  var found = List<Shift>()
  for position, scale in scales {
    invariant every shift in found { shift.scale < position }
    invariant every done in 0..position {
      tone_rule.is_scale_right(
        found.filter(shift => shift.scale == done),
        scales[done],
        scales,
        pair,
      )
    }

    more = shifts_on(scale, scales, pair).map(((from, to)) => {
      Shift { passage, scale: position, from: from.term, to: to.term, word: to.words.start }
    })

    found += more
  }

  found
}

// Returns each term that gave way to one of another grade, with that term.
fn shifts_on(scale: Scale, scales: [Scale], pair: Pair) -> List<(Use, Use)> {
  claim every step in result {
    is_shift(scale, step.0.term, step.1.term, step.1.words.start, pair)
  }

  claim every from: Use {
    every to: Use {
      if is_only_use(pair.last, scale, from) and is_only_use(pair.draft, scale, to) {
        result == [(from, to)]
          or (result.is_empty() and not must_shift(scale, scales, from, to, pair))
      }
    }
  }

  claim result.is_empty() or is_more_than_regrouped(scale, pair)

  before = terms.uses_of(scale, pair.last)
  if before.is_empty() { return [] }

  after = terms.uses_of(scale, pair.draft)
  if terms_of(before) == terms_of(after) and keeps_order(pair) { return [] }

  found = counterparts(before, after, scales, pair).filter(((from, to)) => {
    scale.terms[from.term].grade != scale.terms[to.term].grade
      and not has_stayed(pair, scale, from, to)
      and not pair.is_exchange(from, to, scales)
  })

  // Matching clauses can part a term from the use that has its new qualifier, as if that had been
  // dropped. So where an exchange is possible, the sentences as wholes have to give the shift too.
  doubtful = found.filter(((from, to)) => may_hide_exchange(from, to, before, after, scales, pair))
  if doubtful.is_empty() { return found }

  as_wholes = counterparts(before, after, scales, Pair { ..pair, matches: [] })
  found.filter(step => as_wholes.has(step) or not doubtful.has(step))
}

fn terms_of(found: [Use]) -> List<Size> { found.map(use => use.term) }

// Other joints move the ends of clauses too, so this needn't be a split or a join.
fn keeps_order(pair: Pair) -> Bool {
  verbatim.keeps_order(pair.last, pair.draft) or verbatim.keeps_order(pair.draft, pair.last)
}

// Whether one of the two stayed as it was. Even then the step is a real one, if the other's clause
// was regraded in just that way.
pub fn has_stayed(pair: Pair, scale: Scale, from: Use, to: Use) -> Bool {
  (from.has_any(pair.stayed.last) or to.has_any(pair.stayed.draft))
    and not pair.stayed.regradings.has((scale.terms[from.term].text, scale.terms[to.term].text))
}

// Whether another use of either term would make this an exchange of qualifiers.
fn may_hide_exchange(
  from: Use,
  to: Use,
  before: [Use],
  after: [Use],
  scales: [Scale],
  pair: Pair,
) -> Bool {
  rivals = before.filter(use => use.term == from.term).map(use => (use, to))
    + after.filter(use => use.term == to.term).map(use => (from, use))
  rivals.any(((gone, come)) => {
    pair.is_exchange(gone, come, scales) and not pair.are_both_matched(gone, come)
  })
}

// Says which use became which. Matched clauses go first, and then whatever is left over.
fn counterparts(before: [Use], after: [Use], scales: [Scale], pair: Pair) -> List<(Use, Use)> {
  claim every step in result {
    before.has(step.0)
      and after.has(step.1)
      and not are_apart(pair, step.0.words.start, step.1.words.start)
  }

  claim if before is [from] and after is [to] {
    result == [(from, to)]
      or (result.is_empty()
        and (from.term == to.term or are_apart(pair, from.words.start, to.words.start)))
  }

  var found = List<(Use, Use)>(), lost = copy before, free = copy after
  for index, both in pair.matches {
    invariant every use in lost { before.has(use) }
    invariant every use in free { after.has(use) }
    invariant every step in found {
      before.has(step.0)
        and after.has(step.1)
        and not are_apart(pair, step.0.words.start, step.1.words.start)
    }

    invariant if before is [from] and after is [to] {
      if pair.matches[..index].any(done => from.is_in(done.last) and to.is_in(done.draft)) {
        lost.is_empty()
          and free.is_empty()
          and (found == [(from, to)] or (found.is_empty() and from.term == to.term))
      } else {
        lost == [from] and free == [to] and found.is_empty()
      }
    }

    var gone = lost.filter(use => use.is_in(both.last))
    var come = free.filter(use => use.is_in(both.draft))
    found += pair_off(edit gone, edit come, both, scales, pair, (_, _) => true)
    lost.retain(use => not use.is_in(both.last) or gone.has(use))
    free.retain(use => not use.is_in(both.draft) or come.has(use))
  }

  whole = Match {
    last: Extent { start: 0, end: pair.last.size },
    draft: Extent { start: 0, end: pair.draft.size },
  }

  found += pair_off(
    edit lost,
    edit free,
    whole,
    scales,
    pair,
    (from, to) => not pair.are_both_matched(from, to),
  )

  // They're listed clause by clause, as the draft reads.
  found.sorted_by(((_, to)) => pair.matches.count(both => both.draft.start <= to.words.start))
}

// Takes out the uses that go together, all of which lie in `scope`. They do if they stand in the
// same place. Of the rest, those whose term is on both sides were only reordered, and if that
// leaves one on each side, the wording was recast around it.
fn pair_off(
  edit lost: List<Use>,
  edit free: List<Use>,
  scope: Match,
  scales: [Scale],
  pair: Pair,
  is_allowed: fn(Use, Use) -> Bool,
) -> List<(Use, Use)> {
  claim every use in lost { (old lost).has(use) }
  claim every use in free { (old free).has(use) }
  claim every step in result {
    (old lost).has(step.0) and (old free).has(step.1) and is_allowed(step.0, step.1)
  }

  claim if (old lost).is_empty() or (old free).is_empty() {
    result.is_empty() and lost == old lost and free == old free
  }

  claim if old lost is [from] and old free is [to] and is_allowed(from, to) {
    lost.is_empty()
      and free.is_empty()
      and (result == [(from, to)] or (result.is_empty() and from.term == to.term))
  }

  if lost.is_empty() or free.is_empty() { return [] }

  (last_places, draft_places) = places(
    pair.last[scope.last.start..scope.last.end],
    pair.draft[scope.draft.start..scope.draft.end],
  )
  var found = cancel(edit lost, edit free, (from, to) => {
    place_of(from, last_places, scope.last).overlaps(place_of(to, draft_places, scope.draft))
      and is_allowed(from, to)
  })

  // Where a term is used several times, its qualifiers tell which use is which.
  _ = cancel(edit lost, edit free, (from, to) => {
    from.term == to.term
      and from.phrase(pair.last).qualifiers(scales) == to.phrase(pair.draft).qualifiers(scales)
  })

  _ = cancel(edit lost, edit free, (from, to) => from.term == to.term)
  if lost.size == 1 and free.size == 1 { found += cancel(edit lost, edit free, is_allowed) }
  found
}

// Takes out each of `lost` together with the first of `free` that goes with it, and returns them.
fn cancel(
  edit lost: List<Use>,
  edit free: List<Use>,
  go_together: fn(Use, Use) -> Bool,
) -> List<(Use, Use)> {
  claim every use in lost { (old lost).has(use) }
  claim every use in free { (old free).has(use) }
  claim every step in result {
    (old lost).has(step.0) and (old free).has(step.1) and go_together(step.0, step.1)
  }

  claim if old lost is [from] and old free is [to] {
    if go_together(from, to) {
      result == [(from, to)] and lost.is_empty() and free.is_empty()
    } else {
      result.is_empty() and lost == [from] and free == [to]
    }
  }

  var found = List<(Use, Use)>()
  for from in replace(edit lost, []) {
    if free.find_where(to => go_together(from, to)) is some(at) {
      found.push((from, free.remove(at)))
    } else {
      lost.push(from)
    }
  }

  found
}

// Numbers the words of both versions, so that a kept word has the same number in each, and so do
// all the words of one change.
fn places(last: [Text], draft: [Text]) -> (List<Size>, List<Size>) {
  var last_places = List<Size>(), draft_places = List<Size>(), place: Size = 0
  for change in diff.items(last, draft) {
    match change {
      :removed(_) => last_places.push(place)
      :added(_) => draft_places.push(place)
      :same(..) => {
        last_places.push(place + 1)
        draft_places.push(place + 1)
        place += 2
      }
    }
  }

  (last_places, draft_places)
}

// `numbers` are those of the words in `scope`.
fn place_of(use: Use, numbers: [Size], scope: Extent) -> Extent {
  Extent {
    start: numbers[use.words.start - scope.start],
    end: numbers[use.words.end - scope.start - 1] + 1,
  }
}
