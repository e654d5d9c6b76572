// Decides which use of a scale in a pair's old side became which in its new one.
import diff
import ./clauses { Match }
import ./extent { Extent }
import ./pairs { Pair }
import ./scales { Scale }
import ./terms { Use }
import ./tone_rule { are_apart }

// Matched clauses go first, and then whatever is left over.
pub fn find(before: [Use], after: [Use], scales: [Scale], pair: Pair) -> List<(Use, Use)> {
  claim every step in result {
    before.has(step.0)
      and after.has(step.1)
      and not are_apart(pair, step.0.words.start, step.1.words.start)
  }

  claim if before is [from] and after is [to] {
    result == [(from, to)]
      or (result.is_empty()
        and (from.term == to.term or are_apart(pair, from.words.start, to.words.start)))
  }

  var found = List<(Use, Use)>(), lost = copy before, free = copy after
  for index, both in pair.matches {
    invariant every use in lost { before.has(use) }
    invariant every use in free { after.has(use) }
    invariant every step in found {
      before.has(step.0)
        and after.has(step.1)
        and not are_apart(pair, step.0.words.start, step.1.words.start)
    }

    invariant if before is [from] and after is [to] {
      if pair.matches[..index].any(done => from.is_in(done.last) and to.is_in(done.draft)) {
        lost.is_empty()
          and free.is_empty()
          and (found == [(from, to)] or (found.is_empty() and from.term == to.term))
      } else {
        lost == [from] and free == [to] and found.is_empty()
      }
    }

    var gone = lost.filter(use => use.is_in(both.last))
    var come = free.filter(use => use.is_in(both.draft))
    found += pair_off(edit gone, edit come, both, scales, pair, (_, _) => true)
    lost.retain(use => not use.is_in(both.last) or gone.has(use))
    free.retain(use => not use.is_in(both.draft) or come.has(use))
  }

  whole = Match {
    last: Extent { start: 0, end: pair.last.size },
    draft: Extent { start: 0, end: pair.draft.size },
  }

  found += pair_off(
    edit lost,
    edit free,
    whole,
    scales,
    pair,
    (from, to) => not pair.are_both_matched(from, to),
  )

  // They're listed clause by clause, as the draft reads.
  found.sorted_by(((_, to)) => pair.matches.count(both => both.draft.start <= to.words.start))
}

// Takes out the uses that go together, all of which lie in `scope`. They do if they stand in the
// same place. Of the rest, those whose term is on both sides were only reordered, and if that
// leaves one on each side, the wording was recast around it.
fn pair_off(
  edit lost: List<Use>,
  edit free: List<Use>,
  scope: Match,
  scales: [Scale],
  pair: Pair,
  is_allowed: fn(Use, Use) -> Bool,
) -> List<(Use, Use)> {
  claim every use in lost { (old lost).has(use) }
  claim every use in free { (old free).has(use) }
  claim every step in result {
    (old lost).has(step.0) and (old free).has(step.1) and is_allowed(step.0, step.1)
  }

  claim if (old lost).is_empty() or (old free).is_empty() {
    result.is_empty() and lost == old lost and free == old free
  }

  claim if old lost is [from] and old free is [to] and is_allowed(from, to) {
    lost.is_empty()
      and free.is_empty()
      and (result == [(from, to)] or (result.is_empty() and from.term == to.term))
  }

  if lost.is_empty() or free.is_empty() { return [] }

  (last_places, draft_places) = places(
    pair.last[scope.last.start..scope.last.end],
    pair.draft[scope.draft.start..scope.draft.end],
  )
  var found = cancel(edit lost, edit free, (from, to) => {
    place_of(from, last_places, scope.last).overlaps(place_of(to, draft_places, scope.draft))
      and is_allowed(from, to)
  })

  // Where a term is used several times, its qualifiers tell which use is which.
  _ = cancel(edit lost, edit free, (from, to) => {
    from.term == to.term
      and from.phrase(pair.last).qualifiers(scales) == to.phrase(pair.draft).qualifiers(scales)
  })

  _ = cancel(edit lost, edit free, (from, to) => from.term == to.term)
  if lost.size == 1 and free.size == 1 { found += cancel(edit lost, edit free, is_allowed) }
  found
}

// Takes out each of `lost` together with the first of `free` that goes with it, and returns them.
fn cancel(
  edit lost: List<Use>,
  edit free: List<Use>,
  go_together: fn(Use, Use) -> Bool,
) -> List<(Use, Use)> {
  claim every use in lost { (old lost).has(use) }
  claim every use in free { (old free).has(use) }
  claim every step in result {
    (old lost).has(step.0) and (old free).has(step.1) and go_together(step.0, step.1)
  }

  claim if old lost is [from] and old free is [to] {
    if go_together(from, to) {
      result == [(from, to)] and lost.is_empty() and free.is_empty()
    } else {
      result.is_empty() and lost == [from] and free == [to]
    }
  }

  var found = List<(Use, Use)>()
  for from in replace(edit lost, []) {
    if free.find_where(to => go_together(from, to)) is some(at) {
      found.push((from, free.remove(at)))
    } else {
      lost.push(from)
    }
  }

  found
}

// Numbers the words of both versions, so that a kept word has the same number in each, and so do
// all the words of one change.
fn places(last: [Text], draft: [Text]) -> (List<Size>, List<Size>) {
  var last_places = List<Size>(), draft_places = List<Size>(), place: Size = 0
  for change in diff.items(last, draft) {
    match change {
      :removed(_) => last_places.push(place)
      :added(_) => draft_places.push(place)
      :same(..) => {
        last_places.push(place + 1)
        draft_places.push(place + 1)
        place += 2
      }
    }
  }

  (last_places, draft_places)
}

// `numbers` are those of the words in `scope`.
fn place_of(use: Use, numbers: [Size], scope: Extent) -> Extent {
  Extent {
    start: numbers[use.words.start - scope.start],
    end: numbers[use.words.end - scope.start - 1] + 1,
  }
}
