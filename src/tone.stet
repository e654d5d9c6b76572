// Finds where a paired sentence has moved along a scale of wording.
import diff
import ./comparison { Passage }
import ./extent { Extent }
import ./qualifiers { Phrase }
import ./scales { Scale }
import ./spans
import ./tone_rule { has_term, is_only_use, is_shift, must_shift }
import ./words

// Each field is a position. `from` and `to` are among the scale's terms, and `word` is where the
// new term starts among the words of the draft's sentence.
pub data Shift { passage: Size, scale: Size, from: Size, to: Size, word: Size }

// A term in a sentence, with the words that it covers.
pub data Use { term: Size, words: Extent }

// Returns the shifts, in the order of their sentences in the draft.
pub fn shifts(passages: [Passage], scales: [Scale]) -> List<Shift> uses nothing {
  // A shift is only between paired sentences, which use different grades of one scale.
  claim every shift in result {
    shift.passage < passages.size
      and shift.scale < scales.size
      and passages[shift.passage] is :kept(_) | :moved_here(..)
      and is_shift(
        scales[shift.scale],
        shift.from,
        shift.to,
        last_keys(passages[shift.passage]),
        draft_keys(passages[shift.passage]),
      )
  }

  // Where a pair uses a scale once on each side, a change of grade is reported, unless it may be an
  // exchange of qualifiers. There's just one shift, and it goes from the old term to the new one.
  claim every index, passage in passages {
    if passage is :kept(_) | :moved_here(..) {
      tone_rule.is_pair_right(
        result.filter(shift => shift.passage == index),
        scales,
        last_keys(passage),
        draft_keys(passage),
      )
    }
  }

  var found = List<Shift>()
  for index, passage in passages {
    invariant every shift in found { shift.passage < index }
    invariant every done in 0..index {
      if passages[done] is :kept(_) | :moved_here(..) {
        tone_rule.is_pair_right(
          found.filter(shift => shift.passage == done),
          scales,
          last_keys(passages[done]),
          draft_keys(passages[done]),
        )
      }
    }

    if passage is not :kept(_) | :moved_here(..) { continue }
    prove found.filter(shift => shift.passage == index) == []
    if not passage.spans().any(span => span.is_changed()) {
      prove spans.are_unchanged(passage.spans())
      proof tone_rule.same_words_need_no_shift(scales, last_keys(passage))
      continue
    }

    more = shifts_in(index, scales, last_keys(passage), draft_keys(passage))
    prove more.filter(shift => shift.passage == index) == more
    prove every done in 0..index { more.filter(shift => shift.passage == done) == [] }
    found += more
  }

  found
}

fn shifts_in(passage: Size, scales: [Scale], last: [Text], draft: [Text]) -> List<Shift> {
  claim every shift in result {
    shift.passage == passage
      and shift.scale < scales.size
      and is_shift(scales[shift.scale], shift.from, shift.to, last, draft)
  }

  claim tone_rule.is_pair_right(result, scales, last, draft)

  var found = List<Shift>()
  for position, scale in scales {
    invariant every shift in found { shift.scale < position }
    invariant every done in 0..position {
      tone_rule.is_scale_right(
        found.filter(shift => shift.scale == done),
        scales[done],
        scales,
        last,
        draft,
      )
    }

    more = shifts_on(scale, scales, last, draft).map(((from, to)) => {
      Shift { passage, scale: position, from: from.term, to: to.term, word: to.words.start }
    })

    found += more
  }

  found
}

fn last_keys(passage: Passage) -> List<Text> { words.keys(spans.last_text(passage.spans())) }
fn draft_keys(passage: Passage) -> List<Text> { words.keys(spans.draft_text(passage.spans())) }

// Returns each term that gave way to one of another grade, with that term.
fn shifts_on(scale: Scale, scales: [Scale], last: [Text], draft: [Text]) -> List<(Use, Use)> {
  claim every pair in result { is_shift(scale, pair.0.term, pair.1.term, last, draft) }
  claim every from: Use {
    every to: Use {
      if is_only_use(last, scale, from) and is_only_use(draft, scale, to) {
        result == [(from, to)]
          or (result.is_empty() and not must_shift(scale, scales, from, to, last, draft))
      }
    }
  }

  (before, after) = (uses_of(scale, last), uses_of(scale, draft))
  var found = List<(Use, Use)>()
  if before.is_empty() or after.is_empty() { return found }

  for (i, j) in counterparts(before, after, scales, last, draft) {
    (from, to) = (before[i], after[j])
    if scale.terms[from.term].grade == scale.terms[to.term].grade { continue }

    (old_phrase, new_phrase) = (from.phrase(last), to.phrase(draft))
    if not qualifiers.is_exchange(scales, old_phrase, new_phrase) { found.push((from, to)) }
  }

  found
}

// The longest term wins, so "very strong" isn't also a use of "strong".
fn uses_of(scale: Scale, keys: [Text]) -> List<Use> {
  claim every use in result { has_term(keys, scale, use.term) }
  claim every use: Use {
    if is_only_use(keys, scale, use) { result == [use] }
  }

  var found = List<Use>(), at: Size = 0
  while at < keys.size {
    invariant every use: Use {
      if is_only_use(keys, scale, use) {
        (at <= use.words.start and found.is_empty()) or (at >= use.words.end and found == [use])
      }
    }

    if longest_term(scale, keys[at..]) is some(term) {
      end = at + scale.terms[term].keys.size
      found.push(Use { term, words: Extent { start: at, end } })
      at = end
    } else {
      at += 1
    }
  }

  found
}

fn longest_term(scale: Scale, keys: [Text]) -> Size? {
  claim if result is some(term) {
    term < scale.terms.size and scale.terms[term].keys.is_prefix_of(keys)
  }

  claim every other in scale.terms {
    if other.keys.is_prefix_of(keys) {
      result is some(term) and other.keys.size <= scale.terms[term].keys.size
    }
  }

  var best: Size? = none, best_size = 0
  for index, term in scale.terms {
    invariant if best is some(at) {
      at < index and best_size == scale.terms[at].keys.size
    } else {
      best_size == 0
    }

    size = term.keys.size
    if best_size < size <= keys.size and keys[..size] == term.keys {
      (best, best_size) = (index, size)
    }
  }

  best
}

// Says which use became which, by their positions in the two lists. Uses go together if they stand
// in the same place. Of the rest, those whose term is on both sides were only reordered, and if
// that leaves one on each side, the sentence was recast around it.
fn counterparts(
  before: [Use],
  after: [Use],
  scales: [Scale],
  last: [Text],
  draft: [Text],
) -> List<(Size, Size)> {
  claim if before is [from] and after is [to] {
    result == [(0, 0)] or (result.is_empty() and from.term == to.term)
  }

  (last_places, draft_places) = places(last, draft)
  var matched = List<(Size, Size)>(), lost = List<Size>()
  var free: List<Size> = List.filled_by(after.size, j => j)
  for i, use in before {
    invariant if i == 0 {
      matched.is_empty() and lost.is_empty() and (after.size != 1 or free == [0])
    }

    invariant if i == 1 and after.size == 1 {
      (matched == [(0, 0)] and lost.is_empty())
        or (matched.is_empty() and lost == [0] and free == [0])
    }

    place = use.place(last_places)
    if free.find_where(j => after[j].place(draft_places).overlaps(place)) is some(found) {
      matched.push((i, free.remove(found)))
    } else {
      lost.push(i)
    }
  }

  // Where a term is used several times, its qualifiers tell which use is which.
  old_qualifiers = before.map(use => use.phrase(last).qualifiers(scales))
  new_qualifiers = after.map(use => use.phrase(draft).qualifiers(scales))
  cancel(edit lost, edit free, (i, j) => {
    before[i].term == after[j].term and old_qualifiers[i] == new_qualifiers[j]
  })

  cancel(edit lost, edit free, (i, j) => before[i].term == after[j].term)
  if lost is [i] and free is [j] { matched.push((i, j)) }
  matched
}

// Takes out each of `lost` together with the first of `free` that's the same.
fn cancel(edit lost: List<Size>, edit free: List<Size>, is_same: fn(Size, Size) -> Bool) {
  claim if old lost is [i] and old free is [j] and not is_same(i, j) {
    lost == old lost and free == old free
  }

  lost.retain(i => {
    found = free.find_where(j => is_same(i, j)) else return true
    _ = free.remove(found)
    false
  })
}

// Numbers the words of both versions, so that a kept word has the same number in each, and so do
// all the words of one change.
fn places(last: [Text], draft: [Text]) -> (List<Size>, List<Size>) {
  var last_places = List<Size>(), draft_places = List<Size>(), place: Size = 0
  for change in diff.items(last, draft) {
    match change {
      :removed(_) => last_places.push(place)
      :added(_) => draft_places.push(place)
      :same(..) => {
        last_places.push(place + 1)
        draft_places.push(place + 1)
        place += 2
      }
    }
  }

  (last_places, draft_places)
}

fn Use.phrase(self, keys: [Text]) -> Phrase {
  from keys

  Phrase { front: keys[..@words.start], term: keys[@words.start..@words.end] }
}

fn Use.place(self, numbers: [Size]) -> Extent {
  Extent { start: numbers[@words.start], end: numbers[@words.end - 1] + 1 }
}

fn Shift.grades(self, scales: [Scale]) -> (Size, Size) {
  (scales[@scale].terms[@from].grade, scales[@scale].terms[@to].grade)
}

pub fn Shift.is_stronger(self, scales: [Scale]) -> Bool {
  claim result == (scales[@scale].terms[@to].grade > scales[@scale].terms[@from].grade)

  (from, to) = @grades(scales)
  to > from
}

pub fn Shift.arrow(self, scales: [Scale]) -> Char {
  claim result
    == if scales[@scale].terms[@to].grade > scales[@scale].terms[@from].grade { '▲' } else { '▼' }

  if @is_stronger(scales) { '▲' } else { '▼' }
}

// Draws the scale's grades, with a ring at the old one and a disc at the new, as in "··○─●·".
pub fn Shift.ladder(self, scales: [Scale]) -> Text {
  (from, to) = @grades(scales)
  var ladder = ""
  for synonyms in scales[@scale].terms.chunks_by(term => term.grade) {
    ladder.add(match synonyms[0].grade {
      grade if grade == from => "○"
      grade if grade == to => "●"
      grade if min(from, to) < grade < max(from, to) => "─"
      else => "·"
    })
  }

  ladder
}

pub fn Shift.wording(self, scales: [Scale]) -> Text {
  "{scales[@scale].terms[@from].text} → {scales[@scale].terms[@to].text}"
}

// Returns how far into its passage's part of the draft the new term starts, in bytes.
pub fn Shift.offset_in(self, passage: Passage) -> Size {
  passage.indent() + words.split(spans.draft_text(passage.spans()))[@word].start
}
