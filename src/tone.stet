// Finds where a paired sentence has moved along a scale of wording.
import diff
import ./comparison { Passage }
import ./extent { Extent }
import ./qualifiers { Phrase }
import ./scales { Scale }
import ./spans
import ./words

// Each field is a position. `from` and `to` are among the scale's terms, and `word` is where the
// new term starts among the words of the draft's sentence.
pub data Shift { passage: Size, scale: Size, from: Size, to: Size, word: Size }

// A term in a sentence, with the words that it covers.
type Use { term: Size, words: Extent }

// Returns the shifts, in the order of their sentences in the draft.
pub fn shifts(passages: [Passage], scales: [Scale]) -> List<Shift> uses nothing {
  // A shift is only between paired sentences, which use different grades of one scale.
  claim every shift in result {
    shift.passage < passages.size
      and shift.scale < scales.size
      and passages[shift.passage] is :kept(_) | :moved_here(..)
      and is_shift(
        scales[shift.scale],
        shift.from,
        shift.to,
        last_keys(passages[shift.passage]),
        draft_keys(passages[shift.passage]),
      )
  }

  var found = List<Shift>()
  for index, passage in passages {
    if passage is not :kept(_) | :moved_here(..) { continue }
    if not passage.spans().any(span => span.is_changed()) { continue }

    (last, draft) = (last_keys(passage), draft_keys(passage))
    for position, scale in scales {
      for (from, to) in shifts_on(scale, scales, last, draft) {
        found.push(Shift {
          passage: index,
          scale: position,
          from: from.term,
          to: to.term,
          word: to.words.start,
        })
      }
    }
  }

  found
}

spec fn is_shift(scale: Scale, from: Int, to: Int, last: [Text], draft: [Text]) -> Bool {
  has_term(last, scale, from)
    and has_term(draft, scale, to)
    and scale.terms[from].grade != scale.terms[to].grade
}

spec fn has_term(keys: [Text], scale: Scale, term: Int) -> Bool {
  0 <= term < scale.terms.size
    and any at in 0..keys.size { scale.terms[term].keys.is_prefix_of(keys[at..]) }
}

fn last_keys(passage: Passage) -> List<Text> { words.keys(spans.last_text(passage.spans())) }
fn draft_keys(passage: Passage) -> List<Text> { words.keys(spans.draft_text(passage.spans())) }

// Returns each term that gave way to one of another grade, with that term.
fn shifts_on(scale: Scale, scales: [Scale], last: [Text], draft: [Text]) -> List<(Use, Use)> {
  claim every pair in result { is_shift(scale, pair.0.term, pair.1.term, last, draft) }

  (before, after) = (uses_of(scale, last), uses_of(scale, draft))
  var found = List<(Use, Use)>()
  if before.is_empty() or after.is_empty() { return found }

  for (i, j) in counterparts(before, after, scales, last, draft) {
    (from, to) = (before[i], after[j])
    if scale.terms[from.term].grade == scale.terms[to.term].grade { continue }

    (old_phrase, new_phrase) = (from.phrase(last), to.phrase(draft))
    if not qualifiers.is_exchange(scales, old_phrase, new_phrase) { found.push((from, to)) }
  }

  found
}

// The longest term wins, so "very strong" isn't also a use of "strong".
fn uses_of(scale: Scale, keys: [Text]) -> List<Use> {
  claim every use in result { has_term(keys, scale, use.term) }

  var found = List<Use>(), at: Size = 0
  while at < keys.size {
    if longest_term(scale, keys[at..]) is some(term) {
      end = at + scale.terms[term].keys.size
      found.push(Use { term, words: Extent { start: at, end } })
      at = end
    } else {
      at += 1
    }
  }

  found
}

fn longest_term(scale: Scale, keys: [Text]) -> Size? {
  claim if result is some(term) {
    term < scale.terms.size and scale.terms[term].keys.is_prefix_of(keys)
  }

  var best: Size? = none, best_size = 0
  for index, term in scale.terms {
    size = term.keys.size
    if best_size < size <= keys.size and keys[..size] == term.keys {
      (best, best_size) = (index, size)
    }
  }

  best
}

// Says which use became which, by their positions in the two lists. Uses go together if they stand
// in the same place. Of the rest, those whose term is on both sides were only reordered, and if
// that leaves one on each side, the sentence was recast around it.
fn counterparts(
  before: [Use],
  after: [Use],
  scales: [Scale],
  last: [Text],
  draft: [Text],
) -> List<(Size, Size)> {
  (last_places, draft_places) = places(last, draft)
  var matched = List<(Size, Size)>(), lost = List<Size>()
  var free: List<Size> = List.filled_by(after.size, j => j)
  for i, use in before {
    place = use.place(last_places)
    if free.find_where(j => after[j].place(draft_places).overlaps(place)) is some(found) {
      matched.push((i, free.remove(found)))
    } else {
      lost.push(i)
    }
  }

  // Where a term is used several times, its qualifiers tell which use is which.
  old_qualifiers = before.map(use => use.phrase(last).qualifiers(scales))
  new_qualifiers = after.map(use => use.phrase(draft).qualifiers(scales))
  cancel(edit lost, edit free, (i, j) => {
    before[i].term == after[j].term and old_qualifiers[i] == new_qualifiers[j]
  })

  cancel(edit lost, edit free, (i, j) => before[i].term == after[j].term)
  if lost is [i] and free is [j] { matched.push((i, j)) }
  matched
}

// Takes out each of `lost` together with the first of `free` that's the same.
fn cancel(edit lost: List<Size>, edit free: List<Size>, is_same: fn(Size, Size) -> Bool) {
  lost.retain(i => {
    found = free.find_where(j => is_same(i, j)) else return true
    _ = free.remove(found)
    false
  })
}

// Numbers the words of both versions, so that a kept word has the same number in each, and so do
// all the words of one change.
fn places(last: [Text], draft: [Text]) -> (List<Size>, List<Size>) {
  var last_places = List<Size>(), draft_places = List<Size>(), place: Size = 0
  for change in diff.items(last, draft) {
    match change {
      :removed(_) => last_places.push(place)
      :added(_) => draft_places.push(place)
      :same(..) => {
        last_places.push(place + 1)
        draft_places.push(place + 1)
        place += 2
      }
    }
  }

  (last_places, draft_places)
}

fn Use.phrase(self, keys: [Text]) -> Phrase {
  from keys

  Phrase { front: keys[..@words.start], term: keys[@words.start..@words.end] }
}

fn Use.place(self, numbers: [Size]) -> Extent {
  Extent { start: numbers[@words.start], end: numbers[@words.end - 1] + 1 }
}

fn Shift.grades(self, scales: [Scale]) -> (Size, Size) {
  (scales[@scale].terms[@from].grade, scales[@scale].terms[@to].grade)
}

pub fn Shift.is_stronger(self, scales: [Scale]) -> Bool {
  (from, to) = @grades(scales)
  to > from
}

pub fn Shift.arrow(self, scales: [Scale]) -> Char {
  if @is_stronger(scales) { '▲' } else { '▼' }
}

// Draws the scale's grades, with a ring at the old one and a disc at the new, as in "··○─●·".
pub fn Shift.ladder(self, scales: [Scale]) -> Text {
  (from, to) = @grades(scales)
  var ladder = ""
  for synonyms in scales[@scale].terms.chunks_by(term => term.grade) {
    ladder.add(match synonyms[0].grade {
      grade if grade == from => "○"
      grade if grade == to => "●"
      grade if min(from, to) < grade < max(from, to) => "─"
      else => "·"
    })
  }

  ladder
}

pub fn Shift.wording(self, scales: [Scale]) -> Text {
  "{scales[@scale].terms[@from].text} → {scales[@scale].terms[@to].text}"
}

// Returns how far into its passage's part of the draft the new term starts, in bytes.
pub fn Shift.offset_in(self, passage: Passage) -> Size {
  passage.indent() + words.split(spans.draft_text(passage.spans()))[@word].start
}
