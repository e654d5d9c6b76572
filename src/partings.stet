// Keeps paragraphs and the items of lists apart when a sentence is put back. The spacing that comes
// and goes with it is only sure to be right once its neighbors have gone back too.
//
// A *parting* is a gap that has a blank line, or that a list's item starts after.
import ./changes { Revision }
import ./comparison { Passage }
import ./extent { Extent }
import ./gaps
import ./line_break { LineBreak }
import ./moves { Ends }
import ./put_back_rule { has_new_gap, is_kept_apart, is_respaced }
import ./sections
import ./sentences
import ./statements { Statement }
import ./words

// `plain` is the draft with the change undone, and each sentence's own spacing. That has made it
// `growth` bytes longer.
pub fn kept(
  passages: [Passage],
  ends: Ends,
  take plain: Revision,
  growth: Int,
  breaks: LineBreak,
) -> Revision {
  claim is_kept_apart((old plain).text, result.text, put_back_rule.seams(passages, ends, growth))

  for seam in seams_of(passages, ends, growth, breaks) { plain = widened(plain, seam, breaks) }

  plain
}

// A gap of the revised draft, and any parting that it has to stand for.
type Seam { at: Size, parting: Text? }

// Returns the seam where the sentence left, and those at its two ends where it came. The latest is
// first, so that widening it leaves the others where they are.
fn seams_of(passages: [Passage], ends: Ends, growth: Int, breaks: LineBreak) -> List<Seam> {
  spec places = put_back_rule.seams(passages, ends, growth)
  claim result.size == places.size and every index, seam in result { seam.at == places[index] }

  draft = Statement(passages, :draft)
  var seams = List<Seam>(), taken_out: Size = 0
  if ends.draft is some(away) {
    place = changes.place_of(passages, away)
    parting = parting_in(draft, gaps.around(draft.places[away], draft.text))
    is_pushed_on = ends.last is some(home) and home <= away
    seams.push(Seam { at: if is_pushed_on { place.end + growth } else { place.start }, parting })
    taken_out = place.size()
  }

  home = ends.last else return seams
  is_pulled_up = ends.draft is some(away) and away < home
  start = changes.place_of(passages, home).start - if is_pulled_up { taken_out } else { 0 }
  (before, after) = partings_around(passages, draft, home, breaks)
  own = [
    Seam { at: start + taken_out + growth, parting: after },
    Seam { at: start, parting: before },
  ]
  if is_pulled_up { own + seams } else { seams + own }
}

// Returns those that the sentence of passage `home` needs before and after it, once it's back.
fn partings_around(
  passages: [Passage],
  draft: Statement,
  home: Size,
  breaks: LineBreak,
) -> (Text?, Text?) {
  last = Statement(passages, :last)
  before = parting_from_neighbor(passages, last, draft, home, -1)
  after = parting_from_neighbor(passages, last, draft, home, 1)

  // New sentences that end the draft's last paragraph don't pass into one that comes back.
  is_final = not passages[home..].any(passage => passage is :kept(_))
  needed = [after, parting_needed_after(draft, home, breaks), if is_final { before } else { none }]
  (before, widest(needed.filter_map(gap => gap)))
}

// Returns what parted the sentence of passage `home` from the nearest on one side that both
// statements have, unless the draft has as much beyond the new sentences between them. One that's
// moved back looks past others that moved, so that two which changed paragraphs can change back.
fn parting_from_neighbor(
  passages: [Passage],
  last: Statement,
  draft: Statement,
  home: Size,
  step: Int,
) -> Text? {
  var index = home + step, nearest: Size? = none
  while passages.get(index) is some(passage) {
    if nearest is none and passage is :kept(_) | :added(..) | :moved_here(..) { nearest = index }
    if passage is :kept(_) or (passage is :moved_here(..) and passages[home] is :removed(..)) {
      had = try parting_between(last, home, try moves.ends(passages)[index].last)
      if parting_between(draft, try nearest, index) is some(has)
          and gaps.width(has) >= gaps.width(had) {
        return none
      }

      return had
    }

    index += step
  }

  none
}

fn widest(partings: [Text]) -> Text? { copy try partings.max_by(gap => gaps.width(gap)) }

fn parting_between(statement: Statement, one: Size, other: Size) -> Text? {
  if one == other { return none }
  parting_in(statement, Extent {
    start: statement.places[min(one, other)].end,
    end: statement.places[max(one, other)].start,
  })
}

// Returns the widest parting between two sentences that lies in `scope`.
fn parting_in(statement: Statement, scope: Extent) -> Text? {
  var found = List<Text>()
  for index in 1..statement.sentences.size {
    gap = sentences.gap_before(statement.text, statement.sentences, index)
    if scope.start <= gap.start
        and gap.end <= scope.end
        and sentences.is_set_apart(
          gap.text_in(statement.text),
          statement.sentences[index].text_in(statement.text),
        ) {
      found.push(gap.text_in(statement.text))
    }
  }

  widest(found)
}

// A heading or a list's item that follows this passage keeps its own line, even if it's new.
fn parting_needed_after(statement: Statement, index: Size, breaks: LineBreak) -> Text? {
  (all, next) = (statement.with_gaps(), statement.sentences_before(index))
  if next == all.size { return none }
  if sentences.is_set_apart("", all[next].text) {
    return if next == 0 or gaps.has_line_break(all[next].gap) { breaks.text } else { none }
  }

  if sections.is_title(all, next) { breaks.blank_line } else { none }
}

fn widened(revision: Revision, seam: Seam, breaks: LineBreak) -> Revision {
  claim is_respaced(revision.text, result.text, seam.at)

  parting = seam.parting else return revision
  place = gaps.around(Extent { start: seam.at, end: seam.at }, revision.text)
  if place.start == 0 or place.end == revision.text.size { return revision }

  own = place.text_in(revision.text)
  for gap in [own, parting[..], breaks.text, breaks.blank_line] {
    if gaps.width(gap) < gaps.width(parting) or narrows(gap, own) { continue }
    text = respaced(revision.text, place, gap)
    end = place.start + gap.size
    next = sentences.split(text).first_where(sentence => sentence.start == end) else continue

    // What's left of an item that has lost its label needs a line of its own.
    if not gaps.has_line_break(gap) and not sentences.is_set_apart(gap, next.text_in(text)) {
      continue
    }

    caret = if revision.caret >= place.end {
      revision.caret + end - place.end
    } else {
      min(revision.caret, end)
    }

    return Revision { text, caret }
  }

  panic("a blank line always ends a sentence")
}

fn narrows(gap: Str, own: Str) -> Bool {
  gap.is_empty() or gaps.line_breaks(gap) < gaps.line_breaks(own)
}

fn respaced(text: Str, place: Extent, gap: Str) -> Text {
  require place.end <= text.size and words.is_spacing(place.text_in(text)) and words.is_spacing(gap)
  require not narrows(gap, place.text_in(text))
  claim has_new_gap(text, result, place.start, place.text_in(text), gap)

  text[..place.start] + gap + text[place.end..]
}
