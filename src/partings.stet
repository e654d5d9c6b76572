// Keeps paragraphs and the items of lists apart when a sentence is put back. The spacing that comes
// and goes with it is only sure to be right once its neighbors have gone back too.
//
// A *parting* is a gap that has a blank line, or that a list's item starts after.
import ./changes { Change, Revision }
import ./comparison { Passage }
import ./extent { Extent }
import ./gaps
import ./line_break { LineBreak }
import ./moves { Ends }
import ./put_back_rule
import ./sections
import ./sentences
import ./statements { Statement }
import ./words

// `plain` is the draft with the change undone, and each sentence's own spacing.
pub fn kept(
  passages: [Passage],
  change: Change,
  take plain: Revision,
  breaks: LineBreak,
) -> Revision {
  claim put_back_rule.is_kept_apart((old plain).text, result.text)

  // The latest goes first, so that the others stay where they are.
  var seams = seams_of(passages, change, plain, breaks)
  seams.sort_by(seam => -seam.at)
  once = widened(plain, seams[0], breaks)
  twice = widened(once, seams[1], breaks)
  widened(twice, seams[2], breaks)
}

// A gap of the revised draft, and any parting that it has to stand for.
type Seam { at: Size = 0, parting: Text? = none }

// Returns the seam where the sentence left, and those at its two ends where it came.
fn seams_of(passages: [Passage], change: Change, plain: Revision, breaks: LineBreak) -> [Seam; 3] {
  (last, draft) = (Statement(passages, :last), Statement(passages, :draft))
  Ends { last: home, draft: away } = moves.ends(passages)[change.passage]
  var seams = [Seam {}, Seam {}, Seam {}]
  if away is some(index) {
    left = gaps.around(draft.places[index], draft.text)
    is_pushed_on = home is some(other) and other < index
    at = if is_pushed_on { left.end + plain.text.size - draft.text.size } else { left.start }
    seams[0] = Seam { at, parting: parting_in(draft, left) }
  }

  if home is some(index) {
    size = if away is some(other) { draft.places[other].size() } else { last.places[index].size() }
    before = parting_from_neighbor(passages, last, draft, index, -1)
    after = parting_from_neighbor(passages, last, draft, index, 1)

    // New sentences that end the draft's last paragraph don't pass into one that comes back.
    is_final = not passages[index..].any(passage => passage is :kept(_))
    needed = [
      after,
      parting_needed_after(draft, index, breaks),
      if is_final { before } else { none },
    ]
    seams[1] = Seam { at: plain.caret, parting: before }
    seams[2] = Seam { at: plain.caret + size, parting: widest(needed.filter_map(gap => gap)) }
  }

  seams
}

// Returns what parted the sentence of passage `home` from the nearest on one side that both
// statements have, unless the draft has as much beyond the new sentences between them. One that's
// moved back looks past others that moved, so that two which changed paragraphs can change back.
fn parting_from_neighbor(
  passages: [Passage],
  last: Statement,
  draft: Statement,
  home: Size,
  step: Int,
) -> Text? {
  var index = home + step, nearest: Size? = none
  while passages.get(index) is some(passage) {
    if nearest is none and passage is :kept(_) | :added(..) | :moved_here(..) { nearest = index }
    if passage is :kept(_) or (passage is :moved_here(..) and passages[home] is :removed(..)) {
      had = try parting_between(last, home, try moves.ends(passages)[index].last)
      if parting_between(draft, try nearest, index) is some(has)
          and gaps.width(has) >= gaps.width(had) {
        return none
      }

      return had
    }

    index += step
  }

  none
}

fn widest(partings: [Text]) -> Text? { copy try partings.max_by(gap => gaps.width(gap)) }

fn parting_between(statement: Statement, one: Size, other: Size) -> Text? {
  if one == other { return none }
  parting_in(statement, Extent {
    start: statement.places[min(one, other)].end,
    end: statement.places[max(one, other)].start,
  })
}

// Returns the widest parting between two sentences that lies in `scope`.
fn parting_in(statement: Statement, scope: Extent) -> Text? {
  var found = List<Text>()
  for index in 1..statement.sentences.size {
    gap = sentences.gap_before(statement.text, statement.sentences, index)
    if scope.start <= gap.start
        and gap.end <= scope.end
        and sentences.is_set_apart(
          gap.text_in(statement.text),
          statement.sentences[index].text_in(statement.text),
        ) {
      found.push(gap.text_in(statement.text))
    }
  }

  widest(found)
}

// A heading or a list's item that follows this passage keeps its own line, even if it's new.
fn parting_needed_after(statement: Statement, index: Size, breaks: LineBreak) -> Text? {
  (all, next) = (statement.with_gaps(), statement.sentences_before(index))
  if next == all.size { return none }
  if sentences.is_set_apart("", all[next].text) {
    return if next == 0 or gaps.has_line_break(all[next].gap) { breaks.text } else { none }
  }

  if sections.is_title(all, next) { breaks.blank_line } else { none }
}

fn widened(revision: Revision, seam: Seam, breaks: LineBreak) -> Revision {
  claim put_back_rule.is_respaced(revision.text, result.text)

  parting = seam.parting else return revision
  place = gaps.around(Extent { start: seam.at, end: seam.at }, revision.text)
  if place.start == 0 or place.end == revision.text.size { return revision }

  for gap in [place.text_in(revision.text), parting[..], breaks.text, breaks.blank_line] {
    if gaps.width(gap) < gaps.width(parting) { continue }
    text = respaced(revision.text, place, gap)
    end = place.start + gap.size
    next = sentences.split(text).first_where(sentence => sentence.start == end) else continue

    // What's left of an item that has lost its label needs a line of its own.
    if not gaps.has_line_break(gap) and not sentences.is_set_apart(gap, next.text_in(text)) {
      continue
    }

    caret = if revision.caret >= place.end {
      revision.caret + end - place.end
    } else {
      min(revision.caret, end)
    }

    return Revision { text, caret }
  }

  panic("a blank line always ends a sentence")
}

fn respaced(text: Str, place: Extent, gap: Str) -> Text {
  require place.end <= text.size and words.is_spacing(place.text_in(text)) and words.is_spacing(gap)
  claim put_back_rule.is_respaced(text, result)

  text[..place.start] + gap + text[place.end..]
}
