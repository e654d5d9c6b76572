// The changes in a comparison, and how each is put back.
import ./comparison { Padding, Passage, draft_of }
import ./extent { Extent }
import ./line_break { LineBreak }
import ./moves { Ends }
import ./partings
import ./put_back_rule
import ./quotes { straight }
import ./sentences
import ./spans { Span }

// A changed span of a passage, or with no span, a sentence that was added, removed or moved.
pub data Change { passage: Size, span: Size? = none }

pub type Kind = reworded | moved | split | joined | added | removed | respaced

pub fn Change.kind(self, passages: [Passage]) -> Kind {
  passage = passages[@passage]
  if @span is some(position) {
    span = passage.spans()[position]
    return match span.regrouping?.way {
      some(:split) => :split
      some(:joined) => :joined
      none => if span.is_spacing() { :respaced } else { :reworded }
    }
  }

  if passage is :added(..) { :added } else if passage is :removed(..) { :removed } else { :moved }
}

// A new text for the draft, and where the caret belongs in it.
pub data Revision { text: Text, caret: Size }

// Lists the changes in reading order. A move is listed once, where the sentence is now.
pub fn list(passages: [Passage]) -> List<Change> {
  claim if moves.are_whole(passages) { result.is_empty() == comparison.shows_no_change(passages) }

  // Whatever else changed, a mark's style alone is never listed, and any other difference is.
  claim every change in result {
    if change.span is some(position) {
      passages.get(change.passage) is some(passage)
        and passage.spans().get(position) is some(span)
        and straight(span.last) != straight(span.draft)
    }
  }

  claim every index, passage in passages {
    every position, span in passage.spans() {
      straight(span.last) == straight(span.draft)
        or result.has(Change { passage: index, span: position })
    }
  }

  var found = List<Change>()
  for index, passage in passages {
    invariant found.is_empty() == every done in passages[..index] {
      done is :spacing(_) | :kept(_) | :moved_away(..) and spans.are_unchanged(done.spans())
    }

    if passage is :removed(..) | :added(..) | :moved_here(..) {
      found.push(Change { passage: index })
    }

    for position, span in passage.spans() {
      if span.is_changed() { found.push(Change { passage: index, span: position }) }
    }
  }

  found
}

pub proof fn lists_a_change_just_when_more_than_style_differs(last: Str, draft: Str) {
  claim if comparison.compare(last, draft) returns passages and list(passages) returns found {
    found.is_empty() == (straight(last) == straight(draft))
  }
}

// Returns the draft without this change. A move can be put back from either end, and the sentence
// keeps its new wording.
pub fn put_back(passages: [Passage], draft: Str, change: Change, breaks: LineBreak) -> Revision {
  require passages.sum(passage => passage.draft_size()) == draft.size

  // That change goes back, and all the other wording stays as it is.
  claim if draft_of(passages) == draft and moves.are_whole(passages) {
    put_back_rule.holds(passages, change, breaks, result.text)
  }

  plain = undone(passages, draft, change, breaks)
  if change.span is not none { return plain }

  ends = moves.ends(passages)[change.passage]
  partings.kept(passages, ends, plain, plain.text.size - draft.size, breaks)
}

fn undone(passages: [Passage], draft: Str, change: Change, breaks: LineBreak) -> Revision {
  claim if draft_of(passages) == draft and moves.are_whole(passages) {
    put_back_rule.is_undone(passages, change, breaks, result.text)
  }

  passage = passages[change.passage]
  place = place_of(passages, change.passage)
  proof splits_at(passages, change.passage)
  if change.span is some(position) {
    parts = passage.spans()
    prove if position < parts.size {
      spans.draft_of(parts)
        == spans.draft_of(parts[..position])
          + parts[position].draft.bytes
          + spans.draft_of(parts[position + 1..])
    }

    start = place.start + passage.indent() + spans.draft_text(parts[..position]).size
    return splice(
      draft,
      Extent { start, end: start + parts[position].draft.size },
      restored(parts, position),
    )
  }

  match passage {
    :added(..) => splice(draft, place, "")
    :removed(text, padding) => insert_sentence(draft, place.start, text, padding, breaks)
    :moved_away(..) | :moved_here(..) => {
      Ends { last: some(from), draft: some(to) } =
        moves.ends(passages)[change.passage] else panic("a move has two ends")
      move_back(passages, draft, from, to, breaks)
    }
    :spacing(_) | :kept(_) => panic("only the spans of such a passage can change")
  }
}

// Returns the wording that a span goes back to. If it would bring an abbreviation and a break
// together, one stop serves for both.
fn restored(parts: [Span], position: Size) -> Str {
  require position < parts.size
  claim put_back_rule.is_old_wording(result, parts, position)

  wording = parts[position].last
  if is_before_stop(parts, position) { return wording.trim_suffix(".") }
  if is_after_stop(parts, position) { wording.trim_prefix(".") } else { wording }
}

// Whether a split's stop comes straight after this span in the draft.
fn is_before_stop(parts: [Span], position: Size) -> Bool {
  [_, between, next, ..] = parts[position..] else return false
  between.draft.is_empty() and next.regrouping is not none and next.draft.starts_with(".")
}

// Whether this is a join, straight after rewording that ends with a stop in the draft.
fn is_after_stop(parts: [Span], position: Size) -> Bool {
  [.., previous, between, own] = parts[..position + 1] else return false
  own.regrouping is not none and between.draft.is_empty() and previous.draft.ends_with(".")
}

// Returns where a passage lies in the draft.
pub fn place_of(passages: [Passage], index: Size) -> Extent {
  require index < passages.size
  claim result.start == draft_of(passages[..index]).size
  claim result.end == result.start + comparison.in_draft(passages[index]).size

  start = passages[..index].sum(passage => passage.draft_size())
  Extent { start, end: start + passages[index].draft_size() }
}

proof fn splits_at(passages: [Passage], index: Size) {
  require index < passages.size
  claim draft_of(passages)
    == draft_of(passages[..index])
      + comparison.in_draft(passages[index])
      + draft_of(passages[index + 1..])
}

fn move_back(passages: [Passage], draft: Str, from: Size, to: Size, breaks: LineBreak) -> Revision {
  require from < passages.size and to < passages.size
  claim if draft_of(passages) == draft and moves.is_move(passages[from], passages[to]) {
    put_back_rule.is_moved_back(result.text, passages, from, to, breaks)
  }

  :moved_away(_, padding, _) = passages[from] else panic("a move starts where its sentence left")
  (home, place) = (place_of(passages, from).start, place_of(passages, to))
  sentence = spans.draft_text(passages[to].spans())
  proof splits_at(passages, to)
  prove if from < to {
    draft_of(passages[..to]) == draft_of(passages[..from]) + draft_of(passages[from..to])
  }

  prove if to < from {
    draft_of(passages[to + 1..]) == draft_of(passages[to + 1..from]) + draft_of(passages[from..])
  }

  without = splice(draft, place, "").text
  insert_sentence(
    without,
    if to < from { home - place.size() } else { home },
    sentence,
    padding,
    breaks,
  )
}

// Inserts a sentence, or the parts of one, with wider gaps if it would otherwise run into a
// neighbor, as a heading would.
pub fn insert_sentence(
  draft: Str,
  at: Size,
  sentence: Str,
  padding: Padding,
  breaks: LineBreak,
) -> Revision {
  require sentences.is_one_or_more(sentence) and at <= draft.size
  claim put_back_rule.is_inserted(
    result.text,
    draft.bytes[..at],
    sentence,
    draft.bytes[at..],
    padding,
    breaks,
  )

  for before in [padding.before[..], " ", breaks.blank_line] {
    for after in [padding.after[..], " ", breaks.blank_line] {
      text = draft[..at] + before + sentence + after + draft[at..]
      start = at + before.size
      found = sentences.split(text)
      if found.any(first => first.start == start)
          and found.any(final => final.end == start + sentence.size) {
        return Revision { text, caret: start }
      }
    }
  }

  panic("a blank line always ends a sentence")
}

fn splice(draft: Str, place: Extent, replacement: Str) -> Revision {
  Revision { text: draft[..place.start] + replacement + draft[place.end..], caret: place.start }
}

// Counts the changes of each kind, as in "2 reworded, 1 moved".
pub fn summary(passages: [Passage]) -> Text {
  kinds = list(passages).map(change => change.kind(passages))
  if kinds.is_empty() { return "no changes" }
  Kind.all
    .filter(kind => kinds.has(kind))
    .map(kind => "{kinds.count(each => each == kind)} {kind.name}")
    .join(", ")
}
