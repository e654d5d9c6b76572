// The changes in a comparison, and how each is put back.
import ./comparison { Padding, Passage }
import ./extent { Extent }
import ./line_break { LineBreak }
import ./moves
import ./sentences
import ./spans

// A changed span of a passage, or with no span, a sentence that was added, removed or moved.
pub data Change { passage: Size, span: Size? = none }

pub type Kind = reworded | moved | added | removed | respaced

pub fn Change.kind(self, passages: [Passage]) -> Kind {
  passage = passages[@passage]
  if @span is some(position) {
    return if passage.spans()[position].is_spacing() { :respaced } else { :reworded }
  }

  if passage is :added(..) { :added } else if passage is :removed(..) { :removed } else { :moved }
}

// A new text for the draft, and where the caret belongs in it.
pub data Revision { text: Text, caret: Size }

// Lists the changes in reading order. A move is listed once, where the sentence is now.
pub fn list(passages: [Passage]) -> List<Change> {
  claim if moves.are_whole(passages) { result.is_empty() == comparison.shows_no_change(passages) }

  var found = List<Change>()
  for index, passage in passages {
    invariant found.is_empty() == every done in passages[..index] {
      done is :spacing(_) | :kept(_) | :moved_away(..) and spans.are_unchanged(done.spans())
    }

    if passage is :removed(..) | :added(..) | :moved_here(..) {
      found.push(Change { passage: index })
    }

    spec was_empty = found.is_empty()
    for position, span in passage.spans() {
      invariant found.is_empty() == (was_empty and spans.are_unchanged(passage.spans()[..position]))

      if span.is_changed() { found.push(Change { passage: index, span: position }) }
    }
  }

  found
}

pub proof fn lists_a_change_just_when_the_texts_differ(last: Str, draft: Str) {
  claim if comparison.compare(last, draft) returns passages and list(passages) returns found {
    found.is_empty() == (last == draft)
  }
}

// Returns the draft without this change. A move can be put back from either end, and the sentence
// keeps its new wording.
pub fn put_back(passages: [Passage], draft: Str, change: Change, breaks: LineBreak) -> Revision {
  require passages.sum(passage => passage.draft_size()) == draft.size

  passage = passages[change.passage]
  place = place_of(passages, change.passage)
  if change.span is some(position) {
    parts = passage.spans()
    start = place.start + passage.indent() + spans.draft_text(parts[..position]).size
    return splice(
      draft,
      Extent { start, end: start + parts[position].draft.size },
      parts[position].last,
    )
  }

  match passage {
    :added(..) => splice(draft, place, "")
    :removed(text, padding) => insert_sentence(draft, place.start, text, padding, breaks)
    :moved_away(_, _, number) | :moved_here(_, _, number) =>
      move_back(passages, draft, number, breaks)
    :spacing(_) | :kept(_) => panic("only the spans of such a passage can change")
  }
}

// Returns where a passage lies in the draft.
fn place_of(passages: [Passage], index: Size) -> Extent {
  start = passages[..index].sum(passage => passage.draft_size())
  Extent { start, end: start + passages[index].draft_size() }
}

fn move_back(passages: [Passage], draft: Str, number: Int, breaks: LineBreak) -> Revision {
  var origin: (Size, Padding)? = none, arrival: (Extent, Text)? = none
  for index, passage in passages {
    if passage is :moved_away(_, padding, other) and other == number {
      origin = (place_of(passages, index).start, padding)
    }

    if passage is :moved_here(parts, _, other) and other == number {
      arrival = (place_of(passages, index), spans.draft_text(parts))
    }
  }

  (home, padding) = origin else panic("a move has two ends")
  (place, sentence) = arrival else panic("a move has two ends")
  without = splice(draft, place, "").text
  insert_sentence(
    without,
    if home > place.start { home - place.size() } else { home },
    sentence,
    padding,
    breaks,
  )
}

// Inserts a sentence, with wider gaps if it would otherwise run into a neighbor, as a heading
// would.
pub fn insert_sentence(
  draft: Str,
  at: Size,
  sentence: Str,
  padding: Padding,
  breaks: LineBreak,
) -> Revision {
  require sentences.is_one(sentence)

  for before in [padding.before[..], " ", breaks.blank_line] {
    for after in [padding.after[..], " ", breaks.blank_line] {
      text = draft[..at] + before + sentence + after + draft[at..]
      start = at + before.size
      if sentences.split(text).has(Extent { start, end: start + sentence.size }) {
        return Revision { text, caret: start }
      }
    }
  }

  panic("a blank line always ends a sentence")
}

fn splice(draft: Str, place: Extent, replacement: Str) -> Revision {
  Revision { text: draft[..place.start] + replacement + draft[place.end..], caret: place.start }
}

// Counts the changes of each kind, as in "2 reworded, 1 moved".
pub fn summary(passages: [Passage]) -> Text {
  kinds = list(passages).map(change => change.kind(passages))
  if kinds.is_empty() { return "no changes" }
  Kind.all
    .filter(kind => kinds.has(kind))
    .map(kind => "{kinds.count(each => each == kind)} {kind.name}")
    .join(", ")
}
