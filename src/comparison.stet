// The comparison of two statements, which the screen, the export and the shifts in tone all read.
import ./extent { Extent }
import ./gaps
import ./moves
import ./outline
import ./quotes { Straightened, straight }
import ./spans { Span }

pub type Version = last | draft

// The white space that comes and goes with a sentence.
pub data Padding { before: Text, after: Text }

pub fn Padding.around(self, text: Str) -> Text { @before + text + @after }
fn Padding.size(self) -> Size { @before.size + @after.size }

// A moved sentence appears twice, with the same number. Its words are compared where it is now.
// The parts of a split or a join are in one passage, with the spacing between them.
pub type Passage =
  | spacing(List<Span>)
  | kept(List<Span>)
  | removed(Text, Padding)
  | added(Text, Padding)
  | moved_away(Text, Padding, number: Int)
  | moved_here(List<Span>, Padding, number: Int)

// Returns the spans of a passage that both statements have. Others have none.
pub fn Passage.spans(self) -> [Span] {
  match self {
    :spacing(parts) | :kept(parts) | :moved_here(parts, ..) => parts
    :removed(..) | :added(..) | :moved_away(..) => []
  }
}

// Returns all that this passage has of one statement.
pub fn Passage.text_in(self, version: Version) -> Text {
  match (self, version) {
    (:spacing(parts) | :kept(parts), :last) => spans.last_text(parts)
    (:spacing(parts) | :kept(parts), :draft) => spans.draft_text(parts)
    (:removed(text, padding) | :moved_away(text, padding, _), :last) => padding.around(text)
    (:added(text, padding), :draft) => padding.around(text)
    (:moved_here(parts, padding, _), :draft) => padding.around(spans.draft_text(parts))
    (:added(..) | :moved_here(..), :last) | (:removed(..) | :moved_away(..), :draft) => ""
  }
}

// Returns the wording that's compared in this passage, without padding. A move has both of its
// sides where it arrived, and none where it left.
pub fn Passage.side(self, version: Version) -> Text {
  match (self, version) {
    (:removed(text, _), :last) | (:added(text, _), :draft) => text
    (_, :last) => spans.last_text(@spans())
    (_, :draft) => spans.draft_text(@spans())
  }
}

// Returns how many bytes of the draft this passage has before its spans.
pub fn Passage.indent(self) -> Size {
  if self is :moved_here(_, padding, _) { padding.before.size } else { 0 }
}

// Returns how many bytes of the draft this passage covers.
pub fn Passage.draft_size(self) -> Size {
  claim result == in_draft(self).size

  match self {
    :spacing(parts) | :kept(parts) => spans.draft_size(parts)
    :removed(..) | :moved_away(..) => 0
    :added(text, padding) => padding.size() + text.size
    :moved_here(parts, padding, _) => padding.size() + spans.draft_size(parts)
  }
}

pub spec fn last_of(passages: [Passage]) -> [u8] { passages.flat_map(passage => in_last(passage)) }

pub spec fn draft_of(passages: [Passage]) -> [u8] {
  passages.flat_map(passage => in_draft(passage))
}

spec fn in_last(passage: Passage) -> [u8] {
  match passage {
    :spacing(parts) | :kept(parts) => spans.last_of(parts)
    :removed(text, padding) | :moved_away(text, padding, _) => padded(text, padding)
    :added(..) | :moved_here(..) => []
  }
}

pub spec fn in_draft(passage: Passage) -> [u8] {
  match passage {
    :spacing(parts) | :kept(parts) => spans.draft_of(parts)
    :removed(..) | :moved_away(..) => []
    :added(text, padding) => padded(text, padding)
    :moved_here(parts, padding, _) => padded(spans.draft_of(parts), padding)
  }
}

pub spec fn padded(text: [u8], padding: Padding) -> [u8] {
  padding.before.bytes + text + padding.after.bytes
}

pub spec fn shows_no_change(passages: [Passage]) -> Bool {
  every passage in passages {
    passage is :spacing(_) | :kept(_) and spans.are_unchanged(passage.spans())
  }
}

proof fn only_style_goes_unshown(passages: [Passage]) {
  claim if shows_no_change(passages) { straight(last_of(passages)) == straight(draft_of(passages)) }

  final = passages.last() else return
  front = passages[..passages.size - 1]
  only_style_goes_unshown(front)
  spans.unchanged_sides_are_alike(final.spans())
  quotes.straight_join(last_of(front), spans.last_of(final.spans()))
  quotes.straight_join(draft_of(front), spans.draft_of(final.spans()))
}

// Returns the passages of both statements, in reading order.
pub fn compare(last: Str, draft: Str) -> List<Passage> uses nothing {
  // Both statements can be rebuilt exactly.
  claim last_of(result) == last and draft_of(result) == draft

  // It shows a change just when the texts differ in more than the style of their marks.
  claim shows_no_change(result) == (straight(last) == straight(draft))

  // A moved sentence is compared with the one that left. That's checked on every call, since the
  // pairing rests on a diff that isn't proved.
  claim moves.are_whole(result)

  // The outline is of the straight texts, so its sizes and these positions count their bytes.
  (before, after) = (Straightened(last), Straightened(draft))
  var passages = List<Passage>(), last_at: Size = 0, draft_at: Size = 0
  for step in outline.steps(before.text, after.text) {
    invariant last_at <= before.text.size and draft_at <= after.text.size
    invariant last_of(passages) == last.bytes[..before.offsets[last_at]]
    invariant draft_of(passages) == draft.bytes[..after.offsets[draft_at]]
    invariant if before.text == after.text { last_at == draft_at and shows_no_change(passages) }

    passages.push(match step.role {
      :spacing | :kept => {
        parts = spans.compare(
          advance(before, edit last_at, step.last_size),
          advance(after, edit draft_at, step.draft_size),
        )
        if step.role is :kept { :kept(parts) } else { :spacing(parts) }
      }
      :removed => {
        (text, padding) = unpad(advance(before, edit last_at, step.last_size))
        :removed(text, padding)
      }
      :added => {
        (text, padding) = unpad(advance(after, edit draft_at, step.draft_size))
        :added(text, padding)
      }
      :moved_away(number) => {
        (text, padding) = unpad(advance(before, edit last_at, step.last_size))
        :moved_away(text, padding, number)
      }
      :moved_here(number, original) => {
        (text, padding) = unpad(advance(after, edit draft_at, step.draft_size))
        :moved_here(spans.compare(before.as_written(original), text), padding, number)
      }
    })
  }

  if last_at < before.text.size or draft_at < after.text.size { panic("the outline stops short") }
  if not moves.check(passages) { panic("the ends of a move don't match") }
  proof only_style_goes_unshown(passages)
  passages
}

fn advance(statement: Straightened, edit at: Size, size: Size) -> Str {
  from statement

  at += size
  statement.as_written(Extent { start: at - size, end: at })
}

pub fn unpad(text: Str) -> (Text, Padding) {
  claim padded(result.0, result.1) == text

  Extent { start, end } = gaps.trimmed(text)
  (text[start..end], Padding { before: text[..start], after: text[end..] })
}
