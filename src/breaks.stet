// Finds the breaks between the parts of a split or a join, and the joint that stands for one in the
// whole.
import unicode
import ./extent { Extent }
import ./sentences
import ./words

// The stop and the spacing between two parts. `closing` is any quotes, brackets and footnote's mark
// that come between those.
pub data Break { extent: Extent, closing: Text }

// One side of a pair. `words` has the words and punctuation marks that aren't in a break.
pub data Wording { text: Str, words: List<Extent> = [], breaks: List<Break> = [] }

pub fn Wording.new(text: Str) -> Wording {
  from text

  var wording = Wording { text }
  parts = sentences.split(text)
  for index, part in parts {
    sentence = part.text_in(text)
    var own = words.split(sentence)
    if parts.get(index + 1) is some(next) {
      stop = sentences.stop(sentence)
      own.retain(word => word.end <= stop.start)
      extent = Extent { start: part.start + (own.last()?.end else 0), end: next.start }
      wording.breaks.push(Break { extent, closing: sentence[stop.end..] })
    }

    wording.words += own.map(word => word.moved_by(part.start))
  }

  wording
}

pub fn Wording.pieces(self) -> List<Str> { @words.map(word => word.text_in(@text)) }

// Returns the word after each break, with its case folded.
pub fn Wording.openers(self) -> List<Text> {
  @breaks.filter_map(one => {
    next = try @words.get(@words.partition_point(word => word.start < one.extent.end))
    unicode.fold_simple(next.text_in(@text))
  })
}

// Returns the words, with the case folded in those that are among `openers`.
pub fn Wording.folding(self, openers: Set<Text>) -> List<Text> {
  @pieces().map(word => {
    folded = unicode.fold_simple(word)
    if openers.has(folded) { folded } else { word }
  })
}

pub fn Wording.breaks_in(self, extent: Extent) -> [Break] {
  rest = @breaks[@breaks.partition_point(one => one.extent.end <= extent.start)..]
  rest[..rest.partition_point(one => one.extent.start < extent.end)]
}

// What the whole has for a break, with the spacing on both sides. If the break's next word only
// changed case, `extent` has that too, and `next_size` is its size after the break.
pub data Joint { extent: Extent, next_size: Size = 0, has_closing: Bool }

// Returns the joint in `whole`, if it has just one. That's the other side of this break's change,
// and `following` is what the change has after the break.
pub fn Break.joint_in(self, whole: Str, following: Str) -> Joint? {
  found = words.split(whole, is_sentence: false)
  pieces = found.map(word => word.text_in(whole))
  first = try pieces.find_where(is_joining)
  end = (try pieces.find_last_where(is_joining)) + 1

  // The break's closing may stand in the joint, before it or after it, as in `"strong," and`.
  extra = words.split(@closing, is_sentence: false).size
  with_closing = [(first, end), (first - extra, end), (first, end + extra)].first_where(
    ((from, to)) => {
      from >= 0 and to <= pieces.size and besides_joints(pieces[from..to]) == @closing
    }
  )

  if with_closing is none and not pieces[first..end].all(is_joining) { return none }

  (from, to) = with_closing else (first, end)
  start = found.get(from - 1)?.end else 0
  rest = found.get(to)?.start else whole.size
  joint = Joint { extent: Extent { start, end: rest }, has_closing: with_closing is not none }
  next = through_first_word(following) else return joint
  if through_first_word(whole[rest..]) is some(word) and is_same_word(word, next) {
    Joint { ..joint, extent: Extent { start, end: rest + word.size }, next_size: next.size }
  } else if pieces[first..end].any(word => is_same_word(word, next)) {
    Joint { ..joint, extent: Extent { start, end: found[to - 1].end }, next_size: next.size }
  } else {
    joint
  }
}

// Whether putting back just this could run two words together, as the "but" of "strong—but" would.
pub fn Joint.could_run_on(self, whole: Str) -> Bool {
  whole[@extent.start].is_letter() or (@next_size == 0 and whole[@extent.end - 1].is_letter())
}

fn is_joining(piece: Str) -> Bool { words.is_joint(piece.lower_ascii()) }

fn besides_joints(pieces: [Str]) -> Text { pieces.filter(piece => not is_joining(piece)).join("") }

// This includes any quote or bracket that opens before the word.
fn through_first_word(text: Str) -> Str? {
  found = words.split(text, is_sentence: false)
  text[..(try found.first_where(word => words.has_word(word.text_in(text)))).end]
}

fn is_same_word(one: Str, other: Str) -> Bool {
  unicode.fold_simple(one) == unicode.fold_simple(other)
}
