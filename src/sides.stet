// Numbers the words of one *side* of a pair, which is a sentence or the parts of a split or a join.
// Terms, clauses and shifts all say where they are by these numbers.
import ./comparison { Passage, Version }
import ./extent { Extent }
import ./quotes
import ./sentences
import ./words

// One sentence: its place in its side's text, and among its side's words.
pub data Part { bytes: Extent, words: Extent }

// A break between parts counts as an empty word. No term has one, so none runs across a break.
pub data Side { text: Text, words: List<Extent>, parts: List<Part> }

pub fn Side.new(take text: Text) -> Side {
  var all = List<Extent>(), parts = List<Part>()
  for index, bytes in sentences.split(text) {
    if index > 0 { all.push(Extent { start: bytes.start, end: bytes.start }) }

    start = all.size
    all += words.split(bytes.text_in(text)).map(word => word.moved_by(bytes.start))
    parts.push(Part { bytes, words: Extent { start, end: all.size } })
  }

  Side { text, words: all, parts }
}

// A side is graded with its marks straight, which leaves each word its number.
pub fn to_grade(passage: Passage, version: Version) -> Side {
  Side(quotes.straighten(passage.side(version)))
}

pub fn Side.keys(self) -> List<Text> { @words.map(word => words.key(word.text_in(@text))) }

pub fn Side.part_with(self, word: Size) -> Part {
  @parts[@parts.partition_point(part => part.words.end <= word)]
}
