// Reads a statement back out of the comparison.
import ./comparison { Passage, Version }
import ./extent { Extent }
import ./gaps
import ./quotes
import ./sentences { Sentence }

// `places` says where each passage's own text is, without its padding.
pub data Statement { text: Text, places: List<Extent>, sentences: List<Extent> }

pub fn Statement.new(
  passages: [Passage],
  version: Version,
  straightens: Bool = false,
) -> Statement {
  var text = "", places = List<Extent>()
  for passage in passages {
    written = passage.text_in(version)
    padded = if straightens { quotes.straighten(written) } else { written }
    places.push(gaps.trimmed(padded).moved_by(text.size))
    text += padded
  }

  Statement { sentences: sentences.split(text), text, places }
}

pub fn Statement.with_gaps(self) -> List<Sentence> { sentences.with_gaps(@text, @sentences) }

pub fn Statement.sentences_before(self, passage: Size) -> Size {
  @sentences.partition_point(sentence => sentence.start < @places[passage].start)
}
