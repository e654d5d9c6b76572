// A shift in tone: how it's drawn, and where its new term is in the draft.
import ./comparison { Passage }
import ./extent { Extent }
import ./scales { Scale }
import ./sides { Side }

// Each field is a position. `from` and `to` are among the scale's terms, and `word` is where the
// new term starts in the draft's `Side`.
pub data Shift { passage: Size, scale: Size, from: Size, to: Size, word: Size }

pub fn Shift.grades(self, scales: [Scale]) -> (Size, Size) {
  (scales[@scale].terms[@from].grade, scales[@scale].terms[@to].grade)
}

pub fn Shift.is_stronger(self, scales: [Scale]) -> Bool {
  claim result == (scales[@scale].terms[@to].grade > scales[@scale].terms[@from].grade)

  (from, to) = @grades(scales)
  to > from
}

pub fn Shift.arrow(self, scales: [Scale]) -> Char {
  claim result
    == if scales[@scale].terms[@to].grade > scales[@scale].terms[@from].grade { '▲' } else { '▼' }

  if @is_stronger(scales) { '▲' } else { '▼' }
}

// Draws the scale's grades, with a ring at the old one and a disc at the new, as in "··○─●·".
pub fn Shift.ladder(self, scales: [Scale]) -> Text {
  (from, to) = @grades(scales)
  var ladder = ""
  for synonyms in scales[@scale].terms.chunks_by(term => term.grade) {
    ladder.add(match synonyms[0].grade {
      grade if grade == from => "○"
      grade if grade == to => "●"
      grade if min(from, to) < grade < max(from, to) => "─"
      else => "·"
    })
  }

  ladder
}

pub fn Shift.wording(self, scales: [Scale]) -> Text {
  "{scales[@scale].terms[@from].text} → {scales[@scale].terms[@to].text}"
}

// Where a word starts among the draft's side of its passage's spans, and the part that has it.
pub data Location { offset: Size, sentence: Extent }

// Returns where each shift's new term is.
pub fn locations(found: [Shift], passages: [Passage]) -> List<Location> {
  var located = List<Location>()
  for in_passage in found.chunks_by(shift => shift.passage) {
    side = Side(passages[in_passage[0].passage].side(:draft))
    located += in_passage.map(shift => Location {
      offset: side.words[shift.word].start,
      sentence: side.part_with(shift.word).bytes,
    })
  }

  located
}
