// Reads a pair of sentences for grading.
import ./chains { Stayed }
import ./clauses { Clause, Match }
import ./comparison { Passage }
import ./qualifiers
import ./scales { Scale }
import ./sides { Side }
import ./spans
import ./terms { Use }
import ./tone_rule

// The keys of both sides, which of their clauses match, and which of their terms stayed as they
// were while sentences were split and joined.
pub data Pair { last: List<Text>, draft: List<Text>, matches: List<Match>, stayed: Stayed }

pub fn pair_of(passage: Passage, scales: [Scale], stayed: Stayed) -> Pair {
  require passage is :kept(_) | :moved_here(..)
  claim if spans.are_unchanged(passage.spans()) { tone_rule.is_pair_right([], scales, result) }

  proof spans.unchanged_sides_are_alike(passage.spans())
  (before, after) = (sides.to_grade(passage, :last), sides.to_grade(passage, :draft))
  (last, draft) = (before.keys(), after.keys())
  matches = clauses.matches(clauses_of(before, last, scales), clauses_of(after, draft, scales))
  Pair { last, draft, matches, stayed }
}

// Each part has clauses of its own.
fn clauses_of(side: Side, keys: [Text], scales: [Scale]) -> List<Clause> {
  var found = List<Clause>()
  for part in side.parts {
    own = keys[part.words.start..part.words.end]
    in_terms = scales.flat_map(scale => terms.uses_of(scale, own)).map(use => use.words)
    for clause in take clauses.split(part.bytes.text_in(side.text), own, in_terms) {
      found.push(Clause { words: clause.words.moved_by(part.words.start), topic: clause.topic })
    }
  }

  found
}

pub fn Pair.is_exchange(self, from: Use, to: Use, scales: [Scale]) -> Bool {
  qualifiers.is_exchange(scales, from.phrase(@last), to.phrase(@draft))
}

pub fn Pair.are_both_matched(self, from: Use, to: Use) -> Bool {
  @matches.any(both => from.is_in(both.last)) and @matches.any(both => to.is_in(both.draft))
}
