// Finds the terms that stayed as they were while the sentences around them were regrouped.
// regrouped.stet says why. The words of both statements are read and lined up into chains of
// sentences, each chain is judged, and the terms of those that pass are recorded.
import ./alignment { Alignment, Chain, Mismatch }
import ./comparison { Passage }
import ./prefilter
import ./reading { Reading, Word, is_read_right }
import ./scales { Scale }
import ./stayed_rule { are_possible, may_have_stayed }

// What the chains say of a pair's terms. `last` and `draft` have the words of those that stayed, by
// their numbers in each `Side`. `regradings` has each old term with the new one in its place.
pub data Stayed {
  last: Set<Size> = Set(),
  draft: Set<Size> = Set(),
  regradings: Set<(Text, Text)> = Set(),
}

// Returns one for each passage.
pub fn stayed_terms(passages: [Passage], scales: [Scale]) -> List<Stayed> {
  claim result.size == passages.size

  // The other statement has each term that stayed.
  claim are_possible(result, passages, scales)

  var found = List.filled(passages.size, Stayed {})
  wanted = prefilter.passages_to_read(passages) else return found
  reading = Reading(passages, wanted, scales)
  for aligned in alignment.line_up(reading) {
    // Regrouping one chain can leave the sentences of the others wrongly paired too.
    if not aligned.chains.any(chain => is_regrouped(chain, reading)) { continue }

    for chain in aligned.chains {
      edits = chain.mismatches.map(mismatch => Edit(mismatch, reading))
      if may_change_subject(edits, aligned) { continue }
      for tie in chain.ties {
        (before, after) = (reading.last[tie.last], reading.draft[tie.draft])
        record_kept(edit found, before, after)
        proof same_terms_stayed(passages, scales, before, after)
      }

      for one in edits { record_regradings(edit found, one) }
    }
  }

  found
}

fn is_regrouped(chain: Chain, reading: Reading) -> Bool {
  chain.has_new_end
    or chain.ties.any(tie => reading.last[tie.last].joint != reading.draft[tie.draft].joint)
}

// The words that went and came at one of a chain's mismatches.
type Edit { gone: List<Word>, come: List<Word> }

fn Edit.new(mismatch: Mismatch, reading: Reading) -> Edit {
  Edit {
    gone: mismatch.last.map(at => copy reading.last[at]),
    come: mismatch.draft.map(at => copy reading.draft[at]),
  }
}

// Whether a term that lines up in a chain with these edits may now be about something else.
fn may_change_subject(edits: [Edit], aligned: Alignment) -> Bool {
  edits.any(one => one.has_a_graded_clause())
    or is_reordered(edits)
    or edits.any(one => one.trades_within(aligned))
}

// Whether a term came or went with other words, and not in exchange for a term.
fn Edit.has_a_graded_clause(self) -> Bool {
  terms_in(@gone).is_empty() != terms_in(@come).is_empty()
    and not plain_ids(@gone + @come).is_empty()
}

fn is_reordered(edits: [Edit]) -> Bool {
  plain_ids(edits.flat_map(one => one.gone)).has_any(plain_ids(edits.flat_map(one => one.come)))
}

// Whether one word replaced another, and either of them also went or came somewhere else.
fn Edit.trades_within(self, aligned: Alignment) -> Bool {
  (gone, come) = (plain_ids(@gone), plain_ids(@come))
  not gone.is_empty()
    and not come.is_empty()
    and (aligned.come.has_any(gone) or aligned.gone.has_any(come))
}

fn terms_in(all: [Word]) -> Set<Text> { Set.of(all.flat_map(word => word.terms)) }

fn plain_ids(all: [Word]) -> Set<Size> {
  Set.of(all.filter_map(word => if word.terms.is_empty() { word.id } else { none }))
}

fn record_kept(edit found: [Stayed], before: Word, after: Word) {
  require before.terms == after.terms  // A tie rests on a diff that isn't proved.

  if before.terms.is_empty() { return }
  found[before.passage].last.add(before.position)
  found[after.passage].draft.add(after.position)
}

fn record_regradings(edit found: [Stayed], one: Edit) {
  (gone, come) = (terms_in(one.gone), terms_in(one.come))
  for passage in Set.of((one.gone + one.come).map(word => word.passage)) {
    for from in gone {
      for to in come { found[passage].regradings.add((from, to)) }
    }
  }
}

proof fn same_terms_stayed(passages: [Passage], scales: [Scale], before: Word, after: Word) {
  require is_read_right(before, passages, :last, scales)
  require is_read_right(after, passages, :draft, scales)
  require before.terms == after.terms
  claim may_have_stayed(passages, passages[before.passage], :last, before.position, scales)
  claim may_have_stayed(passages, passages[after.passage], :draft, after.position, scales)
}
