// Merely *regrouping* sentences, by ending them at other places or changing their joints, gives no
// shift. It could make one up in two ways, so grading asks two questions.
//
// Within a pair, it moves the ends of clauses, and then the wrong ones may match. `keeps_order`
// catches that from the pair alone, however many words came or went, and is proved to where none
// did. It's no help unless both sides have the same terms.
//
// It can also pass a clause to another pair, where its term would be set against a stranger.
// `has_stayed` catches that, term by term, from what chains.stet found in the whole statements. But
// that search gives up on a sentence that gained or lost half of its words.
import ./pairs { Pair }
import ./scales { Scale }
import ./terms { Use }
import ./words

// Whether the words that both sides have are in the same order. This needn't be a split or a join,
// since other joints move the ends of clauses too.
pub fn keeps_order(pair: Pair) -> Bool {
  is_in_order(pair.last, pair.draft) or is_in_order(pair.draft, pair.last)
}

// Whether one of the two stayed as it was. Even then the step is a real one, if the other's clause
// was regraded in just that way.
pub fn has_stayed(pair: Pair, scale: Scale, from: Use, to: Use) -> Bool {
  (from.has_any(pair.stayed.last) or to.has_any(pair.stayed.draft))
    and not pair.stayed.regradings.has((scale.terms[from.term].text, scale.terms[to.term].text))
}

// Whether the words of `one` that `other` still has, apart from joints, are in the same order
// there. So a part may have gained a subject, or lost a word such as "whereas".
fn is_in_order(one: [Text], other: [Text]) -> Bool {
  claim if without_joints(one) == without_joints(other) { result }

  in_other = without_joints(other)
  present = Set.of(in_other)
  var at: Size = 0
  for index, word in without_joints(one) {
    invariant if without_joints(one) == in_other { at == index }

    if present.has(word) { at += (in_other[at..].find(word) else return false) + 1 }
  }

  true
}

pub fn without_joints(keys: [Text]) -> List<Text> {
  keys.filter(key => words.has_word(key) and not words.is_joint(key)).map(key => key.lower_ascii())
}
