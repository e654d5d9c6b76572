// Finds wording that was only split or joined. That moves the ends of clauses, and can pass one to
// another pair, so grading it would set terms against each other that both stayed as they were.
import ./words

// Whether the words of the whole that the parts still have, apart from joints, are in the same
// order there. So a part may have gained a subject, or lost a word such as "whereas".
pub fn keeps_order(whole: [Text], parts: [Text]) -> Bool {
  in_parts = without_joints(parts)
  present = Set.of(in_parts)
  var at: Size = 0
  for word in without_joints(whole) {
    if present.has(word) { at += (in_parts[at..].find(word) else return false) + 1 }
  }

  true
}

pub fn without_joints(keys: [Text]) -> List<Text> {
  keys.filter(key => words.has_word(key) and not words.is_joint(key)).map(key => key.lower_ascii())
}
