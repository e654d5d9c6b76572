// Finds wording that was only split or joined. That moves the ends of clauses, and can pass one to
// another pair, so grading it would set terms against each other that both stayed as they were.
import unicode
import ./words

// Whether the words of `one` that `other` still has, apart from joints, are in the same order
// there. So a part may have gained a subject, or lost a word such as "whereas".
pub fn keeps_order(one: [Text], other: [Text]) -> Bool {
  claim if without_joints(one) == without_joints(other) { result }

  in_other = without_joints(other)
  present = Set.of(in_other)
  var at: Size = 0
  for index, word in without_joints(one) {
    invariant if without_joints(one) == in_other { at == index }

    if present.has(word) { at += (in_other[at..].find(word) else return false) + 1 }
  }

  true
}

pub fn without_joints(keys: [Text]) -> List<Text> {
  keys.filter(key => words.has_word(key) and not words.is_joint(key)).map(key => key.lower_ascii())
}

// A quick test of the changed sentences' wordings, which spares most edits a search for rows.
pub fn may_be_regrouped(last: [Text], draft: [Text]) -> Bool {
  may_run_on(last, draft) or may_run_on(draft, last) or Set.of(last).has_any(Set.of(draft))
}

// Whether one of these wordings begins or ends with a word that one of `others` runs on past.
fn may_run_on(wordings: [Text], others: [Text]) -> Bool {
  var firsts = Set<Text>(), finals = Set<Text>()
  for one in wordings {
    firsts.add(one.cut(' ').0)
    finals.add(one.words().last() else continue)
  }

  others.any(other => {
    var previous: Str? = none
    for word in other.words() {
      if previous is some(front) and (finals.has(front) or firsts.has(word)) { return true }
      previous = word
    }

    false
  })
}

// Leaves out case, punctuation and joints. This may read every sentence for each key, which
// `words.keys` would be too slow for.
pub fn wording(text: Str) -> Text {
  folded = unicode.fold_simple(text) + " "
  var found = "", start: Size = 0
  for (at, char) in unicode.char_indices(folded) {
    if unicode.is_letter(char) or unicode.is_digit(char) { continue }
    if start < at and not words.is_joint(folded[start..at]) {
      found.add(folded[start..at])
      found.push(' ')
    }

    start = at + char.utf8_size()
  }

  found
}
