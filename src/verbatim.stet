// Finds wording that was only split or joined. That moves the ends of clauses, and can pass one to
// another pair, so grading it would set terms against each other that both stayed as they were.
import unicode
import ./comparison { Passage }
import ./spans
import ./words

// Whether the words of the whole that the parts still have, apart from joints, are in the same
// order there. So a part may have gained a subject, or lost a word such as "whereas".
pub fn keeps_order(whole: [Text], parts: [Text]) -> Bool {
  claim if without_joints(whole) == without_joints(parts) { result }

  in_parts = without_joints(parts)
  present = Set.of(in_parts)
  var at: Size = 0
  for index, word in without_joints(whole) {
    invariant if without_joints(whole) == in_parts { at == index }

    if present.has(word) { at += (in_parts[at..].find(word) else return false) + 1 }
  }

  true
}

pub fn without_joints(keys: [Text]) -> List<Text> {
  keys.filter(key => words.has_word(key) and not words.is_joint(key)).map(key => key.lower_ascii())
}

// Says, for each passage, whether it's one of several in a row that together have the same words in
// both statements, so that only the ends of their sentences moved.
pub fn find(passages: [Passage]) -> List<Bool> {
  claim every at, is_found in result {
    if is_found {
      is_in_equal_run(last_wordings(passages), draft_wordings(passages), at)
    }
  }

  in_equal_runs(last_wordings(passages), draft_wordings(passages))
}

fn in_equal_runs(last: [Text], draft: [Text]) -> List<Bool> {
  require last.size == draft.size
  claim result.size == last.size
  claim every at, is_found in result {
    if is_found { is_in_equal_run(last, draft, at) }
  }

  var found = List.filled(last.size, false), before = List<u8>(), after = List<u8>()

  // A run ends where the draft is as far ahead as it was at the start. So for each lead, this has
  // the latest passage that started with it, and how much of `before` there was by then.
  var starts = Map<Int, (Size, Size)>()
  for index in 0..last.size {
    invariant before == joined(last[..index]) and after == joined(draft[..index])

    invariant every ahead, place in starts {
      place.0 < index
        and place.1 == joined(last[..place.0]).size
        and place.1 + ahead == joined(draft[..place.0]).size
    }

    starts[after.size - before.size] = (index, before.size)
    before.extend(last[index])
    after.extend(draft[index])

    lead = after.size - before.size
    (start, offset) = starts.get(lead) else continue
    if start < index and before[offset..] == after[offset + lead..] {
      prove is_equal_run(last, draft, start, index + 1)
      for inside in start..index + 1 { found[inside] = true }
    }
  }

  found
}

spec fn is_in_equal_run(last: [Text], draft: [Text], at: Int) -> Bool {
  any start in 0..at + 1 {
    any end in at + 1..last.size + 1 { is_equal_run(last, draft, start, end) }
  }
}

spec fn is_equal_run(last: [Text], draft: [Text], start: Int, end: Int) -> Bool {
  0 <= start < end - 1
    and end <= min(last.size, draft.size)
    and joined(last[start..end]) == joined(draft[start..end])
}

spec fn joined(texts: [Text]) -> [u8] { texts.flat_map(text => text.bytes) }

fn last_wordings(passages: [Passage]) -> List<Text> {
  passages.map(passage => match passage {
    :kept(parts) => wording(spans.last_text(parts))
    :removed(text, _) | :moved_away(text, ..) => wording(text)
    :spacing(_) | :added(..) | :moved_here(..) => ""
  })
}

fn draft_wordings(passages: [Passage]) -> List<Text> {
  passages.map(passage => match passage {
    :kept(parts) | :moved_here(parts, ..) => wording(spans.draft_text(parts))
    :added(text, _) => wording(text)
    :spacing(_) | :removed(..) | :moved_away(..) => ""
  })
}

// Leaves out case, punctuation and joints. This reads every sentence for each key, which
// `words.keys` would be too slow for.
fn wording(text: Str) -> Text {
  folded = unicode.fold_simple(text) + " "
  var found = "", start: Size = 0
  for (at, char) in unicode.char_indices(folded) {
    if unicode.is_letter(char) or unicode.is_digit(char) { continue }
    if start < at and not words.is_joint(folded[start..at]) {
      found.add(folded[start..at])
      found.push(' ')
    }

    start = at + char.utf8_size()
  }

  found
}
