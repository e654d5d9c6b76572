// Finds the sections that both statements have, by their headings.
import ./extent { Extent }
import ./gaps
import ./sentences { Sentence }

// The positions of a section's sentences in each statement, from its heading on.
pub data Section { last: Extent, draft: Extent }

// Returns them in the last statement's order. The first is what comes before any heading.
pub fn find(last: [Sentence], draft: [Sentence]) -> List<Section> {
  (in_last, in_draft) = (titles(last), titles(draft))
  headings = in_last.filter_map((title, at) => (at, try in_draft.get(title)))
  last_ends = headings.map(heading => heading.0) + [last.size]
  draft_ends = headings.map(heading => heading.1).sorted() + [draft.size]

  var found = List<Section>()
  for index, (last_start, draft_start) in [(0, 0)] + headings {
    place = if index == 0 { 0 } else { draft_ends.partition_point(end => end <= draft_start) }
    found.push(Section {
      last: Extent { start: last_start, end: last_ends[index] },
      draft: Extent { start: draft_start, end: draft_ends[place] },
    })
  }

  found
}

// Whether this sentence has no stop, and is a paragraph by itself.
pub fn is_title(statement: [Sentence], at: Size) -> Bool {
  starts_paragraph(statement, at)
    and starts_paragraph(statement, at + 1)
    and sentences.stop(statement[at].text).size() == 0
}

fn starts_paragraph(statement: [Sentence], at: Size) -> Bool {
  at == 0 or at == statement.size or gaps.has_blank_line(statement[at].gap)
}

// Returns the position of each title that's in the statement just once.
fn titles(statement: [Sentence]) -> Map<Text, Size> {
  var found = Map<Text, Size>(), repeated = Set<Text>()
  for at, sentence in statement {
    if is_title(statement, at) { found[sentence.text] = at }
  }

  for at, sentence in statement {
    if found.get(sentence.text) is some(other) and other != at { repeated.add(sentence.text) }
  }

  found.retain((title, _) => not repeated.has(title))
  found
}
