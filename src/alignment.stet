// Lines up the words of two runs of sentences, wherever those sentences end.
import diff
import ./extent { Extent }

// `words` are ids, which are equal for the same word. `sentences` says which one each is in.
pub data Run { words: List<Size> = [], sentences: List<Size> = [] }

// A kept word's position in each run.
pub data Tie { last: Size, draft: Size }

// Sentences of each run whose words line up, as far as both end one together. It has a new end if
// either has several.
pub data Row { ties: List<Tie>, has_new_end: Bool = false }

// `gone` and `come` have each run's words that aren't kept.
pub data Alignment { rows: List<Row>, gone: Set<Size>, come: Set<Size> }

pub fn align(last: Run, draft: Run) -> Alignment {
  all = ties(last, draft)
  var rows = List<Row>()
  for index, tie in all {
    previous = all.get(index - 1) else tie
    old_ends = last.sentences[previous.last] != last.sentences[tie.last]
    new_ends = draft.sentences[previous.draft] != draft.sentences[tie.draft]
    if index == 0 or (old_ends and new_ends) { rows.push(Row { ties: [] }) }

    edit row = rows[rows.size - 1]
    row.ties.push(tie)
    if old_ends != new_ends { row.has_new_end = true }
  }

  Alignment {
    rows,
    gone: last.without(all.map(tie => tie.last)),
    come: draft.without(all.map(tie => tie.draft)),
  }
}

// Returns each place where the row differs, as the positions of each run's words there. A sentence
// that has no tie is left out, even in the middle of the row.
pub fn Row.gaps(self, last: Run, draft: Run) -> List<(List<Size>, List<Size>)> {
  gone = last.around(@ties.map(tie => tie.last))
  come = draft.around(@ties.map(tie => tie.draft))
  var found = List<(List<Size>, List<Size>)>()
  for at in 0..gone.size {
    if gone[at].size + come[at].size > 0 { found.push((gone[at], come[at])) }
  }

  found
}

// Returns the ties, which are in order in both runs. A sentence that keeps too few of its words
// only matched by chance, and has none.
fn ties(last: Run, draft: Run) -> List<Tie> {
  var in_last = List<Size>(), in_draft = List<Size>()
  for change in diff.items(last.words, draft.words) {
    :same(before, after) = change else continue
    in_last.push(before)
    in_draft.push(after)
  }

  last.close_up(edit in_last, in_draft.map(at => draft.sentences[at]))
  draft.close_up(edit in_draft, in_last.map(at => last.sentences[at]))

  (old_ones, new_ones) = (last.mostly_kept(in_last), draft.mostly_kept(in_draft))
  List.filled_by(in_last.size, at => Tie { last: in_last[at], draft: in_draft[at] }).filter(tie => {
    old_ones.has(last.sentences[tie.last]) and new_ones.has(draft.sentences[tie.draft])
  })
}

// The diff may take a word from the sentence next door, where that has the same one. So words that
// are together in the other run, whose sentences are `opposite`, are brought together here if they
// can be.
fn Run.close_up(self, edit kept: [Size], opposite: [Size]) {
  for at in 1..kept.size {
    if opposite[at - 1] == opposite[at] { kept[at] = @copy_beside(kept[at], kept[at - 1]) }
  }

  for at in reverse 1..kept.size {
    if opposite[at - 1] == opposite[at] { kept[at - 1] = @copy_beside(kept[at - 1], kept[at]) }
  }
}

// Looks for the word at `position` on the way there from `neighbor`, in that one's sentence.
fn Run.copy_beside(self, position: Size, neighbor: Size) -> Size {
  step = (position - neighbor).sign()
  var at: Size = neighbor + step
  while at != position and @sentences[at] == @sentences[neighbor] {
    if @words[at] == @words[position] { return at }
    at += step
  }

  position
}

// Returns the sentences that keep more than half of their words, or all but one.
fn Run.mostly_kept(self, kept: [Size]) -> Set<Size> {
  var found = Set<Size>()
  for own in kept.chunks_by(at => @sentences[at]) {
    sentence = @sentences[own[0]]
    size = @sentence_around(own[0]).size()
    if 2 * own.size > size or own.size == size - 1 { found.add(sentence) }
  }

  found
}

fn Run.sentence_around(self, position: Size) -> Extent {
  Extent {
    start: @sentences.partition_point(other => other < @sentences[position]),
    end: @sentences.partition_point(other => other <= @sentences[position]),
  }
}

fn Run.without(self, kept: [Size]) -> Set<Size> {
  var found = Set<Size>(), start: Size = 0
  for end in kept + [@words.size] {
    found.extend(@words[start..end])
    start = end + 1
  }

  found
}

fn Run.around(self, kept: [Size]) -> List<List<Size>> {
  own = Set.of(kept.map(at => @sentences[at]))
  var found: List<List<Size>> = [[]]
  for at in @sentence_around(kept[0]).start..@sentence_around(kept[kept.size - 1]).end {
    if kept.get(found.size - 1) == at {
      found.push([])
    } else if own.has(@sentences[at]) {
      found[found.size - 1].push(at)
    }
  }

  found
}
