// Lines up the words of the two statements, wherever their sentences end.
import diff
import ./extent { Extent }
import ./reading { Reading, Word }

// A kept word's position in each statement's part of the reading.
pub data Tie { last: Size, draft: Size }

// The positions of the words that each statement has between two ties, or at an end of their chain.
pub data Mismatch { last: List<Size>, draft: List<Size> }

// Sentences of each statement whose words line up, as far as both end one together. It has a new
// end if either has several. A sentence that has no tie is left out, even in a chain's middle.
pub data Chain { ties: List<Tie>, mismatches: List<Mismatch>, has_new_end: Bool }

// What one round found. `gone` and `come` have the ids of the words that aren't kept.
pub data Alignment { chains: List<Chain>, gone: Set<Size>, come: Set<Size> }

// Lines up each section, and then in further rounds the sentences that are left over. Those may
// have been passed by a longer one, or have changed section.
pub fn line_up(reading: Reading) -> List<Alignment> {
  var last = Pool { words: reading.last }, draft = Pool { words: reading.draft }
  var found =
    reading.sections.map(section => align(last.within(section.last), draft.within(section.draft)))
  for round in found { use_up(round, edit last, edit draft) }

  // Stopping once a round places under a quarter of the words keeps a shuffled statement quick.
  loop {
    waiting = last.left_over()
    round = align(waiting, draft.left_over())
    use_up(round, edit last, edit draft)
    found.push(round)
    if 4 * last.left_over().words.size >= 3 * waiting.words.size { return found }
  }
}

// One statement's words, and which of its sentences are already in a chain.
type Pool { words: [Word], used: Set<Size> = Set() }

fn use_up(round: Alignment, edit last: Pool, edit draft: Pool) {
  for chain in round.chains {
    for tie in chain.ties {
      last.used.add(last.words[tie.last].sentence)
      draft.used.add(draft.words[tie.draft].sentence)
    }
  }
}

fn Pool.within(self, sentences: Extent) -> Run {
  @unused(
    @words.partition_point(word => word.sentence < sentences.start),
    @words.partition_point(word => word.sentence < sentences.end),
  )
}

fn Pool.left_over(self) -> Run { @unused(0, @words.size) }

fn Pool.unused(self, start: Size, end: Size) -> Run {
  var run = Run {}
  for at in start..end {
    if @used.has(@words[at].sentence) { continue }
    run.words.push(@words[at].id)
    run.sentences.push(@words[at].sentence)
    run.in_reading.push(at)
  }

  run
}

// The words that one statement brings to a round, each with its id, its sentence and its position.
type Run { words: List<Size> = [], sentences: List<Size> = [], in_reading: List<Size> = [] }

fn align(last: Run, draft: Run) -> Alignment {
  all = ties(last, draft)
  var chains = List<Chain>(), start: Size = 0
  for index, tie in all {
    if all.get(index + 1) is some(next)
        and (last.are_together(tie.last, next.last) or draft.are_together(tie.draft, next.draft)) {
      continue
    }

    chains.push(Chain(all[start..=index], last, draft))
    start = index + 1
  }

  Alignment {
    chains,
    gone: last.without(all.map(tie => tie.last)),
    come: draft.without(all.map(tie => tie.draft)),
  }
}

// `own` has positions in these runs, and the chain has those in the reading.
fn Chain.new(own: [Tie], last: Run, draft: Run) -> Chain {
  gone = last.around(own.map(tie => tie.last))
  come = draft.around(own.map(tie => tie.draft))
  var mismatches = List<Mismatch>()
  for at in 0..gone.size {
    if gone[at].size + come[at].size > 0 {
      mismatches.push(Mismatch { last: gone[at], draft: come[at] })
    }
  }

  (first, final) = (own[0], own[own.size - 1])
  Chain {
    ties: own.map(tie => Tie {
      last: last.in_reading[tie.last],
      draft: draft.in_reading[tie.draft],
    }),
    mismatches,
    has_new_end: not (last.are_together(first.last, final.last)
      and draft.are_together(first.draft, final.draft)),
  }
}

fn Run.are_together(self, one: Size, other: Size) -> Bool { @sentences[one] == @sentences[other] }

// Returns the ties, which are in order in both runs. A sentence that keeps too few of its words
// only matched by chance, and has none.
fn ties(last: Run, draft: Run) -> List<Tie> {
  var in_last = List<Size>(), in_draft = List<Size>()
  for change in diff.items(last.words, draft.words) {
    :same(before, after) = change else continue
    in_last.push(before)
    in_draft.push(after)
  }

  last.close_up(edit in_last, in_draft.map(at => draft.sentences[at]))
  draft.close_up(edit in_draft, in_last.map(at => last.sentences[at]))

  (old_ones, new_ones) = (last.mostly_kept(in_last), draft.mostly_kept(in_draft))
  List.filled_by(in_last.size, at => Tie { last: in_last[at], draft: in_draft[at] }).filter(tie => {
    old_ones.has(last.sentences[tie.last]) and new_ones.has(draft.sentences[tie.draft])
  })
}

// The diff may take a word from the sentence next door, where that has the same one. So words that
// are together in the other run, whose sentences are `opposite`, are brought together here if they
// can be.
fn Run.close_up(self, edit kept: [Size], opposite: [Size]) {
  for at in 1..kept.size {
    if opposite[at - 1] == opposite[at] { kept[at] = @copy_beside(kept[at], kept[at - 1]) }
  }

  for at in reverse 1..kept.size {
    if opposite[at - 1] == opposite[at] { kept[at - 1] = @copy_beside(kept[at - 1], kept[at]) }
  }
}

// Looks for the word at `position` on the way there from `neighbor`, in that one's sentence.
fn Run.copy_beside(self, position: Size, neighbor: Size) -> Size {
  step = (position - neighbor).sign()
  var at: Size = neighbor + step
  while at != position and @sentences[at] == @sentences[neighbor] {
    if @words[at] == @words[position] { return at }
    at += step
  }

  position
}

// Returns the sentences that keep more than half of their words, or all but one.
fn Run.mostly_kept(self, kept: [Size]) -> Set<Size> {
  var found = Set<Size>()
  for own in kept.chunks_by(at => @sentences[at]) {
    sentence = @sentences[own[0]]
    size = @sentence_around(own[0]).size()
    if 2 * own.size > size or own.size == size - 1 { found.add(sentence) }
  }

  found
}

fn Run.sentence_around(self, position: Size) -> Extent {
  Extent {
    start: @sentences.partition_point(other => other < @sentences[position]),
    end: @sentences.partition_point(other => other <= @sentences[position]),
  }
}

fn Run.without(self, kept: [Size]) -> Set<Size> {
  var found = Set<Size>(), start: Size = 0
  for end in kept + [@words.size] {
    found.extend(@words[start..end])
    start = end + 1
  }

  found
}

// Returns the other words of the kept words' sentences, in one list for each place between them.
fn Run.around(self, kept: [Size]) -> List<List<Size>> {
  own = Set.of(kept.map(at => @sentences[at]))
  var found: List<List<Size>> = [[]]
  for at in @sentence_around(kept[0]).start..@sentence_around(kept[kept.size - 1]).end {
    if kept.get(found.size - 1) == at {
      found.push([])
    } else if own.has(@sentences[at]) {
      found[found.size - 1].push(@in_reading[at])
    }
  }

  found
}
