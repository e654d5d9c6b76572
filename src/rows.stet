// Finds the terms that stayed as they were while the sentences around them were split and joined.
// That can pass a clause to another pair, where its term would be set against a stranger.
//
// A row is *regrouped* if its sentences end at other places, or have other joints.
import ./alignment { Run }
import ./comparison { Passage, Version }
import ./extent { Extent }
import ./moves
import ./prefilter
import ./scales { Scale }
import ./sections { Section }
import ./sides
import ./statements { Statement }
import ./terms
import ./words

// What a pair's regrouped rows say of its terms. `last` and `draft` have the words of those that
// stayed, as positions among each side's keys. `regradings` has each old term with its new one.
pub data Stayed {
  last: Set<Size> = Set(),
  draft: Set<Size> = Set(),
  regradings: Set<(Text, Text)> = Set(),
}

// Returns one for each passage.
pub fn find(passages: [Passage], scales: [Scale]) -> List<Stayed> {
  nothing = List.filled(passages.size, Stayed {})
  wanted = prefilter.passages_to_read(passages) else return nothing

  var ids = Map<Text, Size>()
  last = Reading(passages, :last, wanted, scales, edit ids)
  draft = Reading(passages, :draft, wanted, scales, edit ids)
  var search = Search { last, draft, found: nothing }
  search.run()
  search.found
}

// One statement. Each of its sentences only has words in `waiting` until it's lined up.
type Reading { statement: Statement, waiting: List<List<Word>> }

// `terms` are those that the word is in. It has another `id` than the same word in other terms.
// `joint` is the one before it, if any.
type Word { id: Size, terms: List<Text>, joint: Text, passage: Size, position: Size }

fn Reading.new(
  passages: [Passage],
  version: Version,
  wanted: Set<Size>,
  scales: [Scale],
  edit ids: Map<Text, Size>,
) -> Reading {
  statement = Statement(passages, version, straightens: true)
  var waiting = List.filled(statement.sentences.size, List<Word>())
  ends = moves.ends(passages)
  for passage in wanted {
    place = if version is :last { ends[passage].last } else { ends[passage].draft }
    first = statement.sentences_before(place else continue)
    side = sides.to_grade(passages[passage], version)
    keys = side.keys()
    in_terms = terms_by_word(keys, scales)
    for index, part in side.parts {
      var joint = ""
      for position in part.words.start..part.words.end {
        key = keys[position]
        if words.is_joint(key) { joint += key }
        if not words.has_word(key) or words.is_joint(key) { continue }
        id = ids.get_or_insert("{key} {in_terms[position].join("<")}", ids.size)
        waiting[first + index].push(Word {
          id,
          terms: in_terms[position],
          joint: replace(edit joint, ""),
          passage,
          position,
        })
      }
    }
  }

  Reading { statement, waiting }
}

fn Reading.all(self) -> Extent { Extent { start: 0, end: @waiting.size } }
fn Reading.words_waiting(self) -> Int { @waiting.sum(own => own.size) }

fn terms_by_word(keys: [Text], scales: [Scale]) -> List<List<Text>> {
  var found = List.filled(keys.size, List<Text>())
  for scale in scales {
    for use in terms.uses_of(scale, keys) {
      for at in use.words.start..use.words.end { found[at].push(scale.terms[use.term].text) }
    }
  }

  found
}

fn Reading.waiting_in(self, scope: Extent) -> (Run, List<Word>) {
  var run = Run {}, all = List<Word>()
  for sentence in scope.start..scope.end {
    for word in @waiting[sentence] {
      run.words.push(word.id)
      run.sentences.push(sentence)
      all.push(word)
    }
  }

  (run, all)
}

type Search { last: Reading, draft: Reading, found: List<Stayed> }

fn Search.run(edit self) {
  for section in sections.find(@last.statement.with_gaps(), @draft.statement.with_gaps()) {
    @line_up(section)
  }

  // A row that's left may have been passed by a longer sentence, or have changed section. Stopping
  // once a round places under a quarter of the words keeps a shuffled statement quick.
  loop {
    waiting = @last.words_waiting()
    @line_up(Section { last: @last.all(), draft: @draft.all() })
    if 4 * @last.words_waiting() >= 3 * waiting { return }
  }
}

fn Search.line_up(edit self, section: Section) {
  (before, old_words) = @last.waiting_in(section.last)
  (after, new_words) = @draft.waiting_in(section.draft)
  aligned = alignment.align(before, after)

  // Regrouping one row can leave the sentences of others wrongly paired too.
  is_regrouped = aligned.rows.any(row => {
    row.has_new_end or row.ties.any(tie => old_words[tie.last].joint != new_words[tie.draft].joint)
  })

  for row in aligned.rows {
    for tie in row.ties {
      @last.waiting[before.sentences[tie.last]].clear()
      @draft.waiting[after.sentences[tie.draft]].clear()
    }

    if not is_regrouped { continue }

    gaps = row.gaps(before, after).map(((gone, come)) => {
      Gap { gone: gone.map(at => copy old_words[at]), come: come.map(at => copy new_words[at]) }
    })

    if gaps.any(gap => gap.has_a_graded_clause())
        or is_reordered(gaps)
        or gaps.any(gap => gap.trades_with(aligned.gone, aligned.come)) {
      continue
    }

    for tie in row.ties { @note_kept(old_words[tie.last], new_words[tie.draft]) }
    for gap in gaps { @note_regradings(gap) }
  }
}

fn Search.note_kept(edit self, before: Word, after: Word) {
  if before.terms.is_empty() { return }
  @found[before.passage].last.add(before.position)
  @found[after.passage].draft.add(after.position)
}

fn Search.note_regradings(edit self, gap: Gap) {
  (gone, come) = (terms_in(gap.gone), terms_in(gap.come))
  for passage in Set.of((gap.gone + gap.come).map(word => word.passage)) {
    for from in gone {
      for to in come { @found[passage].regradings.add((from, to)) }
    }
  }
}

fn terms_in(all: [Word]) -> Set<Text> { Set.of(all.flat_map(word => word.terms)) }

fn plain_ids(all: [Word]) -> Set<Size> {
  Set.of(all.filter_map(word => if word.terms.is_empty() { word.id } else { none }))
}

// What a row has in each statement between two of its kept words, or at one of its ends. The three
// tests below find rows where a term that lines up may now be about something else.
type Gap { gone: List<Word>, come: List<Word> }

// Whether a term came or went with other words, and not in exchange for a term.
fn Gap.has_a_graded_clause(self) -> Bool {
  terms_in(@gone).is_empty() != terms_in(@come).is_empty()
    and not plain_ids(@gone + @come).is_empty()
}

fn is_reordered(gaps: [Gap]) -> Bool {
  plain_ids(gaps.flat_map(gap => gap.gone)).has_any(plain_ids(gaps.flat_map(gap => gap.come)))
}

// Whether one word replaced another, and either of them also went or came somewhere else.
fn Gap.trades_with(self, all_gone: Set<Size>, all_come: Set<Size>) -> Bool {
  (gone, come) = (plain_ids(@gone), plain_ids(@come))
  not gone.is_empty() and not come.is_empty() and (all_come.has_any(gone) or all_gone.has_any(come))
}
