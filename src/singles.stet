// Finds the likest partners for the sentences that have no exact copy to pair with.
//
// A sentence's *id* is its position among those of both statements, with the draft's last.
import ./pairing { Link }
import ./words

// Two sentences that share at least half of the shorter one. `likeness` is the share of their
// words' weight that's in both.
pub data Candidate { link: Link, likeness: F64, passes_anchor: Bool }

pub fn Candidate.is_similar(self) -> Bool { @likeness >= 0.5 }

pub fn are_similar(last: Str, draft: Str) -> Bool {
  weigh_alone(last, draft) is some(found) and found.is_similar()
}

pub fn weigh_alone(last: Str, draft: Str) -> Candidate? {
  Singles([last], [draft], [], []).weigh(Link { last: 0, draft: 0 })
}

// The likest come first. Of those that are equally alike, the ones that wouldn't pass an anchor
// come first, and in order, so that no move is made up.
fn Candidate.comes_before(self, other: Candidate) -> Bool {
  if @likeness != other.likeness { return @likeness > other.likeness }
  (@passes_anchor, @link.draft, @link.last)
    < (other.passes_anchor, other.link.draft, other.link.last)
}

// A sentence's distinct words, as rising positions in the vocabulary, and their total weight. One
// that's already paired has none.
type Single { words: List<Size>, weight: Int, anchors_before: Size }

type Word { weight: Int, in_last: Users = Users {}, in_draft: Users = Users {} }

// Which of a statement's sentences have a word. If most do, it's quicker to list those that don't.
type Users { do_most_have_it: Bool = false, exceptions: List<Size> = [] }

fn Users.shorten(edit self, sentence_count: Size) {
  if 2 * @exceptions.size <= sentence_count { return }
  listed = Set.of(@exceptions)
  @exceptions = List.filled_by(sentence_count, at => Size(at)).filter(at => not listed.has(at))
  @do_most_have_it = not @do_most_have_it
}

pub type Singles {
  last: List<Single> = [],
  draft: List<Single> = [],
  vocabulary: List<Word> = [],
  positions: Map<Text, Size> = Map(),
}

// `anchors` are those of the `paired` that stay in place.
pub fn Singles.new(last: [Str], draft: [Str], paired: [Link], anchors: [Link]) -> Singles {
  var singles = Singles {}
  last_paired = Set.of(paired.map(link => link.last))
  for at, sentence in last {
    anchors_before = anchors.partition_point(anchor => anchor.last < at)
    single = singles.read(if last_paired.has(at) { "" } else { sentence }, anchors_before)
    for word in single.words { singles.vocabulary[word].in_last.exceptions.push(at) }
    singles.last.push(single)
  }

  draft_paired = Set.of(paired.map(link => link.draft))
  for at, sentence in draft {
    anchors_before = anchors.partition_point(anchor => anchor.draft < at)
    single = singles.read(if draft_paired.has(at) { "" } else { sentence }, anchors_before)
    for word in single.words { singles.vocabulary[word].in_draft.exceptions.push(at) }
    singles.draft.push(single)
  }

  for edit word in singles.vocabulary {
    word.in_last.shorten(last.size)
    word.in_draft.shorten(draft.size)
  }

  singles
}

fn Singles.read(edit self, sentence: Str, anchors_before: Size) -> Single {
  var distinct = words.keys(sentence).map(key => @position_of(key)).sorted()
  distinct.dedup()
  Single { weight: distinct.sum(word => @vocabulary[word].weight), words: distinct, anchors_before }
}

fn Singles.position_of(edit self, key: Str) -> Size {
  position = @positions.get_or_insert(key, @vocabulary.size)
  if position == @vocabulary.size { @vocabulary.push(Word { weight: word_weight(key) }) }
  position
}

pub const full_weight = 100

// Short words, such as "the" and "of", say less about which sentence this is. Punctuation matters
// only where there's nothing else, as in "* * *".
pub fn word_weight(word: Str) -> Int {
  if not words.has_word(word) { return 1 }
  if word.char_count() <= 3 { full_weight / 2 } else { full_weight }
}

// Takes each allowed candidate in turn, best first, if its sentences are both still without a
// partner.
//
// Where sentences are much alike, every two are a candidate, which is too many to list and sort. So
// this goes from a sentence to its best partner, and on to that one's, until two choose each other.
// Nothing could come before that pair, and each sentence is only weighed a few times on average.
pub fn Singles.best_free(
  self,
  taken: [Link],
  is_allowed: fn(Candidate) -> Bool,
) -> List<Candidate> {
  var is_taken = List.filled(@last.size + @draft.size, false), chosen = List<Candidate>()
  for link in taken {
    (is_taken[link.last], is_taken[@last.size + link.draft]) = (true, true)
  }

  for start in @last.size..is_taken.size {
    var chain: List<Size> = [start]
    while chain.pop() is some(id) {
      if is_taken[id] { continue }
      best = @best_for(id, is_taken, is_allowed) else continue
      partner = if id < @last.size { @last.size + best.link.draft } else { best.link.last }
      if chain.last() == partner {
        (is_taken[id], is_taken[partner]) = (true, true)
        chosen.push(best)
      } else {
        chain.extend([id, partner])
      }
    }
  }

  chosen.sort_with((one, other) => one.comes_before(other))
  chosen
}

fn Singles.best_for(
  self,
  id: Size,
  is_taken: [Bool],
  is_allowed: fn(Candidate) -> Bool,
) -> Candidate? {
  is_in_last = id < @last.size
  others_taken = if is_in_last { is_taken[@last.size..] } else { is_taken[..@last.size] }
  var best: Candidate? = none
  for other, common in @in_common(id) {
    if others_taken[other] { continue }
    link = if is_in_last {
      Link { last: id, draft: other }
    } else {
      Link { last: other, draft: id - @last.size }
    }

    found = @candidate(link, common) else continue
    if best is some(leader) and not found.comes_before(leader) { continue }
    if is_allowed(found) { best = found }
  }

  best
}

// Returns the weight of the words that a sentence shares with each of the other statement's.
pub fn Singles.in_common(self, id: Size) -> List<Int> {
  is_in_last = id < @last.size
  single = if is_in_last { @last[id] } else { @draft[id - @last.size] }
  var in_common = List.filled(if is_in_last { @draft.size } else { @last.size }, 0), with_most = 0
  for position in single.words {
    word = @vocabulary[position]
    users = if is_in_last { word.in_draft } else { word.in_last }
    if users.do_most_have_it { with_most += word.weight }
    step = if users.do_most_have_it { -word.weight } else { word.weight }
    for other in users.exceptions { in_common[other] += step }
  }

  for edit common in in_common { common += with_most }
  in_common
}

pub fn Singles.weigh(self, link: Link) -> Candidate? {
  after = @draft[link.draft].words
  var common = 0, at: Size = 0
  for word in @last[link.last].words {
    while at < after.size and after[at] < word { at += 1 }
    if after.get(at) == word { common += @vocabulary[word].weight }
  }

  @candidate(link, common)
}

// `common` is the weight of the words that both sentences have.
pub inline fn Singles.candidate(self, link: Link, common: Int) -> Candidate? {
  before = @last[link.last]
  after = @draft[link.draft]
  if common == 0 or 2 * common < min(before.weight, after.weight) { return none }
  Candidate {
    link,
    likeness: F64(2 * common) / F64(before.weight + after.weight),
    passes_anchor: before.anchors_before != after.anchors_before,
  }
}
