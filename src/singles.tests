// With so few words, many candidates tie, and some words are in most sentences.
const few_words: List<Text> = ["Pay", "pay", "of", "rose", "prices", "firms", "steady", ","]

type Choice = Int where 0 <= it < few_words.size
type Wording = List<Choice> where it.size <= 6
type Wordings = List<Wording> where it.size <= 24

fn texts(wordings: [Wording]) -> List<Text> {
  wordings.map(wording => wording.map(choice => few_words[choice]).join(" "))
}

fn plain_weight(shared: Set<Text>) -> Int {
  shared.keys().sum(word => if word == "," { 1 } else if word.size <= 3 { 50 } else { 100 })
}

fn plain_candidate(last: Str, draft: Str, link: Link, anchors: [Link]) -> Candidate? {
  (before, after) = (Set.of(words.keys(last)), Set.of(words.keys(draft)))
  common = plain_weight(before.intersection(after))
  if common == 0 or 2 * common < min(plain_weight(before), plain_weight(after)) { return none }
  Candidate {
    link,
    likeness: F64(2 * common) / F64(plain_weight(before) + plain_weight(after)),
    passes_anchor: anchors.any(anchor => (anchor.last < link.last) != (anchor.draft < link.draft)),
  }
}

fn is_free(link: Link, taken: [Link]) -> Bool {
  taken.all(other => other.last != link.last and other.draft != link.draft)
}

// A plain model, which sorts all of the candidates.
fn plain_best_free(candidates: [Candidate]) -> List<Candidate> {
  var chosen = List<Candidate>()
  for next in candidates.sorted_by(found => (-found.likeness, found.passes_anchor)) {
    if is_free(next.link, chosen.map(found => found.link)) { chosen.push(next) }
  }

  chosen
}

test "the pairs that are chosen are those that sorting every candidate would give" (
  before: Wordings,
  after: Wordings,
  place: (u8, u8),
  only_similar: Bool,
) {
  (last, draft) = (texts(before), texts(after))
  anchor = Link { last: Int(place.0) % (last.size + 1), draft: Int(place.1) % (draft.size + 1) }
  anchors = [anchor].filter(link => link.last < last.size and link.draft < draft.size)
  singles = Singles(last.map(text => text[..]), draft.map(text => text[..]), anchors, anchors)

  var allowed = List<Candidate>()
  for j, new_text in draft {
    for i, old_text in last {
      link = Link { last: i, draft: j }
      if not is_free(link, anchors) { continue }
      candidate = plain_candidate(old_text, new_text, link, anchors)
      expect singles.weigh(link) == candidate
      if candidate is some(found) and (not only_similar or found.likeness >= 0.5) {
        allowed.push(found)
      }
    }
  }

  expect singles.best_free(anchors, found => not only_similar or found.is_similar())
    == plain_best_free(allowed)
}
