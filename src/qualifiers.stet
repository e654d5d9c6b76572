// Reads the qualifiers in front of a term, such as the "slightly" of "slightly elevated".
import ./scales { Scale }
import ./tone_rule { may_be_exchange }

// The words of a term, and all of its sentence's words before it.
pub data Phrase { front: [Text], term: [Text] }

// Returns, for each scale, its term that stands right in front of this one.
pub fn Phrase.qualifiers(self, scales: [Scale]) -> List<Size?> {
  scales.map(scale => final_term(scale, @front))
}

// Whether one term is the other with a qualifier in front, and the other has a different term of
// that qualifier's scale in its place.
pub fn is_exchange(scales: [Scale], first: Phrase, second: Phrase) -> Bool {
  claim if result {
    may_be_exchange(scales, first.front, first.term, second.term)
      or may_be_exchange(scales, second.front, second.term, first.term)
  }

  (short, long) = if first.term.size < second.term.size { (first, second) } else { (second, first) }
  size = long.term.size - short.term.size
  if long.term[size..] != short.term { return false }

  scales.any(scale => {
    qualifier = scale.terms.find_where(term => term.keys == long.term[..size]) else return false

    // Qualifiers can be stacked, and one that both have didn't take the place of another.
    on_long = [qualifier] + final_terms(scale, long.front)
    on_short = final_terms(scale, short.front)
    has_more(on_long, on_short, qualifier)
      and on_short.any(term => has_more(on_short, on_long, term))
  })
}

fn has_more(first: [Size], second: [Size], term: Size) -> Bool {
  first.count(other => other == term) > second.count(other => other == term)
}

// Returns the scale's terms that these words end with, one after another.
fn final_terms(scale: Scale, keys: [Text]) -> List<Size> {
  claim result.is_empty()
    or any term in scale.terms { keys.last_items(term.keys.size) == term.keys }

  var found = List<Size>(), end = keys.size
  while final_term(scale, keys[..end]) is some(term) {
    found.push(term)
    end -= scale.terms[term].keys.size
  }

  found
}

// Returns the longest of the scale's terms that these words end with.
fn final_term(scale: Scale, keys: [Text]) -> Size? {
  claim result is none or any term in scale.terms { keys.last_items(term.keys.size) == term.keys }

  var best: Size? = none, best_size = 0
  for index, term in scale.terms {
    size = term.keys.size
    if best_size < size and keys.last_items(size) == term.keys { (best, best_size) = (index, size) }
  }

  best
}
