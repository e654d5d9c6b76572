// Finds where a sentence uses the terms of a scale.
import ./extent { Extent }
import ./qualifiers { Phrase }
import ./scales { Scale }
import ./tone_rule { has_term, is_only_use }

// A term in a sentence, with the words that it covers.
pub data Use { term: Size, words: Extent }

// The longest term wins, so "very strong" isn't also a use of "strong".
pub fn uses_of(scale: Scale, keys: [Text]) -> List<Use> {
  claim every use in result { has_term(keys, scale, use.term, use.words.start) }
  claim every use: Use {
    if is_only_use(keys, scale, use) { result == [use] }
  }

  var found = List<Use>(), at: Size = 0
  while at < keys.size {
    invariant every use: Use {
      if is_only_use(keys, scale, use) {
        (at <= use.words.start and found.is_empty()) or (at >= use.words.end and found == [use])
      }
    }

    if longest_term(scale, keys[at..]) is some(term) {
      end = at + scale.terms[term].keys.size
      found.push(Use { term, words: Extent { start: at, end } })
      at = end
    } else {
      at += 1
    }
  }

  found
}

fn longest_term(scale: Scale, keys: [Text]) -> Size? {
  claim if result is some(term) {
    term < scale.terms.size and scale.terms[term].keys.is_prefix_of(keys)
  }

  claim every other in scale.terms {
    if other.keys.is_prefix_of(keys) {
      result is some(term) and other.keys.size <= scale.terms[term].keys.size
    }
  }

  var best: Size? = none, best_size = 0
  for index, term in scale.terms {
    invariant if best is some(at) {
      at < index and best_size == scale.terms[at].keys.size
    } else {
      best_size == 0
    }

    size = term.keys.size

    // Nearly every term fails at its first word, which is quicker to compare alone.
    if best_size < size <= keys.size and keys[0] == term.keys[0] and keys[..size] == term.keys {
      (best, best_size) = (index, size)
    }
  }

  best
}

pub fn Use.phrase(self, keys: [Text]) -> Phrase {
  from keys

  Phrase { front: keys[..@words.start], term: keys[@words.start..@words.end] }
}

pub fn Use.is_in(self, clause: Extent) -> Bool { clause.start <= @words.start < clause.end }

pub fn Use.has_any(self, positions: Set<Size>) -> Bool {
  for at in @words.start..@words.end {
    if positions.has(at) { return true }
  }

  false
}
