// When a term may be said to have stayed. Only claims use this.
import ./chains { Stayed }
import ./comparison { Passage, Version }
import ./scales { Scale }
import ./sides
import ./terms
import ./tone_rule { has_term }

pub spec fn are_possible(found: [Stayed], passages: [Passage], scales: [Scale]) -> Bool {
  found.size == passages.size and every index, stayed in found {
    (every word in stayed.last {
      may_have_stayed(passages, passages[index], :last, word, scales)
    })
      and every word in stayed.draft {
        may_have_stayed(passages, passages[index], :draft, word, scales)
      }
  }
}

// Each term that this side of the passage has at `word` is somewhere in the other statement too.
pub spec fn may_have_stayed(
  passages: [Passage],
  passage: Passage,
  version: Version,
  word: Int,
  scales: [Scale],
) -> Bool {
  opaque

  other: Version = if version is :last { :draft } else { :last }
  any partner in passages {
    if sides.to_grade(passage, version) returns side
        and side.keys() returns keys
        and sides.to_grade(partner, other) returns opposite
        and opposite.keys() returns others {
      has_terms_at(others, keys, word, scales)
    }
  }
}

spec fn has_terms_at(others: [Text], keys: [Text], word: Int, scales: [Scale]) -> Bool {
  every scale in scales {
    if terms.uses_of(scale, keys) returns found {
      every use in found {
        if use.words.start <= word < use.words.end {
          is_term_in(others, scales, scale.terms[use.term].text)
        }
      }
    }
  }
}

pub spec fn is_term_in(keys: [Text], scales: [Scale], text: Text) -> Bool {
  any scale in scales {
    any index, term in scale.terms {
      term.text == text and any at in 0..keys.size { has_term(keys, scale, index, at) }
    }
  }
}
