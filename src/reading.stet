// Reads the words that chains are made from, in the order that each statement has them.
import ./comparison { Passage, Version }
import ./moves
import ./scales { Scale }
import ./sections { Section }
import ./sides
import ./statements { Statement }
import ./stayed_rule { is_term_in }
import ./terms
import ./words

// Joints and punctuation aren't words here.
pub data Word {
  id: Size,           // the same for two words just if their keys and their terms are
  terms: List<Text>,  // those that it's in, on any scale
  joint: Text,        // the one before it, if any
  sentence: Size,     // among all of its statement's
  passage: Size,      // where that sentence is compared
  position: Size,     // in that passage's `Side`
}

pub data Reading { last: List<Word>, draft: List<Word>, sections: List<Section> }

// The word has the terms that its statement has at its place.
pub spec fn is_read_right(
  word: Word,
  passages: [Passage],
  version: Version,
  scales: [Scale],
) -> Bool {
  word.passage < passages.size
    and if sides.to_grade(passages[word.passage], version) returns side
        and side.keys() returns keys {
          are_terms_at(word.terms, keys, word.position, scales)
        }
}

// None of the terms at this word is left out, and none is made up.
pub spec fn are_terms_at(found: [Text], keys: [Text], word: Int, scales: [Scale]) -> Bool {
  (every scale in scales { has_those_of(scale, found, keys, word) })
    and every text in found { is_term_in(keys, scales, text) }
}

spec fn has_those_of(scale: Scale, found: [Text], keys: [Text], word: Int) -> Bool {
  if terms.uses_of(scale, keys) returns all {
    every use in all {
      if use.words.start <= word < use.words.end { found.has(scale.terms[use.term].text) }
    }
  }
}

// Only reads the words of the `wanted` passages.
pub fn Reading.new(passages: [Passage], wanted: Set<Size>, scales: [Scale]) -> Reading {
  claim every word in result.last { is_read_right(word, passages, :last, scales) }
  claim every word in result.draft { is_read_right(word, passages, :draft, scales) }

  // A heading is the same one in any style of marks.
  last = Statement(passages, :last, straightens: true)
  draft = Statement(passages, :draft, straightens: true)

  var old_words = List<Word>(), new_words = List<Word>(), ids = Map<Text, Size>()
  for index, ends in moves.ends(passages) {
    compared = ends.draft else index
    if not wanted.has(compared) { continue }
    if ends.last == index {
      old_words += words_of(
        passages,
        compared,
        :last,
        last.sentences_before(index),
        scales,
        edit ids,
      )
    }

    if ends.draft == index {
      new_words += words_of(
        passages,
        compared,
        :draft,
        draft.sentences_before(index),
        scales,
        edit ids,
      )
    }
  }

  Reading {
    last: old_words,
    draft: new_words,
    sections: sections.find(last.with_gaps(), draft.with_gaps()),
  }
}

fn words_of(
  passages: [Passage],
  passage: Size,
  version: Version,
  first_sentence: Size,
  scales: [Scale],
  edit ids: Map<Text, Size>,
) -> List<Word> {
  claim every word in result { is_read_right(word, passages, version, scales) }

  side = sides.to_grade(passages[passage], version)
  keys = side.keys()
  in_terms = terms_by_word(keys, scales)
  var found = List<Word>()
  for index, part in side.parts {
    var joint = ""
    for position in part.words.start..part.words.end {
      key = keys[position]
      if words.is_joint(key) {
        joint += key
      } else if words.has_word(key) {
        found.push(Word {
          id: ids.get_or_insert("{key}\n{in_terms[position].join("\n")}", ids.size),
          terms: in_terms[position],
          joint: replace(edit joint, ""),
          sentence: first_sentence + index,
          passage,
          position,
        })
      }
    }
  }

  found
}

fn terms_by_word(keys: [Text], scales: [Scale]) -> List<List<Text>> {
  claim result.size == keys.size
  claim every word, own in result { are_terms_at(own, keys, word, scales) }

  var found = List.filled(keys.size, List<Text>())
  for scale in scales {
    for use in terms.uses_of(scale, keys) {
      for at in use.words.start..use.words.end { found[at].push(scale.terms[use.term].text) }
    }
  }

  found
}
