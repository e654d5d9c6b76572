// Finds the two ends of each move, and checks what ties them together, which rebuilding the
// statements doesn't show.
import ./comparison { Passage }
import ./spans

// The passage that has a sentence in each statement, if any does. Only a move has two.
pub data Ends { last: Size? = none, draft: Size? = none }

// Returns the ends of each passage's sentence.
pub fn ends(passages: [Passage]) -> List<Ends> {
  claim result.size == passages.size
  claim if are_whole(passages) {
    every index, found in result { are_ends(passages, index, found) }
  }

  (origins, arrivals) = by_number(passages) else panic("no two moves have the same number")
  List.filled_by(passages.size, index => match passages[index] {
    :spacing(_) => Ends {}
    :kept(_) => Ends { last: index, draft: index }
    :removed(..) => Ends { last: index }
    :added(..) => Ends { draft: index }
    :moved_away(_, _, number) | :moved_here(_, _, number) => Ends {
      last: origins.get(number),
      draft: arrivals.get(number),
    }
  })
}

pub spec fn are_ends(passages: [Passage], index: Int, found: Ends) -> Bool {
  passage = passages.get(index) else return false
  match passage {
    :spacing(_) => found.last is none and found.draft is none
    :kept(_) => found.last == index and found.draft == index
    :removed(..) => found.last == index and found.draft is none
    :added(..) => found.last is none and found.draft == index
    :moved_away(..) | :moved_here(..) => found.last is some(from)
      and found.draft is some(to)
      and (index == from or index == to)
      and from < passages.size
      and to < passages.size
      and is_move(passages[from], passages[to])
  }
}

// Each move has one end in each statement, and no other move has its number.
pub spec fn are_whole(passages: [Passage]) -> Bool {
  every index, passage in passages {
    has_other_end(passages, passage)
      and every earlier in 0..index { not is_same_end(passages[earlier], passage) }
  }
}

spec fn has_other_end(passages: [Passage], passage: Passage) -> Bool {
  match passage {
    :moved_away(..) => any arrival in passages { is_move(passage, arrival) }
    :moved_here(..) => any origin in passages { is_move(origin, passage) }
    :spacing(_) | :kept(_) | :removed(..) | :added(..) => true
  }
}

// The sentence that arrived is compared with the very one that left.
pub spec fn is_move(origin: Passage, arrival: Passage) -> Bool {
  origin is :moved_away(text, _, number)
    and arrival is :moved_here(parts, _, other)
    and number == other
    and spans.last_of(parts) == text
}

spec fn is_same_end(first: Passage, second: Passage) -> Bool {
  (first is :moved_away(_, _, number) and second is :moved_away(_, _, other) and number == other)
    or (first is :moved_here(_, _, number)
      and second is :moved_here(_, _, other)
      and number == other)
}

pub fn check(passages: [Passage]) -> Bool {
  claim if result { are_whole(passages) }

  (origins, arrivals) = by_number(passages) else return false
  passages.all(passage => match passage {
    :moved_away(text, _, number) =>
      arrivals.get(number) is some(at) and spans.last_text(passages[at].spans()) == text
    :moved_here(_, _, number) => origins.has(number)
    :spacing(_) | :kept(_) | :removed(..) | :added(..) => true
  })
}

// Returns the passage that each move left, and the one where it arrived, unless an end is repeated.
fn by_number(passages: [Passage]) -> (Map<Int, Size>, Map<Int, Size>)? {
  var origins = Map<Int, Size>(), arrivals = Map<Int, Size>()
  for index, passage in passages {
    invariant every number, at in origins {
      at < index and passages[at] is :moved_away(_, _, other) and other == number
    }

    invariant every number, at in arrivals {
      at < index and passages[at] is :moved_here(_, _, other) and other == number
    }

    invariant every at in 0..index {
      if passages[at] is :moved_away(_, _, number) { origins.get(number) == at }
    }

    invariant every at in 0..index {
      if passages[at] is :moved_here(_, _, number) { arrivals.get(number) == at }
    }

    if passage is :moved_away(_, _, number) and origins.put(number, index) is not none {
      return none
    }

    if passage is :moved_here(_, _, number) and arrivals.put(number, index) is not none {
      return none
    }
  }

  (origins, arrivals)
}
