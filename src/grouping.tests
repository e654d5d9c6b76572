// Sentences are separated by |, and each begins with its gap.
fn listed(text: Str) -> List<Sentence> {
  from text

  text.split('|').map(one => {
    Sentence { gap: one[..one.size - one.trim_start().size], text: one.trim_start() }
  })
}

fn positions(extent: Extent) -> Text {
  List.filled_by(extent.size(), at => "{extent.start + at}").join("")
}

// In the answer, "0=12" pairs the first old sentence with the second and third new ones.
fn gathered(last: Str, draft: Str, links: [(Size, Size)] = [(0, 0)]) -> Text {
  gather(links.map(link => Link { last: link.0, draft: link.1 }), listed(last), listed(draft))
    .map(group => "{positions(group.last)}={positions(group.draft)}")
    .join(" ")
}

const long = "Wages rose, output fell, and the banks held firm."

test "a pair takes in parts on both sides of its own, in either statement" {
  parts = "Wages rose.| Output fell.|\nThe banks held firm."
  expect gathered(long, parts, [(0, each(0, 1, 2))]) == "0=012"
  expect gathered(parts, long, [(each(0, 1, 2), 0)]) == "012=0"
}

test "a pair doesn't reach past a blank line, the start of an item or another sentence" {
  between = each("\n\n", "\r\n \r\n", "\n- ", "\n• ", " 2. ", "\n(b) ")
  own: Size = each(0, 1)
  expect gathered(long, "Wages rose.|{between}Output fell.", [(0, own)]) == "0={own}"
  expect gathered(long, "{between}Wages rose.| Output fell.", [(0, own)]) == "0=01"
  expect gathered(long, "Wages rose.| We met.| Output fell.") == "0=0"
}

fn is_part(sentence: Str) -> Bool { gathered(long, "Wages rose.| {sentence}") == "0=01" }

test "half of a part's words are in the whole" {
  expect is_part("OUTPUT fell again, again, in May.")
  expect not is_part("Output fell again in June.")
}

test "a part brings more than one word, or any if it has no others" {
  expect is_part("The output dropped.") and not is_part("Output dropped.")
  expect is_part("The wages rose.{each("", "1", "[2]")}") and not is_part("Wages rose.")
}

test "the sentence that brings most goes first, and then a split" {
  last = "Wages rose and output fell.| Banks held firm."
  expect gathered(last, "Wages rose and banks held firm.| Output fell.") == "01=0"
  expect gathered(last, "Wages rose and banks held.| Output fell.") == "0=01"
}

test "of parts that bring as much, the earlier goes first, and to the pair before it" {
  expect gathered(long, "Output fell.| Wages rose.| Output fell.", [(0, 1)]) == "0=01"

  last = "Wages rose, output fell.| Output fell, banks held."
  expect gathered(last, "Banks held.| Output fell.| Wages rose.", [(0, 2), (1, 0)]) == "0=2 1=01"
}

// With so few words, many sentences qualify, and many tie.
const few_words: List<Text> = ["Pay", "pay", "of", "rose", "prices", "firms", "steady", "fell", ","]

type Choice = Int where 0 <= it < few_words.size
data Drawn { choices: [Choice; 5], length: u8, gap: u8 }
type Drawns = List<Drawn> where 1 <= it.size <= 12

fn Drawn.wording(self) -> List<Text> { @choices[@length % 4..].map(choice => few_words[choice]) }
fn Drawn.has(self, word: Str) -> Bool { @wording().any(own => own.lower_ascii() == word) }
fn Drawn.starts_paragraph(self) -> Bool { @gap % 8 == 5 }

fn written(all: [Drawn]) -> Text {
  all
    .map(one => "{if one.starts_paragraph() { "\n\n" } else { " " }}{one.wording().join(" ")}.")
    .join("|")
}

fn in_halves(counts: fn(Str) -> Bool) -> Int {
  few_words[1..8].filter(word => counts(word)).sum(word => if word.size <= 3 { 1 } else { 2 })
}

// A plain model, which weighs every sentence against every pair at each turn. A pair lists its
// sentences in each statement, with the draft's first.
fn plain_gather(
  take pairs: List<[List<Int>; 2]>,
  statements: [List<Drawn>],
) -> List<[List<Int>; 2]> {
  loop {
    var choices = List<(Int, Int, Int, Bool, Int)>()
    for index, pair in pairs {
      for side, all in statements {
        [whole_at] = pair[1 - side] else continue
        (whole, parts) = (statements[1 - side][whole_at], pair[side])
        for at, one in all {
          if pairs.any(other => other[side].has(at)) { continue }
          follows = parts.has(at - 1) and not one.starts_paragraph()
          leads = parts.has(at + 1) and not all[at + 1].starts_paragraph()
          own = in_halves(word => one.has(word))
          common = in_halves(word => one.has(word) and whole.has(word))
          brings = in_halves(word => {
            one.has(word) and whole.has(word) and not parts.any(part => all[part].has(word))
          })

          if (follows or leads)
              and 2 * common >= own
              and (brings > 2 or (brings > 0 and common == own)) {
            choices.push((-brings, side, at, leads, index))
          }
        }
      }
    }

    (_, side, at, _, index) = choices.sorted().first() else return pairs
    pairs[index][side].push(at)
    pairs[index][side].sort()
  }
}

test "pairs take the parts that a plain model gives them" (
  last: Drawns,
  draft: Drawns,
  picks: [(u8, u8); 3],
) {
  var links = List<(Size, Size)>()
  for (i, j) in picks {
    link: (Size, Size) = (Int(i) % last.size, Int(j) % draft.size)
    if links.all(other => other.0 != link.0 and other.1 != link.1) { links.push(link) }
  }

  var pairs = List<[List<Int>; 2]>()
  for (i, j) in links { pairs.push([[j], [i]]) }
  expected = plain_gather(pairs, [draft, last])
    .map(pair => pair.reversed().map(side => side.map(at => "{at}").join("")).join("="))
  expect gathered(written(last), written(draft), links) == expected.join(" ")
}
