# This Statement Against Last

A terminal editor for drafting a policy statement against its predecessor. As you type, it pairs old and new sentences, marks changed words, recognizes sentences that moved, and shows where the tone has shifted on your own scales of wording.

    stet build -o tmp/againstlast
    cp examples/draft.txt tmp/draft.txt
    tmp/againstlast examples/last.txt tmp/draft.txt

Both files are plain UTF-8 text. The first is only read. The second starts as a copy of the first if it's missing, and is saved every second as you type. If another program has put other text in it, you're warned at the next save, and only a Ctrl-S after that overwrites it. If you end without doing so, your draft is printed.

## The screen
Removed words are red and struck through, and added ones green and underlined. A moved sentence is cyan, with `[1→]` where it was and `[→1]` where it is. Struck words aren't part of the draft. The bottom panel has the last statement's version of the caret's sentence, and says what Ctrl-R would put back.

▲ and ▼ in the margin mark a stronger or a weaker term. The side panel shows each step on its scale, from ○ to ●.

| Key | What it does |
|-|-|
| Tab, Shift-Tab | Goes to the next or the previous change |
| Ctrl-R | Puts back the change at the caret |
| Ctrl-X, Ctrl-V | Cuts the sentence at the caret, and pastes it |
| Ctrl-Z, Ctrl-Y | Undoes and redoes |
| Ctrl-E | Exports the marked comparison as one web page, to comparison.html, or to `--export FILE` |
| Ctrl-Q | Saves and quits |
| F1 | Lists the other keys |

## Your own scales
`--scales FILE` replaces the [built-in scales](src/default_scales.txt). Write one on each line, weakest first, with `=` between terms of the same grade.

    pace: slight < modest = mild < moderate < strong < very strong
    commitment: may < is prepared to < will

Exchanging a qualifier for another on its scale is graded on that scale alone. With the built-in scales, "somewhat elevated" to "slightly elevated" is just ▼ somewhat → slightly.

Negation isn't read, so "not strong" counts as "strong". To grade such a phrase, list it on a scale, as in `pace: weak < not strong < strong`.

## What's proved
- Any comparison that's made gives back both statements, byte for byte. That its pieces fit the texts and reach their ends is checked on every call.
- After any edit, undo or putting back, the editor holds the comparison and the shifts that the two texts and the scales would give afresh.
- A shift is only reported for two sentences that the comparison pairs, where the old one has the old term, the new one has the new term, and those are different grades of one scale.

## What's only tested
Finding sentences and words, choosing the pairs and the moves, that equal texts show no change, that shifts aren't missed and point the right way, that an exchanged qualifier isn't taken for one added or dropped, putting changes back, the screen, saving, and the export, from which the tests also rebuild both statements.

A key takes about a millisecond in a statement of 40 sentences, and 13 ms in one of 400 that are all reworded and shuffled. That grows with the square of the number of reworded sentences, to 0.3 s for 4,000.
