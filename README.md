# This Statement Against Last

Markets read every changed word in a central bank's statement, so its economists draft each one against the last. This is a terminal editor for that job. As you type, it pairs the old and the new sentences, marks the changed words, and recognizes sentences that were moved, split or joined. It also shows where the tone has shifted on your scales of wording, as from "modest" to "solid".

## Try it
Run these commands in this folder.

    stet build -o tmp/againstlast
    cp examples/draft.txt tmp/draft.txt
    tmp/againstlast examples/last.txt tmp/draft.txt

The screen then shows four things.
- The top line counts the changes: "5 reworded, 1 moved, 1 added, 1 removed".
- The draft is below it. Added words are green and underlined. Removed words are red and struck through, and aren't part of the draft. The sentence on inflation risks is cyan because it moved, with `[1→]` where it was and `[→1]` where it is.
- The side panel lists four shifts in tone: ▲ modest → solid, ▼ strong → moderate, ▼ elevated → somewhat elevated, and ▲ may → is prepared to. ▲ means a stronger term and ▼ a weaker one, and the margin has the same arrows. Each step is drawn on its scale, from ○ to ●.
- The bottom panel has the last statement's version of the sentence at the caret.

Press Tab to go to the first change, and the bottom panel says that Ctrl-R puts back “modest”. Press Ctrl-R, and that change and its shift are gone. Ctrl-Q quits.

## Draft a statement
Give the program the last statement's file and then the draft's, both in plain UTF-8 text. The first is only read. The second starts as a copy of the first if it's missing, and is saved every second as you type.

| Key | What it does |
|-|-|
| Tab, Shift-Tab | Goes to the next or the previous change |
| Ctrl-R | Puts back the change at the caret |
| Ctrl-X, Ctrl-V | Cuts the sentence at the caret, and pastes it |
| Ctrl-Z, Ctrl-Y | Undoes and redoes |
| Ctrl-E | Exports the comparison |
| Ctrl-S | Saves now |
| Ctrl-Q | Saves and quits |
| F1 | Lists the other keys |

If another program has put other text in the draft's file, you're warned at the next save, and only a Ctrl-S after that overwrites it.

If the draft can't be saved when you quit or close the terminal, it's printed, and copied into the folder unsaved-drafts, where you started the editor. The closing message names the copy, or says why there's none.

To use your own scales in place of the [built-in ones](src/default_scales.txt), add `--scales FILE`. Write one scale on each line, weakest term first, with `=` between terms of the same grade.

    pace: slight < modest = mild < moderate < strong < very strong
    commitment: may < is prepared to < will

## Export the comparison
Ctrl-E writes one web page, with the marked text and a table of the shifts. It goes to comparison.html, unless you started the editor with `--export FILE`.

**The export isn't private.** It has the whole draft, and gets your usual permissions, even if only you can read the draft's file.

## What's proved, and what's only tested
The compiler proves some rules for every input on which the program doesn't crash. That it doesn't crash is only tested. So are the screen, the export, reading the scales, cutting and pasting, and any rule that isn't listed here.

### The comparison
These rules are proved.
- Both statements can be rebuilt from the comparison, byte for byte.
- A change is listed just when the texts differ in more than curly against straight quotes. The same goes for each stretch of wording in a pair.
- When a pair takes in the other parts of a split or a join, it keeps its own two sentences, gains parts in one statement at most, and takes none from another pair.
- After any edit, the editor holds the comparison and the shifts that the two texts would give afresh.

It's checked on every call that the comparison's pieces fit the texts, and that each move has one end in each statement, with the same old sentence at both. Finding the sentences, and choosing which are paired, moved, split or joined, is only tested.

### Shifts in tone
These rules are proved of the pairs that were chosen.
- A shift is only reported between paired sentences that have its two terms, at different grades of one scale. Its arrow is ▲ just when the new grade is higher.
- Two clauses match just when they share a word, and each shares fewer with any other. A term in a matched clause is never set against one in a clause that's matched with another.
- A pair that keeps its terms, and its words in order, gives no shift, however it's split or joined.
- If each sentence of a pair uses a scale just once, at different grades, there's exactly one shift on it. It may only be left out if the terms' clauses each match another, if a qualifier may have been exchanged, or if one of the terms was found to have stayed while sentences were split or joined.
- A term is only found to have stayed if the other statement has it too. One step of that is checked on every call, which is that two words that line up are in the same terms.

Finding words and clauses, counting shared words, and choosing which terms stayed are only tested. So are the shifts of a sentence that uses a scale several times or exchanges a qualifier, and of a split or a join where a word came or went, or a clause passed to another pair.

### Putting back
These rules are proved.
- Changed wording is replaced by the last statement's, and every other byte stays. At a split or a join, a stop may be left out if the draft has one right beside it.
- A sentence comes and goes with its own spacing, or gets a space or a blank line in place of that. A moved one keeps its new wording.
- After that, the spacing may only change where the sentence left, and at its two ends. No gap there is closed up or loses a line break. That those gaps hold nothing but white space is checked on every call.

It's only tested that those places are between sentences, and that the spacing keeps paragraphs apart. So are finding the change at the caret, and parting a split from the rewording beside it. In statements of over 50 KB together, a signal may drop the key, and it's only tested that nothing else does.

### Saving
These rules are proved of the calls that the program makes.
- Editing starts from the text in the draft's file, if there is one.
- Nothing is written but the draft, its copy and the export. A save or an export stops if the system says that its file is the last statement's.
- Ctrl-S only says "Saved." after the draft was written to its file or found there.
- A save only replaces what the file held at the start, or a draft of this sitting, until the warning has been raised.
- Once the screen has closed, the draft is saved. Failing that, a copy is tried, the draft is printed, and the program returns 1.
- The copy has the draft's very bytes, in a new, private file that replaces none. It's only given up once the disk has refused it.

What the disk does with those calls is only tested, with failures, power cuts, links and missing files. It's also only tested that the paths stay as you gave them, that the warning shows before you can answer it, and that the editor gets as far as saving after a signal.

## The finer rules
NOTES.md has the details that are left out here.

### Quotes
`'`, `‘` and `’` are one mark, and `"`, `“` and `”` are another, so a mark's style alone is no change. Exchanging a single mark for a double one is a change, and so is adding or dropping one. The screen and the export show the draft's style. Wording that's put back has the marks that it had, and the editor never restyles one.

### Sentences and sections
A sentence ends at its stop, together with any footnote's mark, or at a blank line. Each item of a list starts a sentence too, with `-`, `*` or `•`, or a label such as "1.", "(a)" or "iv)". That bullet or label belongs to the item's first sentence, and goes wherever that does.

A *heading* is a sentence with no stop that's a paragraph by itself, and is in each statement just once. Its section runs to the next heading. Sentences that share half of their words are first paired within their section, and only those left over are paired across sections.

### Splits and joins
One sentence, the *whole*, may be paired with several neighbors in the other statement, its *parts*. That's a split if the parts are in the draft, and otherwise a join. The parts are compared and graded together, and make one move.

A *break* is the stop and spacing between two parts. A *joint* is a run of commas, semicolons, "and", "but" or "while". Where one break stands for one joint, they're a change of their own. Ctrl-R there joins or splits the sentences, and keeps the rewording beside them.

### Terms
Terms match whole words in any case, except that "May", written just so, is a different word from "may". Each clause is graded against the one that it shares most words with, so swapping two such clauses gives no shift.

Exchanging a qualifier for another on its scale is graded on that scale alone. So "somewhat elevated" to "slightly elevated" is just ▼ somewhat → slightly.

## Limits
**A move can show as other changes.**
- No sentence ends at "U.S.", "Dec." or "No.", at a stop with two footnotes' marks, at "。", or at a label under a heading with no colon. ●, ▪ and – aren't bullets.
- A sentence that moved to another section isn't shown as moved if it finds a like partner there, or a like sentence took its place. A reworded heading no longer starts a section.

**A shift can be false, or be missed.**
- Wrongly paired sentences can cause either. Two like sentences that exchange their terms can show as a move if they aren't side by side, or if the terms have more words than the rest differs by.
- A clause that passes to another pair shows as removed and added, and its own shift is missed.
- Negation, ranges and comparatives aren't read, and a phrase is graded by the term that's in it. So "not strong" counts as "strong", and "very strong" to "extremely strong" is ▼. To grade such a phrase, list it on a scale.
- A term is set against the first one in its place, so putting a new term before it can give a false shift. So can reordering short clauses.
- A qualifier has to stand right before its term, so "slightly more elevated" can be a shift on two scales. A dropped qualifier can be missed if the sentence also uses its term with another one.
- Terms don't match through ligatures or soft hyphens.
- Splitting or joining can give a false shift if, in the same sentences, a word changes place, or is exchanged for one that went or came somewhere else. So it can if a term comes or goes with other words, if several words that make half of a sentence come or go, or if most of the changed sentences were shuffled. A real shift there can stand by another clause that has the same term.

**Putting back doesn't always end a change.**
- In a list whose labels were lost or damaged, going on with Tab and Ctrl-R can add the same words without end. Ctrl-R itself can lose an item's label, if the item has several sentences, so this can start from a sound list.
- Ctrl-R can leave quotes of two styles, as in `“strong"`, and nothing points that out. The two ends of a range go back separately.

**Saving has gaps.**
- A Ctrl-S that's typed ahead behind thousands of mouse events can pass for an answer to the warning.
- Another program could change a file in the instant between a check and a write.
- After a signal, or once the terminal closes, the editor has five seconds. If a save hangs, whatever wasn't yet saved is lost.

**The editor has rough edges.** Ctrl-V doesn't give an item or a paragraph its own line again, and the bottom panel may cut a long sentence short.

**Very long statements are slow.** A key takes about a millisecond with 40 sentences, and 14 ms with 400 that are all reworded and shuffled. That grows with the square of the number of reworded sentences. With 4,000 it takes 0.3 to 2 s, by how alike they are, and one sentence of 4,000 clauses takes about 4 s.
