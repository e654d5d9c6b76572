# This Statement Against Last

A terminal editor for drafting a policy statement against its predecessor. As you type, it pairs old and new sentences, marks changed words, recognizes sentences that were moved, split or joined, and shows where the tone has shifted on your own scales of wording.

    stet build -o tmp/againstlast
    cp examples/draft.txt tmp/draft.txt
    tmp/againstlast examples/last.txt tmp/draft.txt

Both files are plain UTF-8 text. The first is only read. The second starts as a copy of the first if it's missing, and is saved every second as you type. If another program has put other text in it, you're warned at the next save, and only a Ctrl-S after that overwrites it.

If editing ends and the draft can't be saved, it's printed, and copied into the folder unsaved-drafts, where you started the editor. That includes closing the terminal. The copy takes the first free name of 1.txt, 2.txt and so on, and only you can read it, unless the disk has no permissions. The closing message names it, or says why there's none. Keys that are still waiting at a signal or the close are dropped, but nothing that the screen had shown is. A signal during a save that hangs can still lose the draft.

## The screen
Removed words are red and struck through, and added ones green and underlined. A moved sentence is cyan, with `[1→]` where it was and `[→1]` where it is. Struck words aren't part of the draft. The bottom panel has the last statement's version of the caret's sentence, and says what Ctrl-R would put back.

▲ and ▼ in the margin mark a stronger or a weaker term. The side panel shows each step on its scale, from ○ to ●.

| Key | What it does |
|-|-|
| Tab, Shift-Tab | Goes to the next or the previous change |
| Ctrl-R | Puts back the change at the caret |
| Ctrl-X, Ctrl-V | Cuts the sentence at the caret, and pastes it |
| Ctrl-Z, Ctrl-Y | Undoes and redoes |
| Ctrl-E | Exports the marked comparison as one web page, to comparison.html, or to `--export FILE` |
| Ctrl-Q | Saves and quits |
| F1 | Lists the other keys |

**The export isn't private.** It has the whole draft, and gets your usual permissions, even if only you can read the draft's file.

Ctrl-V doesn't give an item or a paragraph its own line again. The bottom panel may cut a long sentence short.

## Curly and straight quotes
`'`, `‘` and `’` are one mark, and `"`, `“` and `”` are another. The statements are compared as if all of these were straight, so a mark's style alone is no change. It isn't marked or counted, Tab passes it, and Ctrl-R finds nothing there. The screen and the exported page show the draft's form, and the bottom panel has the last statement's.

Exchanging a single mark for a double one is still a change, and so is adding or dropping one. Other marks, such as « „ ′ and \`, only match themselves.

Putting back a change brings the last statement's wording for it, with the marks that it had there. The editor never restyles a mark of its own accord. So Ctrl-R can leave quotes of two styles, as in `“strong"`, and nothing points that out.

## Sentences
A stop that would end a sentence still does with a footnote's mark straight after it: raised digits, digits in square brackets, or plain digits where a letter comes before the stop. The mark belongs to that sentence, but not to its last word.

Each item of a list is a sentence. It starts with a bullet, a number such as "1.", or a label of one letter, one or two digits, or a Roman numeral up to x, written as "(a)" or "a)". Only `-`, `*` and `•` are bullets, and not ●, ▪ or –. A bullet or a paragraph's number belongs to its first sentence, and goes wherever that does.

"U.S.", "Dec." or "No." before a capital, a stop with two footnotes' marks, "。", and a label under a heading with no colon don't end a sentence, so moving a sentence there shows as other changes.

## Sections and stock sentences
A *heading* is a sentence with no stop that's a paragraph by itself, and is in each statement just once. Its section runs to the next heading, and what comes before the first is a section too. Sentences that are the same, or share half of their words, are first paired within their section, and only those left over are paired across sections.

So a sentence that moved to another section isn't shown as moved if it finds a like partner there, or a like sentence took its place. A heading that's reworded no longer starts a section.

Where two neighbors would be paired crosswise, they're paired in place if they're alike enough, and that strikes and adds no more words. So exchanging their terms shows two shifts. It can still hide them if the two aren't side by side, or if the terms have more words than the rest differs by.

## Split and joined sentences
One sentence, the *whole*, may be paired with several in a row in the other statement, its *parts*. That's a split if the parts are in the draft, and otherwise a join. Sentences are first paired one to one. A pair then takes in unpaired sentences, one at a time and in one statement only. A sentence qualifies if:
- it stands next to a part, with no blank line or start of a list's item between them;
- at least half of its words are in the whole; and
- it brings more than one word of the whole that no part has yet. If all of its words are in the whole, bringing any is enough.

The sentence before a lone part also qualifies if the whole opens with it and the same spacing, as when an item has lost its bullet.

Each word counts once, in any case, and one of up to three letters counts half. The sentence that brings most is taken first, then a split before a join, then the earlier sentence, and then it goes to the pair before it.

The parts are compared and graded together against the whole, and make one move. Ctrl-X still cuts just one. A clause that passes from one pair to another isn't followed, so it shows as removed and added, and its own shift is missed.

Where a row of sentences keeps its words in order, and only their ends or joints differ, a term that stayed is in no shift, however those sentences are paired. Other sentences may come, go or move, even into the row, and it may gain or lose words, or have another term regraded. A false shift is still possible if, in the same row:
- a word changes place, as when "whereas" goes from one break and comes at another;
- a word is replaced by one that went from somewhere else, or the reverse;
- a term comes or goes together with other words; or
- two or more words, making half of a sentence, come or go.

It's also possible where most of the changed sentences were shuffled too. And a real shift in such a row can stand by another clause that has the same term.

A *break* is the stop and spacing between two parts, and a change that has one is counted as "split" or "joined". A *joint* is a run of commas, semicolons, "and", "but" or "while". Where a change has just one break, and just one joint on its other side, those are a change of their own, with the next word if that only changed case. Ctrl-R there joins or splits the sentences, and keeps the rewording beside them. It doesn't change the case of a next word that was reworded. A new footnote's mark or closing quote after a break's stop goes back with the break. A stop that both statements have, as after "etc.", is no part of the change.

## Your own scales
`--scales FILE` replaces the [built-in scales](src/default_scales.txt). Write one on each line, weakest first, with `=` between terms of the same grade.

    pace: slight < modest = mild < moderate < strong < very strong
    commitment: may < is prepared to < will

Terms match in any case, except that "May", written just so, is a different word from "may", in a statement and on a scale.

Each clause is graded against its match in the other sentence, so swapping two that have matches gives no shift. Clauses are matched by shared words, and not by grammar.
- A clause ends at a comma, a semicolon, "and", "but" or "while" that's outside a term, once it has three words. Those joining words are never counted. A break always ends one.
- An old and a new clause match if they share a word, and share more than either does with any other clause of the opposite sentence. Each word counts once, in any case, and terms are left out.
- Terms that are left over are then graded across the sentence, unless both are in matched clauses.

Exchanging a qualifier for another on its scale is graded on that scale alone. With the built-in scales, "somewhat elevated" to "slightly elevated" is just ▼ somewhat → slightly. A qualifier has to stand right before its term, so "slightly more elevated" would be a shift on both scales. This rule wins over matched clauses: where they part a term from a use of it that has another qualifier, that reads as an exchange, so a qualifier that really was dropped can be missed.

Negation isn't read, so "not strong" counts as "strong". To grade such a phrase, list it on a scale, as in `pace: weak < not strong < strong`. Ranges and comparatives aren't read either, but a phrase such as "modest to moderate" or "less elevated" can be listed too. An unlisted phrase is graded by the term that's in it, so "very strong" to "extremely strong" is ▼. A range's two ends are separate changes.

A term is set against the first one in its place, so putting a new term before it can give a false shift. So can reordering short clauses that have no clear match. Terms don't match through ligatures or soft hyphens.

## What's proved
These hold wherever the code doesn't panic. That it doesn't is only tested, and so is drawing the results on the screen and in the export.

**The comparison**
- It gives back both statements, byte for byte.
- It lists a change if the two texts differ in more than their marks' style, and none otherwise.
- Within a pair, a stretch of wording is listed as changed just if its two sides differ in more than style. It's only tested that style doesn't affect where a stretch ends, or which sentences are paired, moved, split or joined.
- When a pair takes in parts, it keeps its two sentences, gains parts in one statement at most, and takes no sentence from another pair. Pairing sentences one to one beforehand is only tested, and so is choosing the parts.
- After any edit, undo or putting back, the editor holds the comparison and the shifts that the two texts and the scales would give afresh.

**Shifts in tone.** These take the pairs as given, so wrongly paired sentences can still give a false shift, or hide a real one. Choosing the pairs, finding words and clauses, and counting the words that two clauses share are only tested. Here a pair's parts count as one sentence.
- A shift is only reported for two sentences that the comparison pairs, where the old one has the old term, the new one has the new term, and those are different grades of one scale.
- Two clauses match just if they share a word, and each shares fewer with any other. A term in a matched clause is never set against one in a clause that's matched with another.
- If both sentences use a scale just once, at different grades, there's exactly one shift on it, from the old term to the new. Sentences that use a scale several times are only tested. The shift may be left out in three cases:
  - The two terms are in clauses that each match some other clause.
  - One of the two was found to have stayed as it was, in a row of sentences with other ends or joints. Finding those is only tested.
  - One term is the other with a qualifier, and a term of that qualifier's scale stands right before the shorter one. What's reported then is only tested.
- Merely splitting or joining sentences should give no shift. That's proved for one pair whose sides have the same terms, and the same words in the same order, apart from joints. It's only tested where a word came or went, or a clause passed to another pair.
- A shift's arrow is ▲ if the new grade is higher, and otherwise ▼.

**Putting back.** In statements of over 50 KB together, a signal may drop the key instead. That nothing else does is only tested.
- The change's stretch of the draft is replaced by the last statement's, and every other byte stays as it was. At a split or a join, a stop may be left out if the draft has one right beside it. A sentence comes and goes with its own spacing, or gets a space or a blank line in place of that. Up to three gaps may then be respaced, to keep paragraphs and items apart. That those only hold white space is checked on every call, and choosing them is only tested. A move keeps its new wording.
- It isn't proved that the change is gone once the texts are compared again. In a list whose labels were lost or damaged, going on with Tab and Ctrl-R can still add the same words again and again. Finding the change at the caret is only tested, and so are which spacing goes with a sentence, and parting a break from the rewording beside it.

**Saving.** These are about the calls that the program makes. What the disk does with them is only tested, and another program could still change a file in the instant between a check and a write.
- Editing starts from the text that was read from the draft's file, if there was one.
- Nothing is written but by saving the draft, copying it and exporting. A save or an export first asks the system whether its file is the last statement's, and stops if so. If that can't be answered and the last statement's can't be found, the draft may still be saved. That the paths stay as the command line gave them is only tested, and so is keeping off the name of a missing file, directly or through a link.
- Ctrl-S only says "Saved." after the draft was written to its file or found there. Taking that off the screen again is only tested.
- A save only replaces what the file held at the start, or a draft of this sitting, unless it's told to overwrite. It's only told to once the warning has been raised. That the warning is drawn by then, and that keys typed ahead don't count, is only tested.
- Once the screen has closed, the draft is saved. Failing that, a copy is tried, the draft is printed, and the program returns 1. It's only tested that printing just replaces control characters, and that the exit code after a signal is that signal's.
- It isn't proved that the editor gets that far. After a signal, or closing the terminal, it has five seconds. If a save hangs, whatever wasn't yet saved is lost. That waiting keys or a slow comparison don't use up that time is only tested.
- The copy has the draft's very bytes, and is only written by a call that makes a new, private file and replaces none. It's only given up once the disk has refused its folder or its file, and not for a name that's taken. That it takes the first free name in unsaved-drafts, and that the message gives that, is only tested.

## What's checked on every call
That a comparison's pieces fit the texts and reach their ends, and that each move has just one end in each statement, with the same old sentence at both. It's proved that no comparison that breaks these is returned. That the checks always pass is only tested.

## What's only tested
Besides the above: that a save isn't refused needlessly, finding sentences, that paired sentences are alike and keep to their sections, that a sentence that merely moved is shown as moved, reading the scales, cutting and pasting, the screen, saving through disk failures and power cuts, and the export. The tests rebuild both statements from the export with an HTML tokenizer, including quotation marks and CR LF. Where only a mark's style differs, the page keeps the last statement's form unseen, in a `data-last` attribute.

## Speed
A key takes about a millisecond in a statement of 40 sentences, and 14 ms in one of 400 that are all reworded and shuffled. That grows with the square of the number of reworded sentences.

| 4,000 sentences, all reworded | A key takes about |
|-|-|
| Distinct, or differing only by a number | 0.3 s |
| Differing only by a number, and shuffled | 0.5 s |
| Drawn at random from the same 20 words | 2 s |

Splits and joins add little: a key takes about 0.1 s with 2,000 sentences split in two. One sentence of 4,000 clauses takes about 4 s, whether or not it's split at each.
