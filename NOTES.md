# Notes

## Rules that must always hold
1. **Nothing is lost in the comparison.** Both statements can be rebuilt from it, byte for byte.
2. **Only the two texts matter.** How I typed the draft makes no difference to the comparison, so deleting and retyping a word shows no change.
3. **Every difference is shown and counted as a change, except a mark's style,** which by itself never is. So case, punctuation and spacing are changes too.
4. **A sentence that merely moved is shown as moved,** and not as one removed and another added. But a section's old and new sentence, if alike, are never both paired into other sections.
5. **No sentence is in two pairs,** and taking in parts never undoes a pair.
6. **No shift in tone is made up.** One is reported only between paired sentences that use terms from the same scale. A term in a matched clause is never set against one in a clause that's matched with another.
7. **Merely splitting or joining sentences, with every term left as it was, never gives a shift in tone.** That holds too when I move, add or remove an unrelated sentence, or add or drop a word.
8. **Exchanging one qualifier for another on its scale is never reported as if I had added or dropped it.**
9. **Any change can be put back at the caret, and that leaves my other wording alone.** So a break that's a change of its own goes back without the rewording beside it, and the reverse.
10. **Putting back a sentence never runs the rest of a paragraph into another.** It only respaces between sentences, and never narrows a gap in doing so.
11. **The last statement's file is never written, and another program's text is never overwritten before I've been warned.**
12. **My draft is never dropped without a word.** However editing ends, all that the screen had shown of it is in its file or, byte for byte, in a copy in unsaved-drafts, unless neither can be written. That copy never replaces any file. A signal during a save that hangs is the one way to lose the draft unawares.
13. **"Saved." is shown, and the editor ends with code 0, only when the file holds my draft.**

README.md explains the words used here, and gives the known limits of these rules.

## Other rules
### Words and quotes
- Changed spacing is drawn with · and ¶.
- Words joined by a hyphen or a slash are one word, so "low-income" isn't a use of "low".
- Marks such as « „ ′ and \` only match themselves.
- A change begins and ends where it would if all marks were straight. So a mark inside one, as between two changed words, is struck and put back with it, and a mark beside one stays as I typed it.
- The bottom panel, and the place that a moved sentence left, show the last statement's wording with its marks. Moving the sentence back keeps the draft's.

### Sentences and sections
- A single line break doesn't end a sentence. Nor does the stop in a title or an initial, or one before a lower-case word.
- A label is a number such as "1.", or one letter, one or two digits, or a Roman numeral up to x, written as "(a)" or "a)" in either case. It starts an item after a sentence's end, or at the start of a line if a colon or another labeled item comes before it.
- A footnote's mark comes straight after a stop. It's raised digits, digits in square brackets, or plain digits where a letter comes before the stop, and it isn't part of the last word. A closing quote or bracket may come on either side of it. A lower-case word after it continues the sentence, and there "slight.1" is one word.
- Any other sentence with a heading's text counts as a second copy of it, and one that ends in "U.S." has a stop. What comes before the first heading is a section too.

### Pairs and moves
- Sentences in the same place need only share half of the shorter one's words to be a pair. In pairing, and in finding parts, words of up to three letters count half.
- Two neighbors that would be paired crosswise are paired in place, if they're as alike as any pair there has to be, and that strikes and adds no more words. Rule 4 wins over that.
- As few sentences as possible count as moved. One that only changes paragraph, without passing another, shows as changed spacing.

### Splits and joins
- Sentences are first paired one to one. A pair then takes in unpaired sentences one at a time. One qualifies if it stands next to a part, with no blank line or start of an item between them, at least half of its words are in the whole, and it brings more than one word of the whole that no part has yet. If all of its words are in the whole, bringing any is enough.
- The sentence before a lone part also qualifies if the whole opens with it and the same spacing, as when an item has lost its bullet.
- The sentence that brings most is taken first, then a split before a join, then the earlier sentence, and then it goes to the pair before it.
- In finding parts and in matching clauses, each word is shared once, in any case, but "May" isn't "may". Punctuation, an item's label and a footnote's mark aren't words.
- Any change that has a break is counted as "split" or "joined". A break's own change includes the next word if that only changed case. Putting it back doesn't change the case of a next word that was reworded.
- A break stays in its larger change if that has another break or joint, or if its joint would run into a word on going back alone, as the "but" of "strong—but" would, or a "While" that opens the whole.
- A new footnote's mark or closing quote after a break's stop goes back with the break, and the panel says "Ctrl-R puts back". If the joint has the same mark or quote, in any style, the break is a change of its own.
- A stop that both statements have at a split or a join is no change. That's so after the same word, or where the part ends in "etc.", "Ltd.", "Inc.", "Corp." or "Co.". Otherwise, putting back an abbreviation beside a break, or the reverse, leaves just one stop.
- For a split or a join, the bottom panel grows to fit the last statement's side, so long as the draft keeps eight rows.

### Scales and shifts
- Terms match whether an apostrophe or a quotation mark is curly, a hyphen non-breaking or an accent a separate character, and a scale's longest term wins.
- A scale may repeat a term with its marks in another style, but only at the same grade. Shifts show the first form.
- In the scales, a comment is a whole line that begins with #. After a term, # is part of that term.
- Two terms that share several scales make a shift on each. A sentence's shifts are listed in the scales' order, and those on one scale clause by clause, as the draft reads.
- A clause ends at a joint that's outside a term, once it has three words. A term's words count towards those, and joints don't. A break always ends one.
- Joints and terms don't help clauses to match. Words are only left out where they form a term, so the "is" of "Growth is weak" counts, though a scale lists "is prepared to".
- Terms that matched clauses leave over are graded across the sentence. A term with none in its place is set against another only if just one term of the scale went and just one came. One that only changed clause neither went nor came.
- A pair has no shift on a scale if both sides have the same terms of it in the same order, and the words of one side that the other still has are in order too. It needn't be a split or a join.
- Where one term is another with a qualifier in front, adding or dropping the qualifier is a shift, even beside a second one that stays. It's an exchange if the qualifier gave way to, or took the place of, another term of a scale that it's on.
- If another use of the term could make it an exchange, and those two aren't both in matched clauses, a qualifier only counts as added or dropped where the whole sentences would show that too.

### Putting back, cutting and pasting
- A moved sentence's rewording goes back separately. A pair's parts move back together, still split or joined.
- When Ctrl-R takes out a sentence or moves it back, the rest of its paragraph or item stays apart from those before and after. A break that the last statement lacks then shows as a change of its own. What's left of an item that lost its label has a line of its own, or comes after a blank line if the item above has no stop.
- A removed sentence that comes back stays apart from a neighbor that a paragraph's break or an item's start parted it from in the last statement. If I had moved that neighbor into its paragraph, that puts a break in the paragraph. A sentence that's moved back stays apart too, unless that neighbor has also moved. Neither runs into a heading or an item, nor takes the new end of a paragraph into its own.
- A sentence that had a line to itself goes back on it, if erasing it left that line empty.
- If putting back a change moves the end of a sentence, other changes can appear in its place.
- Ctrl-X only cuts a sentence of the draft that the caret touches on the screen, and just one part of a split. Before any is cut, Ctrl-V only says "Cut a sentence with Ctrl-X first."
- A sentence that's put back or pasted gets a space or a blank line if it would run into its neighbor.

### Files
- New line breaks are CR LF if the last statement has any. A byte-order mark isn't compared, and the draft's is kept.
- Ctrl-C, a hangup and SIGTERM save the draft too. There's no quitting without saving.
- A signal, or closing the terminal, drops the keys that are still waiting, but Ctrl-C and Ctrl-Q wait their turn behind them. Saving every second goes on while the editor catches up.
- Ctrl-S, Ctrl-E and every way of ending go by what the draft's file holds at that moment, whether or not I've typed. If it's missing, the draft is written again. The file isn't watched in between, unless there's typing to save.
- If it holds other text, saving stops and Ctrl-Q asks first. A Ctrl-S that was typed ahead doesn't overwrite it, so the warning waits until the editor has caught up with my keys.
- The warning is about the file, so Ctrl-S also overwrites text that arrived after it. A window of one row has no room to show it.
- While Ctrl-Q's question or the help shows, Ctrl-S does nothing. If the draft gets saved while the question shows, the editor quits.
- "Saved." goes as soon as I change the draft or a save fails.
- A draft that can't be saved at the end is printed with the reason, and with � for any control character but a tab or a line break. After a signal, the exit code is that signal's.
- Its copy takes the first free name of 1.txt, 2.txt and so on. A folder or a link uses up a name, and so does the last statement, even while it's missing. The copy keeps the draft's byte-order mark, and only I can read it, unless the disk has no permissions.
- If a link makes the draft's file and the last statement's one file while I'm editing, saving stops with a warning, and Ctrl-S doesn't override that. Saving goes on if the last statement is merely gone or out of reach.
- An export replaces any file of its name, except the two statements and the scales. It doesn't take their names even while they're missing, and it's refused if one of their folders can't be reached to check.
- Both statements can be rebuilt from the export. Where only a mark's style differs, it keeps the last statement's form unseen, in a `data-last` attribute.
