# Notes

## Rules that must always hold
1. **Nothing is lost in the comparison.** Both statements can be rebuilt from it, byte for byte.
2. **Only the two texts matter.** How I typed the draft makes no difference to the comparison, so deleting and retyping a word shows no change.
3. **Every difference is shown and counted as a change, except a mark's style,** which by itself never is.
4. **A sentence that merely moved is shown as moved,** and not as one removed and another added. But a section's old and new sentence, if alike, are never both paired into other sections.
5. **No sentence is in two pairs,** and taking in parts never undoes a pair.
6. **No shift in tone is made up.** One is reported only between paired sentences that use terms from the same scale. A term in a matched clause is never set against one in a clause that's matched with another.
7. **Merely splitting or joining sentences, with every term left as it was, never gives a shift in tone.** That holds too when I move, add or remove an unrelated sentence, or add or drop a word.
8. **Exchanging one qualifier for another on its scale is never reported as if I had added or dropped it.**
9. **Any change can be put back at the caret, and that leaves my other wording alone.** So a break that's a change of its own goes back without the rewording beside it, and the reverse.
10. **Putting back a sentence never runs the rest of a paragraph into another.** It only respaces between sentences, and never narrows a gap in doing so.
11. **The last statement's file is never written, and another program's text is never overwritten before I've been warned.**
12. **My draft is never dropped without a word.** However editing ends, all that the screen had shown of it is in its file or, byte for byte, in a copy in unsaved-drafts, unless neither can be written. That copy never replaces any file. A signal during a save that hangs is the one way to lose the draft unawares.
13. **"Saved." is shown, and the editor ends with code 0, only when the file holds my draft.**

README.md explains the words used here, and gives the known limits of these rules.

## Other rules
- Case, punctuation and spacing are changes too. Changed spacing is drawn with · and ¶.
- A change begins and ends where it would if all marks were straight. So a mark inside one, as between two changed words, is struck and put back with it, and a mark beside one stays as I typed it.
- The place that a moved sentence left shows the last statement's wording, with its marks. Moving it back keeps the draft's.
- A blank line or a list's item ends a sentence, and a single line break doesn't. Nor does the stop in a title, an initial or "U.S.", or one before a lower-case word.
- A label, in either case, starts an item after a sentence's end, or at the start of a line if a colon or another labeled item comes before it.
- A closing quote or bracket may come on either side of a footnote's mark. A lower-case word after the mark continues the sentence, and there "slight.1" is one word.
- Words joined by a hyphen or a slash are one word, so "low-income" isn't a use of "low".
- Two sentences are a pair if they share half of their words, or if they're in the same place, half of the shorter one's. Words of up to three letters count half. A pair then takes in the other parts of a split or a join, as README.md says.
- Neighbors that are paired in place, and not crosswise, need only be as alike as any pair in their position. Two that merely changed places, word for word, still show as a move.
- A heading has to be a paragraph by itself in both statements, and any other sentence with its text counts as a second copy. One that ends in "U.S." has a stop.
- In finding parts, punctuation, an item's label and a footnote's mark aren't words, and "May" isn't "may".
- A break stays in its larger change if its joint would run into a word on going back alone, as the "but" of "strong—but" would, or a "While" that opens the whole.
- A break with a new footnote's mark or closing quote isn't a change of its own, and the panel says "Ctrl-R puts back", unless the joint has the same mark or quote, in any style.
- A stop that both statements have at a split or a join is no change. That's so after the same word, or where the part ends in "etc.", "Ltd.", "Inc.", "Corp." or "Co.". Otherwise, putting back an abbreviation beside a break, or the reverse, still leaves just one stop.
- For a split or a join, the bottom panel grows to fit the last statement's side, so long as the draft keeps eight rows.
- A pair has no shift on a scale if both sides have the same terms of it in the same order, and the words of one side that the other still has are in order too. It needn't be a split or a join.
- As few sentences as possible count as moved. One that only changes paragraph, without passing another, shows as changed spacing.
- Terms match whole words, whether an apostrophe or a quotation mark is curly, a hyphen non-breaking or an accent a separate character, and a scale's longest term wins. Two terms that share several scales make a shift on each.
- A scale may repeat a term with its marks in another style, but only at the same grade. Shifts show the first form.
- In the scales, a comment is a whole line that begins with #. After a term, # is part of that term.
- A term is set against the first one in its place in the clause or sentence. Failing that, it's set against another only if just one term of the scale went and just one came. One that only changed clause neither went nor came.
- Words are only left out of matching clauses where they form a term. So the "is" of "Growth is weak" counts, though a scale lists "is prepared to".
- A term's words count towards a clause's three. Punctuation, an item's label and a footnote's mark don't count, and aren't shared.
- A sentence's shifts on one scale are listed clause by clause, as the draft reads.
- Where one term is another with a qualifier in front, there's no shift between the two if the qualifier gave way to, or took the place of, another term of a scale that it's on. That's graded on the qualifier's scale alone. Adding or dropping it is still a shift, even beside a second qualifier that stays.
- If another use of the term could make it an exchange, and those two aren't both in matched clauses, a qualifier only counts as added or dropped where the whole sentences would show that too.
- Putting back a move keeps the sentence's new wording, which goes back separately. A pair's parts make one move, and go back together, still split or joined.
- Ctrl-X only cuts a sentence of the draft that the caret touches on the screen, and just one part of a split.
- A sentence that's put back or pasted gets a space or a blank line if it would run into its neighbor.
- When Ctrl-R takes out a sentence or moves it back, the rest of its paragraph or item stays apart from those before and after. A break that the last statement lacks then shows as a change of its own.
- An item's bullet or label goes with its first sentence, for Ctrl-R as for Ctrl-X. After Ctrl-R, the rest of the item has a line of its own, or comes after a blank line if the item above has no stop.
- A removed sentence that comes back stays apart from a neighbor that a paragraph's break or an item's start parted it from in the last statement. If I had moved that neighbor into its paragraph, that puts a break in the paragraph. One that's moved back does too, unless that neighbor has also moved. Neither runs into a heading or an item, nor takes the new end of a paragraph into its own.
- A sentence that had a line to itself goes back on it, if erasing it left that line empty.
- The texts are compared afresh after a change is put back. If that moved the end of a sentence, other changes can appear in its place.
- New line breaks are CR LF if the last statement has any. A byte-order mark isn't compared, and the draft's is kept.
- Ctrl-C, a hangup and SIGTERM save the draft too. There's no quitting without saving.
- A signal drops the keys that are still waiting, but Ctrl-C and Ctrl-Q wait their turn behind them. Saving every second goes on while the editor catches up.
- Ctrl-S, Ctrl-E and every way of ending go by what the draft's file holds at that moment, whether or not I've typed. If it's missing, the draft is written again. The file isn't watched in between, unless there's typing to save.
- If it holds other text, saving stops and Ctrl-Q asks first. Only a Ctrl-S that's pressed once the warning shows overwrites it, and not one that was typed ahead. So the warning waits until the editor has caught up.
- The warning is about the file, so Ctrl-S also overwrites text that arrived after it. A window of one row has no room to show it.
- While Ctrl-Q's question or the help shows, Ctrl-S does nothing. If the draft gets saved while the question shows, the editor quits.
- "Saved." goes as soon as I change the draft or a save fails.
- A draft that can't be saved at the end is printed with the reason, and with � for any control character but a tab or a line break. The exit code is 1, or after a signal, that signal's.
- Its copy keeps those characters, and the draft's byte-order mark. A folder or a link uses up a name, and so does the last statement, even while it's missing.
- If a link makes the draft's file and the last statement's one file while I'm editing, saving stops with a warning, and Ctrl-S doesn't override that. Saving goes on if the last statement is merely gone or out of reach.
- An export replaces any file of its name, except the two statements and the scales. It doesn't take their names even while they're missing, and it's refused if one of their folders can't be reached to check.
