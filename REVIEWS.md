# Reviews

Bugs 1, 2, 3, 5 and 6 have since been fixed, and the first question settled. The owner left the other points as built, and README.md gives their limits.

## 2027-01-08, at 7a0859c
I drove the built program on a terminal: cases by hand, 300 sittings of random keys that were then undone, and statements of 4,000 sentences. I tried signals, closing the terminal, two editors, links, and a draft's file that was emptied or replaced. I also ran about 750,000 generated pairs through the comparison with a caller of my own, putting back each change. Nothing panicked. Straightening the quotes in 90,000 pairs changed no count and no shift.

Each bug was seen in the built program, with the built-in scales. Examples give the last statement, and then the draft.

### Bugs, worst first
**1. Splitting and joining sentences can give a shift in tone that nobody wrote.**

    The vote was unanimous. Output fell. Unemployment is high, and inflation is low.
    Output fell, and unemployment is high. Inflation is low. The vote was unanimous.

- Right: no shift. One sentence moved, and the others only end at other places, with every word kept. NOTES.md rules a shift out there, "however those are paired" (rule 13).
- Seen: ▲ low → high. Without the sentence on the vote, there's no shift.

These two each give ▲ moderate → strong and ▼ strong → moderate, though no term changed. The first adds an unrelated sentence, and the second adds one word.

    Output fell. Growth was strong. Exports were weak, and wage growth was moderate.
    The vote was unanimous. Output fell, and growth was strong, and exports were weak. Wage growth was moderate.

    Growth was strong. Job gains were modest, while wage growth was moderate.
    Growth was strong, but job gains were modest overall. Wage growth was moderate.

**2. Where a sentence is split after "etc." or "Ltd.", Ctrl-R damages the draft and the change stays.**

    Prices rose for food, fuel, etc., and wages fell in most regions.
    Prices rose for food, fuel, etc. Wages fell in most regions.

- Right: just "1 split", and Ctrl-R gives the last statement again (rule 5). Both texts have the stop of "etc.".
- Seen: "1 reworded, 1 split", with that stop struck. Tab and Ctrl-R gives `etc.. Wages`, and the count stays the same. Going back to that change and pressing Ctrl-R adds another stop each time, without end. Putting back the split instead gives `etc, and wages`, though the panel only offered to join the sentences.

**3. Closing the terminal while the editor is behind with its keys loses text, with no copy.**

The last statement is `Prices in region N rose at a strong pace.` for N from 0 to 99, and the draft has "modest" in each. Type `KEEP `, and as soon as it shows, send 3,060 characters as plain keys, as a paste arrives from a terminal that doesn't bracket it. Close the terminal a second later.

- Right: the draft is in its file or in unsaved-drafts, at least as far as it was shown. Rule 10's one exception is a save that hangs, and the disk was fine.
- Seen: the program ends after 5 s. The file has neither `KEEP ` nor the paste, and there's no unsaved-drafts. With 400 sentences, 1,020 characters do it, and SIGTERM does the same, saying only "stopped: the grace period after a signal ran out". Left alone, those keys take about 10 s, and nothing is saved meanwhile. With 40 sentences, nothing was lost.

**4. A sentence that merely moved isn't shown as moved after "Dec.", "No." or two footnotes' marks.**

    Inflation peaked in Dec. Prices rose. Output fell.
    Prices rose. Inflation peaked in Dec. Output fell.

- Right: "1 moved" (rule 4). README.md is meant to give the limits of finding sentences, and neither it nor NOTES.md has these.
- Seen: "1 reworded, 1 split, 1 removed". `Growth was strong.[1][2]` as the first sentence gives the same, and `The vote was No.` gives "2 reworded".

### For the owner to decide
These follow the rules as they're written, or a gap that's already named, but could mislead or annoy.
- **Should two like sentences that stayed in place be paired there?** `Job gains have been strong. Wage gains have been modest.` to `Job gains have been modest. Wage gains have been strong.` shows a move, Job and Wage exchanged, and no shift. Both real shifts are missed.
- **Should a clause that passes to another pair be graded?** `Growth was strong, and job gains were modest. Prices rose.` to `Growth was strong. Job gains were weak, and prices rose.` has no shift, and nothing says that one may have been missed.
- **Should reordering short clauses give shifts?** `Growth is strong in the north and weak in the south.` to `Growth is weak in the south and strong in the north.` gives ▼ strong → weak and ▲ weak → strong.
- **Should a phrase that's not on a scale be graded by its last word?** "very strong" to "extremely strong" is ▼, and so is "highly likely" to "highly probable". "strong" to "not strong" has no shift.
- **Should Ctrl-R leave mismatched quotes?** `Growth was “strong” today.` to `Growth is "flat" today.` goes back as `Growth was “strong" today.`. That reads "no changes", so nothing points it out before publication. The opening mark is also struck, though only its style changed.
- **Should a pasted item or paragraph keep its own line?** Ctrl-X and then Ctrl-V on a list's item gives `- Rates stay at 4 percent. - Bond holdings run down.` on one line. A paragraph of one sentence likewise joins the next.

## 2027-01-08, a second review, at 4a26fe4
I looked at what the review above left out: headings, paragraphs, numbered and bulleted lists, hard-wrapped text, and sections that repeat stock sentences. On a terminal I tried the mouse, the help, tiny windows, undo, tabs and control characters, a slow paste and one of 1 MB, files that aren't UTF-8, pipes, a missing folder, a limit on file size and 300 scales. In about 280,000 generated pairs, half of them of odd Unicode, Tab reached every change and Ctrl-R never panicked. I didn't try files without permissions, or see the export in a browser.

Each bug was seen in the built program, with the built-in scales. Examples give the last statement, and then the draft. **Here ¶ stands for a blank line, with no spaces around it.** The numbers go on from the review above.

### Bugs, worst first
**5. Where sections use the same stock sentence, shifts are reported between sections, and can point the wrong way.**

    Boston ¶ Growth was modest. ¶ Dallas ¶ Growth was strong.
    Boston ¶ Growth was strong. ¶ Dallas ¶ Growth was moderate.

- Right: "2 reworded", with ▲ modest → strong for Boston and ▼ strong → moderate for Dallas. Two words changed and nothing moved. With "solid" for Boston's new word, both are graded rightly.
- Seen: "1 reworded, 2 moved", and one of the moves is the heading "Dallas". The only shift, on the screen and in the export, is ▲ modest → moderate, on Dallas's sentence, which got weaker. The first question above is about shifts that are missed, but here a false one is shown.

Moving a section can give shifts in sentences that nobody edited:

    Boston ¶ Growth was strong. Prices rose slightly. ¶ Dallas ¶ Growth was weak. Prices rose slightly. ¶ Atlanta ¶ Growth was weak. Prices rose sharply.
    Boston ¶ Growth was strong. Prices rose sharply. ¶ Atlanta ¶ Growth was weak. Prices rose sharply. ¶ Dallas ¶ Growth was weak. Prices rose slightly.

- Right: one rewording and one shift, Boston's. Dallas and Atlanta merely changed places, word for word (rule 4).
- Seen: "3 reworded, 2 moved", with a further ▲ slightly → sharply for Atlanta and ▼ sharply → slightly for Dallas.

**6. Ctrl-R on one sentence of a new paragraph deletes the paragraph's break, and runs a heading into the text.**

    Prices rose. ¶ Decision ¶ Rates stay.
    Prices rose. ¶ Jobs grew. Output fell. ¶ Decision ¶ Rates stay.

Press Tab twice, and Ctrl-R, to take out "Output fell."

- Right: `Prices rose. ¶ Jobs grew. ¶ Decision ¶ Rates stay.`, as Ctrl-X gives there. Putting back leaves the rest alone (rule 5).
- Seen: `Prices rose. ¶ Jobs grew. Decision ¶ Rates stay.` is saved. The count reads just "1 added", so the lost break isn't a change that Tab could find.

With those two texts exchanged, Tab and Ctrl-R puts "Jobs grew." back and gives the same `Jobs grew. Decision`. At the end of a statement it's the break before the sentence that goes: from `Prices rose.` to `Prices rose. ¶ Outlook ¶ Jobs grew. Output fell.`, taking out "Jobs grew." gives `Outlook Output fell.`. So does moving it back, if it came from the top.

**7. A list's item that merely moved isn't shown as moved if its bullet is ●, ▪ or –.**

The last statement has the three lines `We decided:`, `● Rates stay` and `● Bonds run down`, and the draft exchanges the two items.

- Right: "1 moved", as with • (rule 4). README.md says that an item starts with "a bullet", and neither it nor NOTES.md limits which.
- Seen: "2 reworded", with one item struck and added again. Lists of three items with ▪ or – give the same.

### For the owner to decide
- **Should a paragraph's number belong to its first sentence?** `1. Prices rose. Output fell. Jobs grew.` to `1. Output fell. Jobs grew. Prices rose.` is "2 reworded, 1 moved", and putting the move back gives `Prices rose. 1. Output fell. Jobs grew.`. Ctrl-X and Ctrl-V carry the number into the paragraph too.
- **Should the export be as private as the draft?** With a draft of mode 600 and the usual umask, Ctrl-E makes comparison.html with mode 644. It has the whole unpublished text.
- **Should a term be set against the first one in its place?** `The data show moderate growth.` to `The data show weak exports but strong growth.` is ▼ moderate → weak, though growth got stronger.
- **Should terms match through ligatures and soft hyphens?** Text from a published page or a PDF can have them. "signiﬁcantly", with U+FB01, to "slightly" has no shift. Nor has "moderate", with U+00AD inside it, to "strong". Both look like the plain terms.
- **Should a range change as a whole?** `5 to 5-1/4 percent` to `5-1/4 to 5-1/2 percent` strikes "5 to" and adds "to 5-1/2", so one Ctrl-R gives `5 to 5-1/4 to 5-1/2 percent`. Likewise "modest to moderate" to "moderate to strong" is the single shift modest → strong.
- **Should the bottom panel follow the caret in a long sentence?** At 80 by 24 it cuts a vote of twelve names off after three rows, even when the changed name is in the part that's hidden.
