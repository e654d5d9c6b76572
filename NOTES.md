# Notes

## Open questions
- The spec gives no format for the export. It's one HTML page, which anyone can open or print.
- The spec doesn't say how alike two sentences must be to count as a pair.

## Rules that must always hold
1. **Nothing is lost in the comparison.** Both statements can be rebuilt from it, byte for byte.
2. **Only the two texts matter.** How I typed the draft makes no difference to the comparison, so deleting and retyping a word shows no change.
3. **No shift in tone is made up.** One is reported only between paired sentences that use terms from the same scale.
4. **A sentence that merely moved is shown as moved,** and not as one removed and another added.
5. **Any change can be put back at the caret,** and that leaves my other wording alone.
6. **My work is safe.** The last statement's file is never written, and my draft is never dropped without a word.
