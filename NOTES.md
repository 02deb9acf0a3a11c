# Notes
## Open questions
None.

## Rules that must always hold
1. A stored diameter is the thinnest that was measured up to that point, so it never exceeds the one
   that was measured there.
2. Planned logs never overlap, never run off the stem, and are never thinner at the top than their
   prices allow.
3. No planned log has any wood in it that was marked or regraded worse than its row accepts, unless
   a later correction covered that very wood.
4. No other way to cut a stem on the grid that heeds its grades is worth more than its plan.
5. Every stem's best plan is visited once, in order, and the stand's total is exactly their sum.
6. A visit to every plan keeps to README.md's figures for memory, however many logs the stems yield,
   since machines are sized by them.
7. A saved stand, corrected or not, loads as it was, with the same grade at every step.
8. A saved stand is refused if one byte has changed. If it's been cut short or added to, it's
   refused as `:damaged`, or as `:not_a_stand` if fewer than four bytes are left. Only the first is
   sure for a stand that was saved in format 1.
9. Builds that don't know marks refuse a saved stand that has wood worse than grade 0. A stand
   that's left with only sound wood saves as the same bytes as one that never had marks.
10. A correction changes no diameter or length, no other stem, and no step that it doesn't reach
    into. One that's refused changes nothing.
11. In any order, a correction takes about as long in a large stand as in a small one, and a stem's
    marks take room in step with its marks plus its corrections.

## Other rules
- Where several plans are worth the same, the choice depends only on the stem, its grades and the
  list. Of two identical rows, the earlier one gets the logs.
- A stem with one reading has no length. It's stored, and yields nothing.
- A mark of grade 0, or one that's wholly beyond the last reading, is checked and then dropped. A
  stem that has no others is planned and saved as one without marks, and so is a stem that
  corrections have left with only sound wood.
- A correction can't be taken back, except by another. The grades that it replaces aren't kept.
- Two stands with the same grades may save as different bytes, if they have any wood worse than
  grade 0 and came by it through different marks or corrections.
