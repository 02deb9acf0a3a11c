# Notes
## Open questions
None.

## Rules that must always hold
1. A stored diameter never exceeds the one that was measured at that point.
2. Smoothing takes off only the bulges: a stored diameter is the thinnest measured up to that point.
3. Planned logs never overlap, and never run off the stem.
4. No planned log is thinner at its top than its price allows.
5. No planned log has any wood in it that was marked or regraded worse than its row accepts, unless
   a later correction covered that very wood.
6. No other way to cut a stem on the grid that heeds its grades is worth more than its plan.
7. Every stem's best plan is visited once, in order, and the stand's total is exactly their sum.
8. A saved stand, corrected or not, loads as it was, with the same grade at every step. It's refused
   if it's been cut short, added to, or changed in one byte. Of those, only the last is sure for a
   stand that was saved in format 1.
9. Builds that don't know marks refuse a saved stand that has wood worse than grade 0.
10. However many logs the stems yield, the plans that wait for their visit fit in 200 MB, unless one
    stem's plan alone is too large.
11. A correction changes no diameter or length, no other stem, and no step that it doesn't reach
    into. One that's refused changes nothing.
12. A stand that's left with only sound wood saves as the same bytes as one that never had marks.
13. A correction takes about as long in a large stand as in a small one, in any order.
14. In any order, a stem's marks take room in step with its marks plus its corrections.
15. A visit to every plan keeps to README.md's figures for memory, since machines are sized by them.

## Other rules
- Where several plans are worth the same, the choice depends only on the stem, its grades and the
  list. Of two identical rows, the earlier one gets the logs.
- The logs of a stem without marks don't depend on the grades that the rows accept, or on its
  neighbors' marks.
- A maximum top diameter is judged by the stored diameter, so a bulge at the cut may exceed it.
- A row whose value is 0 is never cut.
- Logs lie as near the butt as they can. Wood between or below them is skipped only where a log's
  top would be thicker than its row allows, or its grade worse.
- A saved stand of the wrong length is refused as `:damaged`, or as `:not_a_stand` if fewer than
  four bytes are left.
- A stem with one reading has no length. It's stored, and yields nothing.
- A mark of grade 0, or one that's wholly beyond the last reading, is checked and then dropped. A
  stem that has no others is planned and saved as one without marks, and so is a stem that
  corrections have left with only sound wood.
- A correction can't be taken back, except by another. The grades that it replaces aren't kept.
- Two stands with the same grades may save as different bytes, if they have any wood worse than
  grade 0 and came by it through different marks or corrections.
- A pattern that names every field of a `Price` or a `Cut` has to allow for the field for its grade,
  as with a `..` at its end. The owner has accepted that.
