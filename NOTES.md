# Notes
## Open questions
- Is it all right that a pattern which names every field of a `Price` or a `Cut`, such as
  `Cut { row, start_cm, end_cm, top_mm } = cut`, now needs a `..` at its end? Programs that use no
  marks should build unchanged, but rows and logs each need a field for the grade, and Stet refuses
  a pattern that leaves one out. The new fields have defaults, so code that builds, reads or
  compares rows and logs is unaffected. The only way round is a second set of types and calls.

## Rules that must always hold
1. A stored diameter never exceeds the one that was measured at that point.
2. Smoothing takes off only the bulges: a stored diameter is the thinnest measured up to that point.
3. Planned logs never overlap, and never run off the stem.
4. No planned log is thinner at its top than its price allows.
5. No planned log has any wood in it that was marked worse than its row accepts.
6. No other way to cut a stem on the grid that heeds its marks is worth more than its plan.
7. Every stem's best plan is visited once, in order, and the stand's total is exactly their sum.
8. A saved stand loads as it was, with the same grade at every step. It's refused if it's been cut
   short, added to, or changed in one byte. Of those, only the last is sure for a stand that was
   saved in format 1.
9. Builds that don't know marks refuse a saved stand that has wood worse than grade 0.
10. However many logs the stems yield, the plans that wait for their visit fit in 200 MB, unless one
    stem's plan alone is too large.

## Other rules
- Where several plans are worth the same, the choice depends only on the stem, its marks and the
  list. Of two identical rows, the earlier one gets the logs.
- The logs of a stem without marks don't depend on the grades that the rows accept, or on its
  neighbors' marks.
- A maximum top diameter is judged by the stored diameter, so a bulge at the cut may exceed it.
- A row whose value is 0 is never cut.
- Logs lie as near the butt as they can. Wood between or below them is skipped only where a log's
  top would be thicker than its row allows, or its grade worse.
- A saved stand of the wrong length is refused as `:damaged`, or as `:not_a_stand` if fewer than
  four bytes are left.
- A stem with one reading has no length. It's stored, and yields nothing.
- A mark of grade 0, or one that's wholly beyond the last reading, is checked and then dropped. A
  stem that has no others is planned and saved as one without marks.
