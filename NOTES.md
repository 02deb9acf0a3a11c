# Notes
## Open questions
None.

## Rules that must always hold
1. A stored diameter never exceeds the one that was measured at that point.
2. Smoothing takes off only the bulges: a stored diameter is the thinnest measured up to that point.
3. Planned logs never overlap, and never run off the stem.
4. No planned log is thinner at its top than its price allows.
5. No other way to cut a stem on the measuring grid is worth more than its plan.
6. Every stem's best plan is visited once, in order, and the stand's total is exactly their sum.
7. A saved stand loads as it was. It's refused if it's been cut short, added to, or changed in one
   byte. Of those, only the last is sure for a stand that was saved in format 1.
8. However many logs the stems yield, the plans that wait for their visit fit in 200 MB, unless one
   stem's plan alone is too large.

## Other rules
- Where several plans are worth the same, the choice depends only on the stem and the list. Of two
  identical rows, the earlier one gets the logs.
- A maximum top diameter is judged by the stored diameter, so a bulge at the cut may exceed it.
- A row whose value is 0 is never cut.
- Logs lie as near the butt as they can. Wood between or below them is skipped only where a log's top
  would be thicker than its row allows.
- A saved stand of the wrong length is refused as `:damaged`, or as `:not_a_stand` if fewer than
  four bytes are left.
- A stem with one reading has no length. It's stored, and yields nothing.
