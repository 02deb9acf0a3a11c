# Notes
## Open questions
- **Should one bad reading be allowed to thin the rest of a stem?** The profile has to narrow, and
  may never exceed a measurement, so a dip holds for everything above it. A reading of 0 from a
  sensor that lost contact makes the rest worthless. The package follows the spec, and a caller has
  to mend such readings first.
- **Is a price for one log, or for a cubic meter?** The spec says "prices by log size". Here it's
  for one log, since mills differ in how they work out a volume.
- **Should a maximum top diameter hold for the measured wood too?** It's judged by the stored
  diameter, since the bulges are gone. So readings of 320, 310, 299 and 340 give a log with a top of
  340 mm to a row whose maximum is 299. The spec only promises the minimum. Promising the maximum
  would take a second staircase for each stem, of the thickest readings.
- **Should there be a limit on a price list?** There's none, and one with thousands of distinct
  lengths and diameters can take gigabytes (README.md). A limit would give three calls a failure.

## Rules that must always hold
1. A stored diameter never exceeds the one that was measured at that point.
2. Smoothing takes off only the bulges: a stored diameter is the thinnest measured up to that point.
3. Planned logs never overlap, and never run off the stem.
4. No planned log is thinner at its top than its price allows.
5. No other way to cut a stem on the measuring grid is worth more than its plan.
6. Every stem's best plan is visited once, in order, and the stand's total is exactly their sum.
7. A saved stand loads as it was. It's refused if it's been cut short, added to, or changed in one
   byte. Of those, only the last is sure for a stand that was saved in format 1.
8. However many logs the stems yield, the plans that wait for their visit fit in 200 MB, unless one
   stem's plan alone is too large.

## Other rules
- Where several plans are worth the same, the choice depends only on the stem and the list. Of two
  identical rows, the earlier one gets the logs.
- A row whose value is 0 is never cut.
- Logs lie as near the butt as they can. Wood between or below them is skipped only where a log's top
  would be thicker than its row allows.
- A saved stand of the wrong length is refused as `:damaged`, or as `:not_a_stand` if fewer than
  four bytes are left.
- A stem with one reading has no length. It's stored, and yields nothing.
