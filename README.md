# stems
This Stet package tells you what a harvest of tree stems would be worth under a mill's price list,
and where to cut each stem. You add the diameters that a harvester measured along each stem, and
then try as many price lists as you like. A stem takes about 70 bytes, and one list is tried on a
million stems in about a twentieth of a second.

Read [the warnings](#before-you-rely-on-it) before you give it real data.

## Trying a price list
Make a program, and add this package to it. The first time on a machine, adding it takes a minute or
two, since Stet proves the package's guards again.

```sh
stet new app tool empty
cd app
stet add PATH_TO_THIS_FOLDER forestry/stems
```

Put this in src/main.stet, and run it with `stet run`. A *stand* is a set of stems that were all
measured at the same spacing. That spacing is the *step*, and logs are only cut on its *grid*.

```stet
import forestry/stems { Price, Stand }

fn main() {
  // Diameters are in mm, from the butt up. These are 100 cm apart, and the 243 is a bulge.
  var stand = Stand.new(100)
  stand.add([260, 240, 243, 205, 180, 160, 140])
  stand.add([150, 140, 130, 120, 110])

  // Each row says what one log earns, if it has that length and its top is that thick.
  prices = [
    Price { length_cm: 300, min_top_mm: 200, value: 900 },
    Price { length_cm: 200, min_top_mm: 100, max_top_mm: 400, value: 100 },
  ]

  total = stand.total(prices)
  Console.print("The stand is worth {total.value}, and the rows get {total.log_counts} logs.")

  stem = stand.stem(0) else panic("it was just added")
  for cut in stem.best_cuts(prices).cuts {
    Console.print("Cut {cut.start_cm} to {cut.end_cm} cm of the first stem for row {cut.row}.")
  }

  if stem.diameter_at(200) is some(mm) { Console.print("At 200 cm, it counts as {mm} mm thick.") }
  if stem.length_at(200) is some(cm) { Console.print("It's at least 200 mm thick for {cm} cm.") }
}
```

It prints this:

```text
The stand is worth 1200, and the rows get [1, 3] logs.
Cut 0 to 300 cm of the first stem for row 0.
Cut 300 to 500 cm of the first stem for row 1.
At 200 cm, it counts as 240 mm thick.
It's at least 200 mm thick for 300 cm.
```

## Cutting around rot
A *mark* gives a grade to a stretch of a stem that has rot, a crook or the like. A higher grade is
worse, and unmarked wood is *sound*, which is grade 0. A grader can correct the grades later.

```stet
import forestry/stems { Mark, Price, Stand }

fn main() {
  // The butt is rotten for 150 cm.
  var stand = Stand.new(100)
  readings: List<u16> = [300, 290, 280, 270, 260, 250, 240, 230, 220, 210, 200]
  stand.add_marked(readings, [Mark { start_cm: 0, end_cm: 150, grade: 1 }])

  // The saw mill only takes sound wood, but the pulp mill takes grade 1 too.
  prices = [
    Price { length_cm: 400, min_top_mm: 215, value: 100 },
    Price { length_cm: 300, min_top_mm: 80, max_grade: 1, value: 20 },
  ]

  stem = stand.stem(0) else panic("it was just added")
  for cut in stem.best_cuts(prices).cuts {
    Console.print("Row {cut.row} gets {cut.start_cm} to {cut.end_cm} cm, of grade {cut.grade}.")
  }

  Console.print("With the rot, it's worth {stand.total(prices).value}.")

  // A grader finds that the butt is only stained, and makes it sound again. That takes whole steps,
  // since 0 to 150 would leave the second as it was.
  stand.regrade(0, 0, 200, 0)
  Console.print("Without it, it's worth {stand.total(prices).value}.")
}
```

It prints this:

```text
Row 1 gets 0 to 300 cm, of grade 1.
Row 0 gets 300 to 700 cm, of grade 0.
Row 1 gets 700 to 1000 cm, of grade 0.
With the rot, it's worth 140.
Without it, it's worth 200.
```

For a larger example, run `stet run demo/main.stet` in this folder. It compares three price lists on
a made-up forest, and shows what rot would cost it.

## Before you rely on it
**One low reading thins everything above it.** The package smooths out bulges by storing the
thinnest reading so far, and it can't tell a bad reading from a thin place. Readings of 400, 120,
390 and 385 are stored as 400, 120, 120 and 120. A 0 from a sensor that lost contact makes the rest
of the stem worthless to any row that has a minimum top. So mend such readings before you add them.

**A grader should give whole steps.** A stand only knows the grades of whole steps, and each
correction is judged alone. Two that each cover half a step don't clear it, and nor does one with
the same off-grid ends as the mark. So look at the wood out to the grid points on each side, and
regrade all of that.

**A stand that an earlier version corrected may pass bad wood as sound.** That version cleared a
step that a correction only partly covered, and a stand loads with the grades that it was saved
with. Build such a stand again from its marks and corrections.

**A file in format 1 can lose its last stems unnoticed.** That old format still loads, but it
doesn't record its size. If a file is cut short, and the bytes before the cut happen to end in their
own CRC-32, the first stems load without the rest. Load such a stand and save it again to get format
2, which is refused if it's cut.

**A large price list can take gigabytes.** A list has no limit. Its tables can grow as its distinct
lengths times its distinct diameter limits, and each call builds them anew. Marked stems need one
more table, which can be as large for each distinct `max_grade`. A mill's list makes that small. But
8,000 rows that all differ in both took 1.1 GB for one stem, and `total` and `each_plan` can hold
many copies. So limit the size of a list that comes from outside.

**An impossible price or step panics.** A length or a step of 0, or a maximum top below its minimum,
is the caller's mistake. So check any that come from outside.

## Calls
| Call | What it does |
|-|-|
| `Stand.new(step_cm)` | Makes an empty stand, whose readings are that far apart. |
| `stand.add(diameters_mm)` | Smooths a stem and stores it. It fails if there are no readings. |
| `stand.add_marked(diameters_mm, marks)` | Does the same, with any number of marks. It also fails, with `BadMark { position }`, for the first mark that starts below 0 or doesn't end above its start. |
| `stand.regrade(index, start_cm, end_cm, grade)` | Corrects the grade of a stretch of a stem. It fails with `NoSuchStem { index }`, or else with `BadStretch` if the stretch starts below 0 or doesn't end above its start. |
| `stand.size()`, `stand.stem(index)` | Counts the stems, and returns one. |
| `stem.length_cm()` | Returns the distance from the butt to the last reading. |
| `stem.diameter_at(cm)` | Returns the stored diameter. Between two readings, it's the upper one's. |
| `stem.length_at(mm)` | Returns the greatest length at which the stem is still that thick. |
| `stem.grade_between(start_cm, end_cm)` | Returns the worst grade of the steps that a stretch reaches into, or none if it's empty, runs backward or isn't wholly on the stem. |
| `stem.best_cuts(prices)` | Returns the most valuable logs, from the butt up, with their grades, and their value. |
| `stand.total(prices)` | Returns the stand's value, and how many logs each row gets. It uses all cores. |
| `stand.each_plan(prices, (index, plan) => …)` | Visits every stem's best cuts in order. They're worked out ahead on all cores, up to about a million logs at a time. |
| `stand.to_bytes()`, `Stand.from_bytes(bytes)` | Saves and loads a stand, with its size and a checksum. They use all cores. |

### Prices
A `Price` is what one log earns, in any whole unit, if it has that length and the stored diameter at
its top is within the limits. Rows may overlap, and needn't be in order. A row whose value is 0 is
never cut. A log's length is rounded up to the grid, and should include any allowance for the saw
and for trimming. Keep a stand for each species that's priced differently.

### Marks and corrections
A `Mark` has a start and an end in cm from the butt, and a grade from 0 to 255. Marks may overlap
and come in any order. One counts for every step of the grid that it reaches into, but not for a
step that it only touches, and not beyond the last reading. A step has the worst grade of its marks,
and a log that of its steps. A row only gets a log whose grade is at most its `max_grade`, which is
0 unless it's given. Marks change no diameter or length.

A correction by `regrade` gives its grade, better or worse, to each step that it wholly covers. A
step that it only partly covers gets the worse of its old grade and the new one. So on a grid of
100, grade 0 from 0 to 150 cm makes the first step sound, and leaves the second as it was. Grades,
plans, totals and saving then go by the new grades. A loaded stand can be corrected too, and stems
can be added afterward.

### Saving
A stand that has any wood worse than grade 0 is saved in format 3, and any other in format 2. So one
that's left with only sound wood saves as the same bytes as one that never had marks. A saved stand
that's been cut short, added to or changed in one byte is refused. Older builds refuse a format that
they don't know.

## Memory
- A saved stem of 20 m takes about 70 bytes if it was measured every 10 cm. A saved mark takes about
  7 bytes, and the first takes 8 more.
- A stand in memory takes 3 bytes a stem more than a saved one, and the allocator adds a few
  percent. A mark takes 32 bytes there.
- A stem that `regrade` changes gets a second list of marks, which takes about 100 bytes besides the
  marks. Saving and loading the stand frees those.
- However many logs the stems yield, the plans that wait for their visit in `each_plan` take under
  100 MB, unless one stem's alone is larger, at 32 bytes a log.
- Its searches take memory besides, which only matters for stems of tens of thousands of readings.
  Those that take groups of stems need up to 70 MB in all. A stem that's searched alone needs 8 to
  32 bytes a reading, and each piece of the stand that's being planned may have one. There are up to
  16 such pieces at a time, or 12 if a stem in one has over 23,809 readings.

core/pieces.stet shows how the figures for `each_plan` follow from its limits.

## Speed
bench/main.stet times a season's harvest. Build it with `stet build bench/main.stet -o tmp/bench`,
and run `tmp/bench 2000000 10 2` for stands of 2 million stems. Each is timed without marks, and
then with a mark or two on a third of its stems. It gave these times on a four-core server processor
with AVX-512.

| Job | Every 10 cm | With marks | Every 2 cm | With marks |
|-|-:|-:|-:|-:|
| `add` or `add_marked` | 0.4 s | 0.4 s | 1.3 s | 1.2 s |
| `to_bytes` and `from_bytes` | 0.1 s | 0.2 s | 0.26 s | 0.42 s |
| `total`, under 20 lists of 100 to 400 rows | 2.2 s | 5.4 s | 3.3 s | 11.5 s |
| `each_plan`, under one | 0.3 s | 0.5 s | 0.38 s | 0.84 s |
| `best_cuts`, `diameter_at` and `length_at`, on 20,000 stems | 0.17 s | 0.3 s | 0.23 s | 0.35 s |
| `regrade`, 1,000 times | 0.001 s | 0.003 s | 0.001 s | 0.002 s |
| Saved bytes for each stem | 68 | 71 | 168 | 171 |

`grade_between` looks at each of its stem's marks. So does `regrade`, which takes a microsecond or a
few on a usual stem, in a stand of any size and in any order.

These make `total` and `each_plan` slower:
- A processor with only AVX2 takes nearly three times as long for a total.
- On the 2 cm grid, lengths such as 313 and 343 cm, whose steps have no common factor, take three
  times as long as 310 and 340.
- Stems are searched one at a time, which takes 4 to 8 times as long or more, if a log is shorter
  than 8 steps, if the list has more than 64 lengths, or if a stem could be worth more than about a
  billion divided by twice the number of rows.
- If the stems have room for more than 16 of the shortest log on average, `each_plan` measures each
  stem and plans fewer at a time, which took up to 40% longer.

## What's proved, and what's only tested
Stet's prover checks the claims on the public calls, in stems.stet and saving.stet. They're about
the code that runs, vectors and all. lemmas.stet draws out what they mean for the readings and marks
that you gave, and proved.stet ties the claims on `each_plan` to what a visitor gets. core/plan.stet
says what a valid plan is, core/cutting.stet what the best value is, and core/grading.stet what the
grades have to be.

### Proved
These hold for any readings, marks, corrections, grid and price list.
- `add` takes any stem that has a reading, and leaves the earlier stems as they were. `stem(i)` is
  the one that was added ith.
- `add_marked` does the same, and leaves the earlier stems' marks as they were. It refuses a stem
  only if it has no readings, or else a bad mark, and it names the first bad mark. A refusal changes
  nothing.
- `regrade` gives its grade to each step that the stretch wholly covers, and the worse of the two
  grades to one that it partly covers. It changes no other step, no other stem, and no diameter or
  length. It's refused only if the stem isn't there, or else if the stretch is bad. A refusal
  changes nothing.
- A stem keeps and saves at most two marks for each mark and each correction that it was given, in
  any order.
- `grade_between` gives the worst grade of a stretch's steps. It gives none if the stretch is empty,
  runs backward or isn't wholly on the stem. Until it's corrected, a step has the worst grade of the
  marks that reach into it.
- `diameter_at` gives the thinnest reading up to the next grid point, so it never exceeds the one
  that was measured there. `length_at` gives the last grid point that's still that thick.
- The logs from `best_cuts` never overlap, and lie between the butt and the last reading. Each has
  its row's length, rounded up to the grid, and lies as low as its row and the log below it allow.
- A log's `top_mm` is the stored diameter at its end, and is within its row's limits. No reading
  along it is below the row's minimum.
- A log's `grade` is that of its worst step, and is one that its row accepts.
- No log has a centimeter of wood that was marked or regraded worse than its row accepts, unless a
  later correction covered that very centimeter.
- A plan's value is the sum of its logs' prices, and no other logs that could be cut on the grid and
  sold, at their grades, are worth more.
- `each_plan` hands over each stem once and in order, with a plan of which all that is true too. If
  a visit fails, it makes no more, and fails too.
- A total's value is the sum of its stems' best values. Its counts make up that value, and are those
  of one best plan for each stem, whose logs can all be cut.
- A saved stand loads with the same grid, the same stems in the same order, and the same grades.
- A stand that this version saved is refused as `:damaged` if any bytes are missing from its end or
  added there, or as `:not_a_stand` if fewer than four are left. A stand in any format is refused if
  one byte has changed.
- A stand is saved in format 3 if it has wood worse than grade 0, and otherwise in format 2.
- `from_bytes` loads exactly those bytes that have the right header and CRC-32, and a possible step,
  stems and marks. In formats 2 and 3, they must also have the size that they record.
- `from_bytes` and `regrade` never panic, whatever they're given. Nor do `length_cm`, `diameter_at`,
  `length_at`, `grade_between` and `best_cuts`, on a stem of up to two billion readings.
- Every loop ends, and no index is out of range. Nothing overflows, short of the limits below.

### Where the proofs stop
- Plans go by the stored diameters, which can be well below the readings. So a log's measured top
  may exceed its row's maximum, at a bulge or anywhere above a low reading, and the real stem may be
  worth more than its best plan.
- Grades go by whole steps, so sound wood that shares a step with bad wood is graded as bad, and the
  real stem may be worth more for that too.
- The proofs take the step and the prices as valid. A step or a length of 0, or a maximum below its
  minimum, panics in the caller's own code.
- They're about calls that return. Memory can run out, and the package has one panic of its own, for
  a stem of billions of readings or a stand that's too large for 64-bit arithmetic
  (core/overflow.stet). Two counters, of stems and of logs, are checked for overflow as they go up.
- `stet add` reports 7 unproved guards, which are checks on indexes and overflow, and an importer's
  build keeps about 150 at run time. Neither of those steps uses the package's claims, which prove
  the rest. Run `stet prove deps` in your program to prove them there.
- The proofs treat work on several cores as if it ran in order, on one. test/large_stand.stet tests
  it on real threads.
- They say what `each_plan` gives to a visitor, and nothing of what the visitor does.

### Only tested
- The tests decide which plan is chosen where several are worth the same, and check that a row of
  value 0 is never cut. So it's proved that `best_cuts`, `each_plan` and `total` agree on the value,
  and only tested that they agree on the very logs. Every search has to give a plain search's logs,
  ties included. That also checks that a stem without marks gets the same logs whatever grades the
  rows accept, and whatever marks its neighbors have.
- `total`, `each_plan` and `to_bytes` don't reach the panic for a stand of a real size.
- Each other kind of bad file gets the right error, and each error has the right message. Only the
  CRC-32 catches damage to several bytes, or a change of length in format 1, and it misses about one
  case in four billion.
- The bytes of each format are as saving.stet describes them, and a stand that an earlier version
  wrote loads. It was only tried by hand that the version before marks refuses format 3.
- A stand that corrections have made sound saves as the very bytes of one that never had marks. It's
  proved to have no marks left, the same stems, and format 2.
- A repeated correction adds nothing to a stand.
- `each_plan` holds few plans at once. test/many_logs.stet keeps a whole program under 200 MB, on
  stands of up to 100 million logs, with and without marks, and stems of up to two million.
- The searches keep to their memory on long stems (test/long_stems.stet).
- Corrections take about as long in a large stand as in a small one (test/corrections.stet).
- The usual lists and stems take the fast search. Other speeds are only measured, by
  bench/main.stet.

## How it works
The smoothed profile is stored as the butt's diameter and then a 1 for each step along and a 0 for
each millimeter thinner, so 300, 300, 298, 297 is 300 and `100101`. The diameter at a length comes
from counting the 0s before the nth 1, and the length at a diameter from counting the 1s before the
nth 0.

The search never unpacks a stem. It counts bits to find where each diameter class ends, and then
runs a dynamic program up the stem. There are two versions, which give the same plans:
- `best_cuts` takes one stem, 16 grid points at a time (core/search.stet).
- `total` and `each_plan` take 16 stems at a time, one in each lane of a vector
  (core/group_search.stet). For that, a stand keeps stems of like size together (core/store.stet).
  If every log's length is a multiple of several steps, they climb that many at a time, and go back
  over the few stems whose plans then can't be cut (core/zones.stet).

Marks are put on the grid (core/marking.stet) and kept apart from the bits (core/marks.stet). A stem
that has any is always searched alone, by the first version, in which a log then has to start above
the last mark that its row doesn't accept (core/graded_search.stet). Its neighbors stay in their
groups.

A correction first replaces a stem's marks with ones that don't overlap. It then cuts its steps out
of those, and becomes a mark itself unless it's of grade 0 (core/regrading.stet). The result is kept
by the stem's index, so that no other stem's marks have to move. The searches and the saved formats
know nothing of corrections.

AGENTS.md says where the tests and proofs are, and how to run them.
