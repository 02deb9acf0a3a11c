# Reviews
## 2027-01-09, at 7fbfb1a
**No bug was found.**

### What was tried
All of it ran in built programs that call the package.
- 103,000 random stands and 48 million plans, against a model written for this review. They had
  grids of 1 to 65,535 cm, stems of up to 40,000 steps, up to 9,000 stems, and marks, corrections
  and loads in any order. The lists were full of ties, repeated rows, and values of 0 and near 2^32.
  Every value was the best, and `best_cuts`, `each_plan` and `total` gave the very same logs. So did
  the same grades from other marks. A repeated correction changed no byte, and stands that were made
  sound saved as if they'd never had marks. 89 more runs, under valgrind, agreed too.
- Saved stands in formats 2 and 3, cut at every length, with every change to every byte, and joined
  to themselves. All were refused. With the checksum mended, each of the 302,430 changed files was
  refused, or else was corrected, planned and totaled without a panic.
- 300,000 stems, with and without marks, under an empty list, one of equal values, one with 256
  grades, one with a 1 cm log, and two of 20,500 rows. No call took a second.
- `each_plan` on thousands of stems of 3,000 to 4,000 logs, between stems of up to two million. The
  whole program stayed under 160 MB.
- The least and greatest Int as an index, a length and a diameter, and correcting a stand while
  visiting its copy. README.md's examples print what they say in a program that adds the package.

### For the owner to decide
README.md already names these gaps. Each was seen, and could hurt a user.
1. **Correcting a whole season takes minutes.** In a marked stand of 2 million stems like the
   benchmark's, 1,000 corrections took 0.1 s, 200,000 took 18 s, and one for each stem took 183 s.
   Building that stand again takes 1.3 s, but needs the readings and marks, which a loaded stand
   doesn't give back. The ticket only asks for a thousand. Will a mill's scanner ever regrade them
   all?
2. **A correction for the better clears wood that the grader didn't pass.** On a grid of 100 cm,
   take the readings 300, 290, 280, 270 and 260, with grade 2 from 100 to 200 cm. After grade 0 from
   150 to 160, a saw log from 0 to 400 is planned as grade 0, with 90 cm of the marked rot in it.
   The ticket asks for that rounding, and on a grid of 10 cm it's under 10 cm at each end.
3. **A cut file in format 1 can load without its last stems.** One of three stems, made so that the
   bytes before the cut end in their CRC-32, loaded as one stem. By chance, that's about one cut in
   four billion. Should format 1 still load?

The owner has already accepted these, which were seen too.
- One low reading thins all above it, and a maximum top goes by the stored diameter. So the readings
  400, 120, 390 and 385 give a log with a 385 mm top to a row for 80 to 150 mm, at 20, where a row
  for 300 mm and up would pay 900.
- A price list has no limit. With 4,000 rows that all differ in length and diameter, `each_plan` on
  100,000 stems took 5.6 GB. With 2,000 it took 1.5 GB, against 80 MB for one stem.

## 2027-01-09, at 77bcdf3
**Two small bugs were found.** In each, the package takes more room than README.md says, on input
that's allowed but unusual. No wrong plan, lost data or panic was found in the package.

### Bugs
1. **`each_plan`'s searches take about twice the memory that README.md allows them.**
   - Input: a grid of 1 cm and 4,000 stems. Stem n has `min(31001, 28000 + n)` readings, and reading
     i is `900 - i / 100`. One row is 512 cm with a top of 0 to 800 mm, and the other is 514 cm with
     any top. Both pay 9. The visitor keeps nothing.
   - Right: the peak rises by about 80 MB at most. README.md gives "up to 70 MB for the groups" on
     stems of tens of thousands of readings, and all 231,126 logs together take under 10 MB.
   - Seen: it rose from 17 MB to 165 MB. With rows of 16 and 18 cm, it rose to 206 MB. No tree has
     that many readings, and with 3,000 a stem, the same two lists took 6 MB and 40 MB.
2. **Corrections can multiply marks that overlap.**
   - Input: a grid of 1 cm, and one stem of 3,001 readings of 300 mm. For g from 1 to 255, it has a
     mark of grade g from 0 to `3001 - g` cm. For i from 0 up to 999, regrade `2i + 1` to `2i + 2` cm
     as grade 0.
   - Right: it saves in under 18,000 bytes. README.md says that "corrections don't multiply marks
     that overlap", and test/large_stand.stet allows 16 bytes a correction. The same corrections in
     the opposite order give the same grades, in 8,824 bytes and 0.01 s.
   - Seen: it grew from 1,681 bytes to 1,499,296, and the corrections took 4 s. With only the grades
     1 to 3, it saved as 18,040 bytes, against 6,304 in the opposite order.

### What was tried
- 2,000 random stands with marks, corrections and loads, against a new model. The logs and the
  saved bytes' checksums were the same with AVX-512, without it, on one core, in `--dev` and `--min`
  builds, and as JavaScript and WebAssembly libraries. This toolchain couldn't build for ARM.
- Stands of 50,000 stems or more that the versions at 9f851f4, 27f73a0 and b896f35 saved, in formats
  1, 2 and 3. Each gave the same plans in every version that knows its format, and the others
  refused it.
- 200 calls of `total`, `each_plan`, saving and loading under limits on time and memory, of which
  122 were stopped. The others were right, and so was the stand afterward. So were 16 tasks that
  visited one stand at once, with visitors that wait.
- A marked stand of 28 million stems, which saved as 4.7 GB, loaded, and had the right total.
- A million stems under a list of 401 lengths, with a row of one step, with no maximum tops, with
  prices 10,000 times as high, and beside one giant stem. The slowest call took 10 s. A million
  corrections to one stem took 0.3 s.
- `stet add`, `stet prove deps` and `stet release` in an importing program, and the demo and the
  benchmark. The benchmark's own made-up marks panic if the step is longer than a stem, as with the
  arguments `100 3001`. The package isn't at fault there.

### For the owner to decide
- **Corrections slow down as a stand gets more marks,** as README.md warns. In 2 million stems, 1,000
  corrections took 0.3 s with the benchmark's marks, 4 s with two more on each stem, and 35 s with 20
  more. Will a harvester ever mark each knot? This adds to the last review's first question.
