# Reviews
## 2027-01-09, at 7fbfb1a
**No bug was found.**

### What was tried
All of it ran in built programs that call the package.
- 103,000 random stands and 48 million plans, against a model written for this review. They had
  grids of 1 to 65,535 cm, stems of up to 40,000 steps, up to 9,000 stems, and marks, corrections
  and loads in any order. The lists were full of ties, repeated rows, and values of 0 and near 2^32.
  Every value was the best, and `best_cuts`, `each_plan` and `total` gave the very same logs. So did
  the same grades from other marks. A repeated correction changed no byte, and stands that were made
  sound saved as if they'd never had marks. 89 more runs, under valgrind, agreed too.
- Saved stands in formats 2 and 3, cut at every length, with every change to every byte, and joined
  to themselves. All were refused. With the checksum mended, each of the 302,430 changed files was
  refused, or else was corrected, planned and totaled without a panic.
- 300,000 stems, with and without marks, under an empty list, one of equal values, one with 256
  grades, one with a 1 cm log, and two of 20,500 rows. No call took a second.
- `each_plan` on thousands of stems of 3,000 to 4,000 logs, between stems of up to two million. The
  whole program stayed under 160 MB.
- The least and greatest Int as an index, a length and a diameter, and correcting a stand while
  visiting its copy. README.md's examples print what they say in a program that adds the package.

### For the owner to decide
README.md already names these gaps. Each was seen, and could hurt a user.
1. **Correcting a whole season takes minutes.** In a marked stand of 2 million stems like the
   benchmark's, 1,000 corrections took 0.1 s, 200,000 took 18 s, and one for each stem took 183 s.
   Building that stand again takes 1.3 s, but needs the readings and marks, which a loaded stand
   doesn't give back. The ticket only asks for a thousand. Will a mill's scanner ever regrade them
   all?
2. **A correction for the better clears wood that the grader didn't pass.** On a grid of 100 cm,
   take the readings 300, 290, 280, 270 and 260, with grade 2 from 100 to 200 cm. After grade 0 from
   150 to 160, a saw log from 0 to 400 is planned as grade 0, with 90 cm of the marked rot in it.
   The ticket asks for that rounding, and on a grid of 10 cm it's under 10 cm at each end.
3. **A cut file in format 1 can load without its last stems.** One of three stems, made so that the
   bytes before the cut end in their CRC-32, loaded as one stem. By chance, that's about one cut in
   four billion. Should format 1 still load?

The owner has already accepted these, which were seen too.
- One low reading thins all above it, and a maximum top goes by the stored diameter. So the readings
  400, 120, 390 and 385 give a log with a 385 mm top to a row for 80 to 150 mm, at 20, where a row
  for 300 mm and up would pay 900.
- A price list has no limit. With 4,000 rows that all differ in length and diameter, `each_plan` on
  100,000 stems took 5.6 GB. With 2,000 it took 1.5 GB, against 80 MB for one stem.
