# stems
Stores each harvested stem's taper as a string of step bits, and tries log price lists directly
against millions of stems. A 22 m stem that was measured every 10 cm takes about 70 bytes when it's
saved, and a price list is tried on a million of them in a fiftieth of a second.

Add it to a program with `stet add PATH_TO_THIS_FOLDER forestry/stems`.

```stet
import forestry/stems { Price, Stand }

fn main() {
  // Diameters are in mm, from the butt up. These are 100 cm apart, and the 243 is a bulge.
  var stand = Stand.new(100)
  stand.add([260, 240, 243, 205, 180, 160, 140])
  stand.add([150, 140, 130, 120, 110])

  stem = stand.stem(0) else panic("it was just added")
  if stem.diameter_at(200) is some(mm) { Console.print("{mm} mm at 2 m") }  // 240
  if stem.length_at(200) is some(cm) { Console.print("200 mm up to {cm} cm") }  // 300

  prices = [
    Price { length_cm: 300, min_top_mm: 200, value: 900 },
    Price { length_cm: 200, min_top_mm: 100, max_top_mm: 400, value: 100 },
  ]

  for cut in stem.best_cuts(prices).cuts {
    Console.print("row {cut.row}: {cut.start_cm} to {cut.end_cm} cm")  // 0 to 300, and 300 to 500
  }

  total = stand.total(prices)
  Console.print("{total.value} from {total.log_counts}")  // 1200 from [1, 3]
}
```

demo/main.stet compares three price lists on a made-up forest. Build it with
`stet build demo/main.stet -o tmp/demo`, and run `tmp/demo`.

## Calls
| Call | What it does |
|-|-|
| `Stand.new(step_cm)` | Makes an empty stand, whose readings are that far apart. |
| `stand.add(diameters_mm)` | Smooths a stem and stores it. It fails if there are no readings. |
| `stand.size()`, `stand.stem(index)` | Counts the stems, and returns one. |
| `stem.length_cm()` | Returns the distance from the butt to the last reading. |
| `stem.diameter_at(cm)` | Returns the stored diameter. Between two readings, it's the upper one's. |
| `stem.length_at(mm)` | Returns the greatest length at which the stem is still that thick. |
| `stem.best_cuts(prices)` | Returns the most valuable logs, from the butt up, and their value. |
| `stand.total(prices)` | Returns the stand's value, and how many logs each row gets. It uses all cores. |
| `stand.each_plan(prices, (index, plan) => …)` | Visits every stem's best cuts in order. They're worked out ahead on all cores, up to 65,536 stems at a time. |
| `stand.to_bytes()`, `Stand.from_bytes(bytes)` | Saves and loads a stand, with a checksum. They use all cores. |

A `Price` is what one log earns, in any whole unit, if it has that length and the diameter at its top
is within the limits. Rows may overlap, and needn't be in order. A log's length is rounded up to the
grid, and should include any allowance for the saw and for trimming. Keep a stand for each species
that's priced differently. A length or a step of 0, or a maximum below its minimum, is the caller's
mistake and panics, so check any that come from outside.

## How it works
Smoothing replaces each reading with the thinnest so far. That profile is stored as the butt's
diameter and then a 1 for each step along and a 0 for each millimeter thinner, so 300, 300, 298, 297
is 300 and `100101`. The diameter at a length comes from counting the 0s before the nth 1, and the
length at a diameter from counting the 1s before the nth 0.

The search never unpacks a stem. It counts bits to find where each diameter class ends, and then
runs a dynamic program up the stem. There are two versions, which give the same plans:
- `best_cuts` takes one stem, 16 grid points at a time (core/search.stet).
- `total` and `each_plan` take 16 stems at a time, one in each lane of a vector
  (core/group_search.stet). For that, a stand keeps stems of like size together (core/store.stet).
  If every log's length is a multiple of several steps, they climb that many at a time, and go back
  over the few stems whose plans then can't be cut (core/zones.stet).

## Speed
bench/main.stet times a season's harvest. Build it, and run it with the arguments `2000000 10 2` for
two stands of 2 million stems. It gave these times on a four-core server processor with AVX-512.

| Job | Every 10 cm | Every 2 cm |
|-|-:|-:|
| `add` | 0.2 s | 0.5 s |
| `to_bytes` and `from_bytes` | 0.05 s | 0.14 s |
| `total`, under 20 lists of 100 to 400 rows | 0.8 s | 1.1 s |
| `each_plan`, under one | 0.13 s | 0.16 s |
| `best_cuts`, `diameter_at` and `length_at`, on 20,000 stems | 0.09 s | 0.1 s |
| Saved bytes for each stem | 68 | 168 |

A stand in memory takes 3 bytes a stem more than a saved one. These make `total` and `each_plan`
slower:
- A processor with only AVX2 takes nearly three times as long for a total.
- On the 2 cm grid, lengths such as 313 and 343 cm, whose steps have no common factor, take three
  times as long as 310 and 340.
- Stems are searched one at a time, which takes 4 to 8 times as long or more, if a log is shorter
  than 8 steps, if the list has more than 64 lengths, or if a stem could be worth more than about a
  billion divided by twice the number of rows.

## What's proved, and what isn't
**Proved**
- The plain version of smoothing gives a profile that never widens, never exceeds a reading, and is
  no thinner than that requires. `add` runs vector code, which is only tested against it.
- The logs from `best_cuts` never overlap, none starts below the butt or is shorter than its row
  says, and the plan's value is the sum of their prices. `each_plan` lays its plans out with the same
  proved function, but handing them over intact is only tested.

**Checked on every call** of `best_cuts` and `each_plan`, which would panic and not return such a log
- Each log ends on the stem, and the stored diameter at its top is within its row's limits.

**Only tested**
- Stored diameters and lengths match the readings, on generated stems and at the edges of words.
- A plan's value is the greatest possible. It's compared with a plain search, which is itself
  compared with trying every way to cut a short stem. Both versions of the search have to give the
  plain one's very logs, ties included.
- A total equals the sum of the plans, on generated stands and on a million stems. `total` counts the
  search's logs without measuring them again.
- A saved stand loads as it was, and one that's cut short or has a bit flipped is refused.
- The searches end, and don't overflow or index out of range.
