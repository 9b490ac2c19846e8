# Reviews

## 2027-01-07, after the discount (f0d8744)

I found no wrong price, wrong order or panic. There's one small bug, in the count of cuts.

### Bug: a sliver at the end of a wall is counted as a cut
It changes no price, since cuts aren't charged.

- **Input:** examples/extension.json with no corners, and
  `"walls": {"a": {"length": 4505, "height": 1800}}`.
- **Right answer:** 24 cuts. NOTES.md says that a piece within one perpend's width of nothing is made
  up in the joints and isn't a cut. Twelve courses have a cut at each end. The other twelve have 20
  whole bricks, a 10 mm joint and a piece of 5 mm.
- **What it did:** 36 cuts, as it does from 4500.1 mm, where the piece is 0.1 mm, to 4510 mm. A test
  in src/cuts.tests expects this, so the owner may prefer to change the rule's words.

### For the owner to decide
Each is how the program is meant to work today, and could still hurt. The figures use the settings of
examples/garden-wall.json in stretcher bond, or of examples/cavity-extension.json for a cavity.

- **An inside corner of a cavity wall gets too few blocks and ties, with no warning.** Two walls of
  3,000 by 2,700 get 147 blocks and 38 ties. With the inner leaf outside the turn, they need 169 and
  44, which is more than the waste allows for. README.md gives this limit.
- **The quote can show a discount that the customer doesn't get.** A wall of 2,000 by 600 with 10% off
  shows -4.32, and the top-up grows by 4.32. The total is 591.50 either way. It's open in NOTES.md.
- **An extra's `above` that's typed in meters is charged on every course.** In the garden wall as it
  stands, 1.5 for 1500 makes the total 2,966.10, not 2,820.10. Its line does say "Above 1.5 mm".
  README.md warns of meters only for walls and openings.
- **An opening that's typed in meters can be priced,** as the owner has chosen. In a wall of 4,000 by
  2,400 with 2 mm beds, a door of 910 by 2.1 gives 642 bricks, not 517. A `from_start` of 1.8 is
  taken as millimeters too, like a sill.
- **Counting by area leaves a narrow pier short,** as the owner has chosen. One of 140 by 3,000 has 40
  courses and 60 cuts, and gets 27 bricks, or 29 with waste.
- **An opening in parts can cost more than the same one whole,** as the owner has chosen. A window of
  900 by 900 in two halves costs 54.80 more: a second extra, and neither half passes the threshold.
- **A ring of walls that can't close is priced,** as the owner has chosen, such as three walls with
  three right angles.

### What I tried
- **6,000 generated jobs,** in every bond, with corners, cavities, touching openings, extras for height,
  discounts and minimums. All 5,489 that were quoted match a measurement that I wrote separately, in
  bricks, blocks, ties, mortar and the three totals, and their printed lines add up. Splitting each
  opening in two and changing the discount changed no count, nor any cuts. I checked the number of cuts
  itself only by hand, on a few walls.
- **8,000 jobs with some numbers at 0, 0.1 or near their limits.** Each was quoted or refused, with no
  panic. I skipped nine that could have had millions of courses.
- **The file:** about 40 ways to write a discount; a wall, an ingredient or a field given twice; misspelled
  fields; control characters and wide letters in names; a byte order mark, UTF-16, a file cut short,
  two jobs in one file, and a quote fed back in. Also a folder, a missing file and a full disk.
- **The library,** from a new program: README.md's example, and a job saved as JSON and read back.
- **Size:** a ring of 20,000 cavity walls, a wall with 6,400 openings, and one of 100 by 100 km each take
  about a second or less.
- The owner's 23 cases give exactly their output.
