# Reviews

## 2027-01-07, after the discount (f0d8744)

I found no wrong price, wrong order or panic. There's one small bug, in the count of cuts.

### Bug: a sliver at the end of a wall is counted as a cut
It changes no price, since cuts aren't charged.

- **Input:** examples/extension.json with no corners, and
  `"walls": {"a": {"length": 4505, "height": 1800}}`.
- **Right answer:** 24 cuts. NOTES.md says that a piece within one perpend's width of nothing is made
  up in the joints and isn't a cut. Twelve courses have a cut at each end. The other twelve have 20
  whole bricks, a 10 mm joint and a piece of 5 mm.
- **What it did:** 36 cuts, as it does from 4500.1 mm, where the piece is 0.1 mm, to 4510 mm. A test
  in src/cuts.tests expects this, so the owner may prefer to change the rule's words.

### For the owner to decide
Each is how the program is meant to work today, and could still hurt. The figures use the settings of
examples/garden-wall.json in stretcher bond, or of examples/cavity-extension.json for a cavity.

- **An inside corner of a cavity wall gets too few blocks and ties, with no warning.** Two walls of
  3,000 by 2,700 get 147 blocks and 38 ties. With the inner leaf outside the turn, they need 169 and
  44, which is more than the waste allows for. README.md gives this limit.
- **The quote can show a discount that the customer doesn't get.** A wall of 2,000 by 600 with 10% off
  shows -4.32, and the top-up grows by 4.32. The total is 591.50 either way. It's open in NOTES.md.
- **An extra's `above` that's typed in meters is charged on every course.** In the garden wall as it
  stands, 1.5 for 1500 makes the total 2,966.10, not 2,820.10. Its line does say "Above 1.5 mm".
  README.md warns of meters only for walls and openings.
- **An opening that's typed in meters can be priced,** as the owner has chosen. In a wall of 4,000 by
  2,400 with 2 mm beds, a door of 910 by 2.1 gives 642 bricks, not 517. A `from_start` of 1.8 is
  taken as millimeters too, like a sill.
- **Counting by area leaves a narrow pier short,** as the owner has chosen. One of 140 by 3,000 has 40
  courses and 60 cuts, and gets 27 bricks, or 29 with waste.
- **An opening in parts can cost more than the same one whole,** as the owner has chosen. A window of
  900 by 900 in two halves costs 54.80 more: a second extra, and neither half passes the threshold.
- **A ring of walls that can't close is priced,** as the owner has chosen, such as three walls with
  three right angles.

### What I tried
- **6,000 generated jobs,** in every bond, with corners, cavities, touching openings, extras for height,
  discounts and minimums. All 5,489 that were quoted match a measurement that I wrote separately, in
  bricks, blocks, ties, mortar and the three totals, and their printed lines add up. Splitting each
  opening in two and changing the discount changed no count, nor any cuts. I checked the number of cuts
  itself only by hand, on a few walls.
- **8,000 jobs with some numbers at 0, 0.1 or near their limits.** Each was quoted or refused, with no
  panic. I skipped nine that could have had millions of courses.
- **The file:** about 40 ways to write a discount; a wall, an ingredient or a field given twice; misspelled
  fields; control characters and wide letters in names; a byte order mark, UTF-16, a file cut short,
  two jobs in one file, and a quote fed back in. Also a folder, a missing file and a full disk.
- **The library,** from a new program: README.md's example, and a job saved as JSON and read back.
- **Size:** a ring of 20,000 cavity walls, a wall with 6,400 openings, and one of 100 by 100 km each take
  about a second or less.
- The owner's 23 cases give exactly their output.

## 2027-01-07, a second look at the same code (6334128)

This looked where the review above didn't, mostly at the cuts. Again I found no wrong price, wrong
order or panic. The bug above reaches further than it says, and there's one very small new one.

### Bug: a sliver beside an opening is counted as a cut too
It's the same rule as above, and changes no price. Here the sliver is where the bricks start again.

- **Input:** examples/extension.json with no corners, and `"walls": {"a": {"length": 2690,
  "height": 2100, "openings": [{"from_start": 890, "width": 895, "height": 2100}]}}`.
- **Right answer:** 56 cuts, as with a width of 900 or 910. In 14 courses the piece after the opening
  is 5 mm long, which by NOTES.md is made up in the joints.
- **What it did:** 70 cuts. Slivers aren't rare: at a wall's end or an opening, they raised the cuts in
  1,059 of 4,191 generated quotes.

### Bug: `--help` exits with 101 if it can't be written
- **Input:** `tmp/main --help > /dev/full`.
- **Right answer:** exit code 3, which README.md gives for output that can't be written. A quote gets it.
- **What it did:** printed "The program couldn't write its standard output.", and exited with 101.

### For the owner to decide
These are besides those above, and use the same settings.

- **A tall cavity wall that meets a low one gets too few blocks.** NOTES.md shortens its inner leaf for
  its whole height, even above the corner, and README.md doesn't warn of it. Walls of 3,000 by 5,400
  and 3,000 by 450 get 162 blocks, or 171 with waste. If the leaf runs to the wall's end above the low
  one, they need 172.
- **The inner leaf is priced up to a whole course of blocks, even past the top of the bricks.** A wall
  of 10,000 by 2,100 gets an inner leaf of 2,250, as its table shows. That's 223 blocks to buy and lay,
  where 2,100 has the area of 208. There's no way to enter a cut top course.
- **Centimeters aren't caught.** A Flemish wall of 674 by 180 is quoted at 19 bricks and 591.50, where
  6,740 by 1,800 takes 1,440 and 2,290.00.
- **`"ingredients": []` is refused,** with "must be an object". NOTES.md speaks of "an empty list" and
  README.md says "List none", but only `{}` works, and neither shows it.

### What I tried
- **The cuts, in 5,000 generated jobs,** against a model of mine that lays each piece by NOTES.md, in
  the program's patterns. They had all five bonds, eight bricks, joints from 0 to 12 mm, corners,
  cavities and touching openings. In the 4,191 that were quoted, slivers are the only difference. At
  first 15 more differed, where a run ends inside a joint. NOTES.md doesn't say whether the piece
  beside it takes up that room. The program lets it, which is fair, so I made my model do the same.
- **2,000 jobs entered from the other end, and in another order.** Reversing every wall and corner
  changed no quantity or price. Reordering walls, openings, corners and extras changed only the order
  of the lines.
- **1,532 files with one field left out or in another form,** such as null, a string, a list, a negative
  number or an exponent. Each was quoted or refused with a reason. A number in quotes gives the same
  quote, or is refused.
- **The command:** a link, a loop of links, a slow pipe, closed input and output, odd file names, wrong
  arguments, Windows line ends, Latin-1, commas in numbers and a million open brackets.
- **Size:** 100 million courses take 3 seconds. A honeycomb wall with 16,000 openings takes 1 second,
  or 26 with 40 extras for height and a threshold of 0, which no real job has.
