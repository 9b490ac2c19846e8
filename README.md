# Bricklayer's wall estimate

This program helps a bricklayer to price a garden wall or an extension. You give it your walls,
openings, brick and joint sizes, bond and rates. It counts the courses, bricks, cuts and mortar,
adds waste, rounds the materials up to packs, and gives you a quote. For cavity walls, the same quote
has the inner leaf of blocks, and its ties. It's a library, with a small command that drives it.

## Before you quote

Each of these limits can make a quote wrong, and the quote won't warn you.

**Every length is in millimeters, and not every slip is caught.**

- **Centimeters aren't caught.** A wall of 674 by 180 is quoted as millimeters. In Flemish bond, that's
  19 bricks, where the wall of 6,740 by 1,800 that you meant takes 1,440.
- **An opening that's typed in meters isn't always caught,** though a wall or an extra for height nearly
  always is. An opening's height is only refused if it's no more than a bed joint. So with joints of
  2 mm, or none, one that's 910 by 2.1 is priced as a slit. A `sill` or a `from_start` of 0.9 is taken
  as 0.9 mm.

**The walls are measured simply.**

- **Bricks are counted by area, as if every offcut were used.** Your waste has to cover those that
  aren't. That matters most in a narrow pier.
- **Bricks are taken to be solid.** The mortar's waste has to cover frogs and holes.
- **Every corner is priced as a right angle,** and nothing checks that a ring of walls closes.
- **All the walls start at one level.** They also share one brick, one bond and one pair of joint sizes.
- **Openings that touch are still separate for labor,** since each has its own frame. Each earns your
  extra for an opening, and is compared with your threshold by itself. So one opening that's entered
  in parts can cost more than the same one whole.

**A cavity wall has three more limits.** The walls that you enter are its outer leaf, and the blocks
behind them are its inner leaf.

- **An inner leaf is rounded up to its own whole course, even past the top of the bricks.** With blocks
  of 215 mm and joints of 10 mm, it's 2,250 mm high behind a wall of 2,100. The quote buys and charges
  for all of that top course.
- **Every corner is taken to turn toward the inner leaf,** so the inner leaf is shorter at each one. A
  corner that turns the other way, such as the inside angle of an L, is priced like any other, which
  gives too few blocks and ties.
- **A tall wall that meets a low one may be short of blocks.** Its inner leaf is shorter at that corner
  for its whole height, even above the low wall, since the job can't say how you'll close that end.
  You can [work out the blocks to add](#adding-blocks-above-a-low-wall).

## Getting a quote

In this folder, build the command, and run it on a job:

    stet build
    tmp/main examples/garden-wall.json

That prints:

    Wall    Courses  Built height  Cuts
    street       24      1,800 mm    62
    side         14      1,050 mm    14

    The walls take 1,664 bricks and 635.1 liters of mortar.

      Bricks          1,748 with waste: 5 packs of 400 at 310.00       1,550.00
      Cement          209.6 kg with waste: 9 packs of 25 kg at 6.50       58.50
      Sand            1,048 kg with waste: 2 packs of 850 kg at 55.00    110.00
    Materials                                                          1,718.50

      Laying          1,668 bricks at 600.00 per 1,000                 1,000.80
      Above 1,500 mm  208 bricks at 100.00 per 1,000                      20.80
      Openings        2 at 25.00                                          50.00
      Corners         1 at 30.00                                          30.00
    Labor                                                              1,101.60

    Total                                                              2,820.10

With no file, the command reads the job from standard input. Its exit code says how it went:

- It exits with 0 when it has printed the quote or the help.
- It exits with 1 if it refuses the job, and it says why.
- It exits with 2 if the command line is wrong, or the file can't be read.
- It exits with 3 if the quote or the help can't be written, as on a full disk.
- A closed pipe ends it by a signal, SIGPIPE, and not with 3. A shell shows that as 141.

## Writing a job

A job is a JSON file. Start from a copy of [garden-wall.json](examples/garden-wall.json) or
[extension.json](examples/extension.json). Lengths are in **millimeters**, to one decimal place, and
prices are in your own currency, with no tax added.

### Masonry and materials

- `masonry.brick` is the brick's size. `masonry.joints` has the `bed` joint under it, and the `perpend`
  joint beside it.
- `masonry.bond` is the laying pattern. `stretcher` makes a wall as thick as a brick is wide, and takes
  any brick or block. `english`, `flemish`, `english_garden_wall` and `flemish_garden_wall` make one as
  thick as a brick is long. Those four have headers, which lie across the wall, so the brick's length
  has to be from twice its width to 30 mm over that, whatever the joints.
- `materials.bricks` has the waste in percent, and a pack's size and price.
- `materials.mortar` has the waste in percent. For each ingredient, it has the kilograms in a cubic
  meter of mortar, and a pack's weight and price. If someone else supplies the mortar, type
  `"ingredients": {}`, with braces and not square brackets. The quote then gives the liters, and has no
  cost for them.

### Rates

These are the fields of `rates`.

- `per_thousand_bricks` is your rate for laying.
- `at_height` is an optional list of extras. Each is charged on every course whose top is higher than
  its `above`. Extras add up, so a course that's above two of them earns both. An `above` that's more
  than 0 and less than the brick's height is refused, whatever its price.
- `per_opening` and `per_corner` are an extra for each opening or corner, whatever its size.
- `opening_threshold_m2` is an area. Every opening comes off the bricks, but only one with more square
  meters than this comes off the labor.
- `minimum_day_charge` is the least that the whole job's labor comes to, even with a discount.
  Materials come on top.
- `discount_percent` is optional, and goes from 0 to 100, to one decimal place. That share of your
  charges for laying, height, openings and corners is rounded down to a cent, and comes off the labor,
  on a line of its own. Nothing comes off the materials. If what's left is under your minimum day
  charge, it's topped up to that, so a job that's already at the minimum saves nothing.

### Walls, openings and corners

- `walls` has each wall by name. Measure its `length` along the outside, to the outside of any corner.
  Its `height` is rounded up to a whole course. A wall is refused if, as you enter it, it's shorter
  than the brick is wide, or lower than the brick is high.
- A wall's `openings` are optional. Each has a `width` and a `height`, is `from_start` along the wall,
  and has its `sill` above the wall's foot, which is 0 if it's left out. For another shape, such as a
  door with a window beside it, enter rectangles that touch.
- `corners` are optional. Each joins the `end_of` one wall to the `start_of` another, and two walls can
  share only one. If a wall butts into the side of another, measure it to that face, and list no corner.

### Cavity walls

A job may have a `cavity`, as [cavity-extension.json](examples/cavity-extension.json) does. That makes
all its walls cavity walls. Behind each wall that you enter stands one of blocks, in stretcher bond.
[The quote](examples/cavity-extension.txt) gains a table for that inner leaf, and lines for blocks, ties
and laying the blocks. These are the fields of `cavity`.

- `width` is the gap between the leaves, from 25 to 300 mm.
- `block` is the block's size. It's laid with the same joints as the bricks.
- `blocks` and `ties` each have the waste in percent, and a pack's size and price.
- `ties_per_m2` is the ties for each square meter of inner leaf, and `ties_per_jamb_m` is the ties for
  each meter of an opening's upright sides. Each is zero or more, to one decimal place.
- `per_thousand_blocks` is your rate for laying blocks.
- `at_height` is an optional list of extras for the courses of blocks, like those in `rates`, which are
  only for bricks. An `above` that's more than 0 and less than the block's height is refused.

[NOTES.md](NOTES.md) has the finer rules.

### Adding blocks above a low wall

Where a tall cavity wall meets a low one, you may want to run the inner leaf to the wall's end above the
low one. If so, add these blocks for each such corner:

1. Add the outer leaf's thickness to the cavity's width. That's the length that's missing.
2. Multiply by the difference between the two walls' built heights, in the quote's Inner leaf table.
3. Divide by a block's face with its joints: (length + perpend) × (height + bed). Round up.

With the settings of cavity-extension.json, walls of 3,000 by 5,400 and 3,000 by 450 that share a
corner get 162 blocks, or 171 with waste. (102.5 + 100) × (5,400 − 450) ÷ (450 × 225) is 9.9, so add
10, which makes 172 before waste. The quote has no waste, ties, mortar or labor for those you add.

## The library

Add it to a Stet program with `stet add DIR trade/wall_estimate`, where DIR is this folder and `trade`
is any scope that you choose.

`wall_estimate.quote` takes a `Job` and returns a `Quote`, or fails with a `Problem`. It does no input
or output. Build the job from the types that [wall_estimate.stet](wall_estimate.stet) lists, or read
it from JSON:

```stet
import trade/wall_estimate { Job }

pub fn summary(source: [u8]) -> Text {
  quote = wall_estimate.quote(Job.from_json(source)) catch problem { return "No quote: {problem}" }
  "{quote.bricks} bricks, {quote.total} in all"
}
```

With a cavity, `quote.inner_leaf` has that leaf's walls, blocks, ties and mortar,
`quote.materials.cavity` has the orders for blocks and ties, and `quote.labor.blocks` has the charges
for laying the blocks. Without one, all three are none. `quote.mortar` and the totals cover both leaves.

`quote.labor.discount` has the discount's `amount`, its `percent`, and the sum of the `charges` that
it's a share of. The amount is 0 if there's no discount, and is already off both totals.

`wall_estimate.text(quote)` lays a quote out as the command does.

## What's proved, and what's tested

The proofs go by **the measurement**: formulas for the area of the walls, less their openings and the
corners that you list, and for the ties. They're in exact.stet, exact_cavity.stet and exact_ties.stet,
in src/proofs/. That those formulas fit a real wall is only tested, and no proof lifts the limits under
[Before you quote](#before-you-quote).

These are **proved** of every quote that the library returns:

- No wall is shorter than the brick is wide or lower than the brick is high, and none has a joint of
  more than 30 mm down its middle.
- Each wall is listed with the fewest courses that reach its height, and their built height.
- The number of bricks matches the measurement, and is never negative.
- Each corner that you list comes off the brickwork once, and earns one extra.
- Adding an opening always leaves less brickwork, and never raises the number of bricks. It lowers that
  number if the opening has room for a brick and the joints around it.
- The liters of mortar are the volume of the bricks' joints, rounded up to 0.1 liter. Between them,
  the bricks and the mortar fill the measured walls.
- Each material that you list has the fewest packs that cover the whole job's quantity and its waste.
  Its line has that quantity with waste, the pack's size and price as you entered them, and what the
  packs cost, which is never negative.
- Each labor charge is the measured count at your own rate, rounded up to a cent. An extra for height
  has the height that you entered for it.
- Adding an opening that doesn't exceed the threshold never lowers the labor.
- No extra for height begins above 0 and lower than the brick is high.
- Adding an extra for height never lowers the labor. No extra is charged on more bricks than the
  laying is, or on more than an extra that begins lower down.
- The discount is your percentage of the sum of your charges, rounded down to a cent. It's never
  negative, nor more than that sum.
- A larger discount never gives a higher total. It never changes the materials, the charges, or how
  many bricks, blocks, ties and liters of mortar the walls take.
- Labor is never below the minimum day charge, nor topped up past it. So a top-up can take back some
  or all of a discount.
- The materials, the charges and any top-up, less the discount, add up to the total.

With a cavity, these are **proved** too:

- The rules above hold for blocks as they do for bricks: their courses, number, corners, openings,
  mortar, packs and labor. The measurement takes every corner to turn toward the inner leaf.
- No inner leaf is shorter than the block is wide, or lower than the block is high.
- No extra for blocks begins above 0 and lower than the block is high.
- The number of ties matches the measurement, and is never negative. They have the fewest packs that
  cover them and their waste.
- Each leaf's mortar is rounded up by itself, and the packs are for their sum.
- An opening or a corner earns just one extra for the two leaves. One discount and one minimum cover
  both.
- Adding a cavity never changes how many bricks the walls take or how many you buy, and never lowers
  the total. It may get the job refused, though.

It's also **proved** that a job is refused if it has any of these faults, which src/proofs/faults.stet
defines:

- no walls, or a brick that's too wide or too narrow for a bond with headers
- a cavity that's under 25 or over 300 mm wide
- a wall that's shorter than the brick is wide, or lower than the brick is high, and the same for
  the block
- a corner that names an unknown wall, joins a wall to itself or is listed twice
- two corners at one end of a wall, or a wall that's too short for its corners
- an opening that leaves its wall, overlaps another, is no wider or no higher than a joint, or cuts
  into a corner
- an extra for height that begins above 0 and lower than its brick or block is high

A job with none of these faults is quoted, unless it's refused as too large.

The reason given is **proved** to be a fault that the job has, in the wall, opening or corners that it
names, unless it's that the job is too large. If there are several:

- A brick that doesn't suit the bond comes ahead of the cavity's width, and both come ahead of any
  fault in a wall or a corner.
- Within one wall, being smaller than a brick comes first, and then being smaller than a block. Its
  openings and its room for corners come after those.
- An extra for height comes after all the other faults in that list, and one for bricks comes ahead of
  one for blocks.

The proofs begin at a `Job` and end at a `Quote` or a `Problem`. The rest is **only tested**:

- **That the cuts are right, and that the measurement is that of a real wall.** Whole quotes are compared with a
  slow model that draws the walls on a grid and lays each brick, for generated sizes of brick and up
  to four extras for height. Cuts are also compared for six real bricks and blocks, including one of
  440 by 100 mm, as the end of a wall and an opening move along each bond. Those that are too narrow
  for headers are widened to the limit in the bonds that have them. The model also draws inner leaves,
  and counts their ties from the grid.
- **That a sliver at the end of a run isn't a cut.** That's a piece that's no longer than a perpend
  is wide. A brick that a sill or a head passes through is a cut, however short it is.
- **That an opening has the same bricks, blocks, ties, mortar and cuts whether it's entered whole or
  in parts.**
- **That a discount leaves the cuts as they were.**
- **That the right reason is given for an opening that has several faults.**
- **That a job of ordinary size isn't refused as too large,** and that being too large comes ahead of
  an extra that begins too low.
- **That no job makes the library panic.** Some of its sums are checked for overflow at run time, and
  the proofs say nothing about a call that such a check stops.
- **That the file is read and the quote is printed correctly,** and that each refusal has the right words
  and exit code.
