# Bricklayer's wall estimate

A library that prices brick walls, with a small command that drives it. Give it your walls,
openings, brick and joint sizes, bond and rates. It counts the courses, bricks, cuts and mortar,
adds waste, rounds the materials up to packs, and returns a quote. For cavity walls, the same quote
has the inner leaf of blocks, and its ties.

## The command

    stet build
    tmp/main examples/garden-wall.json

That prints:

    Wall    Courses  Built height  Cuts
    street       24      1,800 mm    62
    side         14      1,050 mm    14

    The walls take 1,664 bricks and 635.1 liters of mortar.

      Bricks          1,748 with waste: 5 packs of 400 at 310.00       1,550.00
      Cement          209.6 kg with waste: 9 packs of 25 kg at 6.50       58.50
      Sand            1,048 kg with waste: 2 packs of 850 kg at 55.00    110.00
    Materials                                                          1,718.50

      Laying          1,668 bricks at 600.00 per 1,000                 1,000.80
      Above 1,500 mm  208 bricks at 100.00 per 1,000                      20.80
      Openings        2 at 25.00                                          50.00
      Corners         1 at 30.00                                          30.00
    Labor                                                              1,101.60

    Total                                                              2,820.10

With no file, it reads standard input. It exits with 1 if it refuses the job, and says why, with 2
if the command line is wrong or the file can't be read, and with 3 if a quote or the help can't be
written.

## The job

Start from a copy of [garden-wall.json](examples/garden-wall.json) or
[extension.json](examples/extension.json). Lengths are in **millimeters**, to one decimal place, and
prices are in your own currency, with no tax added.

| Field | What it holds |
|-|-|
| `masonry.brick`, `masonry.joints` | The brick's size, the `bed` joint under it and the `perpend` joint beside it. |
| `masonry.bond` | `stretcher`, for a wall as thick as a brick is wide. `english`, `flemish`, `english_garden_wall` or `flemish_garden_wall`, for one as thick as a brick is long. Those four have headers, so the brick's length has to be from twice its width to 30 mm over that. Stretcher bond takes any brick or block. |
| `materials.bricks` | The waste in percent, and a pack's size and price. |
| `materials.mortar` | The waste in percent. For each ingredient, the kilograms in a cubic meter of mortar, and a pack's weight and price. If someone else supplies the mortar, type `"ingredients": {}`, with braces and not square brackets. |
| `rates.per_thousand_bricks` | Your rate for laying. |
| `rates.at_height` | Optional. Each extra is charged on every course whose top is higher than its `above`. Extras add up, so a course that's above two of them earns both. An `above` that's more than 0 and less than the brick's height is refused, whatever its price, as one that's typed in meters nearly always is. Any other fault in the job is given first. |
| `rates.per_opening`, `rates.per_corner` | An extra for each one. |
| `rates.opening_threshold_m2` | Every opening comes off the bricks, but only one with more square meters than this comes off the labor. |
| `rates.minimum_day_charge` | The least that the job's labor comes to, even with a discount. |
| `rates.discount_percent` | Optional. From 0 to 100, to one decimal place. That share of your charges for laying, height, openings and corners is rounded down to a cent, and comes off the labor, on a line of its own. Nothing comes off the materials. If what's left is under your minimum day charge, it's topped up to that, so a job that's already at the minimum saves nothing. |
| `walls` | Each wall by name. Measure its `length` along the outside, to the outside of any corner. Its `height` is rounded up to a whole course. A wall that's shorter than the brick is wide, or lower than the brick is high, is refused, as one that's typed in meters nearly always is. |
| a wall's `openings` | Optional. Each has a `width` and a `height`, is `from_start` along the wall, and has its `sill` above the wall's foot, which is 0 if it's left out. For another shape, such as a door with a window beside it, enter rectangles that touch. They are still separate openings for labor, since each has its own frame: each earns `per_opening`, and is compared with the threshold by itself. |
| `corners` | Optional. Each joins the `end_of` one wall to the `start_of` another. If a wall butts into the side of another, measure it to that face, and list no corner. |

**An opening that's typed in meters isn't always caught,** since nothing in the job can tell it from
one in millimeters. Its height is only refused if it's no more than a bed joint, so with joints of
2 mm, or none, one that's 910 by 2.1 is priced as a slit. A `sill` of 0.9 is always taken as 0.9 mm.

### Cavity walls

A job may have a `cavity`, as [cavity-extension.json](examples/cavity-extension.json) does. That makes
all its walls cavity walls. The walls that you enter are the outer leaf, and behind each stands one of
blocks, in stretcher bond. [The quote](examples/cavity-extension.txt) gains a table for the inner
leaf, and lines for blocks, ties and laying the blocks.

**Every corner is taken to turn toward the inner leaf,** so the inner leaf is shorter at each one. A
corner that turns the other way, such as the inside angle of an L, can't be entered as such. It's
priced like any other, which gives too few blocks and ties.

**A tall wall that meets a low one may be short of blocks.** Its inner leaf is shorter at that corner
for its whole height, even above the low wall, since the job can't say how you'll close that end. If
you'll run the inner leaf to the wall's end above the low one, add these blocks for each such corner:

1. Add the outer leaf's thickness to the cavity's width. That's the length that's missing.
2. Multiply by the difference between the two walls' built heights, in the quote's Inner leaf table.
3. Divide by a block's face with its joints: (length + perpend) × (height + bed). Round up.

With the settings of cavity-extension.json, walls of 3,000 by 5,400 and 3,000 by 450 that share a
corner get 162 blocks, or 171 with waste. (102.5 + 100) × (5,400 − 450) ÷ (450 × 225) is 9.9, so add
10, which makes 172 before waste. The quote has no waste, ties, mortar or labor for those you add.

| Field of `cavity` | What it holds |
|-|-|
| `width` | The gap between the leaves, from 25 to 300 mm. |
| `block` | The block's size. It's laid with the same joints as the bricks. |
| `blocks`, `ties` | The waste in percent, and a pack's size and price. |
| `ties_per_m2` | The ties for each square meter of inner leaf. It's zero or more, to one decimal place. |
| `ties_per_jamb_m` | The same for each meter of an opening's upright sides. |
| `per_thousand_blocks` | Your rate for laying blocks. |
| `at_height` | Optional. Extras for the courses of blocks, like those in `rates`, which are only for bricks. An `above` that's more than 0 and less than the block's height is refused. |

[NOTES.md](NOTES.md) has the finer rules, and any question that's still open.

## The library

Add it to a Stet program with `stet add DIR trade/wall_estimate`, where DIR is this folder and `trade`
is any scope that you choose.

`wall_estimate.quote` takes a `Job` and returns a `Quote`, or fails with a `Problem`. It does no input
or output. Build the job from the types that [wall_estimate.stet](wall_estimate.stet) lists, or read
it from JSON:

```stet
import trade/wall_estimate { Job }

pub fn summary(source: [u8]) -> Text {
  quote = wall_estimate.quote(Job.from_json(source)) catch problem { return "No quote: {problem}" }
  "{quote.bricks} bricks, {quote.total} in all"
}
```

With a cavity, `quote.inner_leaf` has that leaf's walls, blocks, ties and mortar,
`quote.materials.cavity` has the orders for blocks and ties, and `quote.labor.blocks` has the charges
for laying the blocks. Without one, all three are none. `quote.mortar` and the totals cover both leaves.

`quote.labor.discount` has the discount's `amount`, its `percent`, and the sum of the `charges` that
it's a share of. The amount is 0 if there's no discount, and is already off both totals.

`wall_estimate.text(quote)` lays a quote out as the command does.

## What's proved, and what's tested

The proofs go by **the measurement**: formulas for the area of the walls, less their openings and the
corners that you list, and for the ties. They're in exact.stet, exact_cavity.stet and
exact_ties.stet, in src/proofs/. That those formulas fit a real wall is only tested. They count as if every offcut
were used, so your waste has to cover those that aren't.

These are **proved** of every quote that the library returns:

- No wall is shorter than the brick is wide or lower than the brick is high, and none has a joint of
  more than 30 mm down its middle.
- Each wall is listed with the fewest courses that reach its height, and their built height.
- The number of bricks matches the measurement, and is never negative.
- Each corner that you list comes off the brickwork once, and earns one extra.
- Adding an opening always leaves less brickwork, and never raises the number of bricks. It lowers that
  number if the opening has room for a brick and the joints around it.
- The liters of mortar are the volume of the bricks' joints, rounded up to 0.1 liter. Between them,
  the bricks and the mortar fill the measured walls.
- Each material that you list has the fewest packs that cover the whole job's quantity and its waste.
  Its line has that quantity with waste, the pack's size and price as you entered them, and what the
  packs cost, which is never negative.
- Each labor charge is the measured count at your own rate, rounded up to a cent. An extra for height
  has the height that you entered for it.
- Adding an opening that doesn't exceed the threshold never lowers the labor.
- No extra for height begins above 0 and lower than the brick is high.
- Adding an extra for height never lowers the labor. No extra is charged on more bricks than the
  laying is, or on more than an extra that begins lower down.
- The discount is your percentage of the sum of your charges, rounded down to a cent. It's never
  negative, nor more than that sum.
- A larger discount never gives a higher total. It never changes the materials, the charges, or how
  many bricks, blocks, ties and liters of mortar the walls take.
- Labor is never below the minimum day charge, nor topped up past it. So a top-up can take back some
  or all of a discount.
- The materials, the charges and any top-up, less the discount, add up to the total.

With a cavity, these are **proved** too:

- The rules above hold for blocks as they do for bricks: their courses, number, corners, openings,
  mortar, packs and labor. The measurement takes every corner to turn toward the inner leaf.
- No inner leaf is shorter than the block is wide, or lower than the block is high.
- No extra for blocks begins above 0 and lower than the block is high.
- The number of ties matches the measurement, and is never negative. They have the fewest packs that
  cover them and their waste.
- Each leaf's mortar is rounded up by itself, and the packs are for their sum.
- An opening or a corner earns just one extra for the two leaves. One discount and one minimum cover
  both.
- Adding a cavity never changes how many bricks the walls take or how many you buy, and never lowers
  the total. It may get the job refused, though.

It's also **proved** that a job is refused if it has any of these faults, which src/proofs/faults.stet
defines:

- no walls, or a brick that's too wide or too narrow for a bond with headers
- a cavity that's under 25 or over 300 mm wide
- a wall that's shorter than the brick is wide, or lower than the brick is high, and the same for
  the block
- a corner that names an unknown wall, joins a wall to itself or is listed twice
- two corners at one end of a wall, or a wall that's too short for its corners
- an opening that leaves its wall, overlaps another, is no wider or no higher than a joint, or cuts
  into a corner
- an extra for height that begins above 0 and lower than its brick or block is high

A job with none of these faults is quoted, unless it's refused as too large. Nothing checks that a
ring of walls closes.

The reason given is **proved** to be a fault that the job has, in the wall, opening or corners that it
names, unless it's that the job is too large. If there are several:

- A brick that doesn't suit the bond comes ahead of the cavity's width, and both come ahead of any
  fault in a wall or a corner.
- Within one wall, being smaller than a brick comes first, and then being smaller than a block. Its
  openings and its room for corners come after those.
- An extra for height comes after all the other faults in that list, and one for bricks comes ahead of
  one for blocks.

The proofs begin at a `Job` and end at a `Quote` or a `Problem`. The rest is **only tested**:

- **The cuts, and that the measurement is that of a real wall.** Whole quotes are compared with a
  slow model that draws the walls on a grid and lays each brick, for generated sizes of brick and up
  to four extras for height. Cuts are also compared for six real bricks and blocks, including one of
  440 by 100 mm, as the end of a wall and an opening move along each bond. Those that are too narrow
  for headers are widened to the limit in the bonds that have them. The model also draws inner leaves,
  and counts their ties from the grid.
- **That a sliver at the end of a run isn't a cut.** That's a piece that's no longer than a perpend
  is wide. A brick that a sill or a head passes through is a cut, however short it is.
- **That an opening has the same bricks, blocks, ties, mortar and cuts whether it's entered whole or
  in parts.**
- **That a discount leaves the cuts as they were.**
- **Which reason is given for an opening that has several faults.**
- **That a job of ordinary size isn't refused as too large,** and that being too large comes ahead of
  an extra that begins too low.
- **That no job makes the library panic.** Some of its sums are checked for overflow at run time, and
  the proofs say nothing about a call that such a check stops.
- **Reading the file, printing the quote and the wording of a refusal.**
