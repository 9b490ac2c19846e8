# Notes

## Rules that must always hold
1. I never buy bricks for, or charge for, the same corner twice.
2. Every opening takes brickwork off the job, and never adds to the bricks that I need.
3. An opening only takes anything off my labor if it's larger than my threshold.
4. I order enough for the job and its waste, and never a whole pack too many.
5. A higher course never pays me less for a brick than a lower one.
6. My labor is never below my minimum day charge, and the lines of the quote add up to its total.
7. A job that can't be built is refused with the reason, and not priced.
8. The reason for a refusal is a fault that the job really has, in the wall that it names.
9. No quote has a wall that's smaller than a brick, or headers in a brick too narrow for them.
10. Adding a cavity to a job that's still quoted never changes its bricks, and never lowers its total.
11. An opening takes the same blocks and ties whether it's entered whole or in parts.
12. Every rule above that's about bricks holds for blocks too, and rule 4 holds for ties.
13. A discount never changes the materials, or any count in the quote.
14. A larger discount never gives a higher total.
15. A job with no discount, or one of 0, has nothing taken off and no line for it.
16. No quote has an extra that begins above 0 and lower than its brick or block is high.
17. A sliver at the end of a run isn't a cut, unless a sill or a head passes through it. A sliver is a
    piece of brick or block that's no longer than a perpend is wide, not counting its joint.

## Other rules
- A job has one brick, one bond for it and one pair of joint sizes. All its walls start at one level.
- Bricks are counted by area, in a narrow pier too, as if every offcut were used. Waste has to cover
  those that aren't.
- An opening that's smaller than a brick may leave the count of bricks where it was.
- Bricks are taken to be solid. The mortar's waste has to cover frogs and holes.
- `"ingredients": {}` means that someone else supplies the mortar. The quote gives the liters, and has
  no cost for them.
- A bond with headers is refused unless the brick's length is from twice its width to 30 mm over
  that, whatever the joints. That reason comes ahead of any about a wall or a corner.
- A header is set out at half a stretcher, and mortar makes up the rest, as it does down the wall's middle.
- A wall is refused if it's shorter than the brick is wide, or lower than the brick is high. That
  goes by the sizes as entered, in every bond, and a wall that equals either size is quoted.
- That reason comes ahead of any about the wall's openings, or its room for its corners.
- A length is at most 100 km, so that an area fits in 64 bits. A job is refused if a total doesn't.
- An opening that reaches the top of its wall stays open when the wall is rounded up to a course.
- Openings may touch, to make another shape, and then nothing is laid or cut between them.
- Openings that touch are separate openings for labor, since each has its own frame. Each earns its
  own extra, and is compared with the threshold by itself.
- An opening is refused if it leaves its wall, overlaps another or is no wider than a perpend joint.
- So is one that's no higher than a bed joint. That reason comes just after "no wider than a joint".
- An opening is refused if it cuts into a corner, and so is a wall too short to hold its corners.
- A corner is shared up to the top of the lower wall.
- Every corner is priced as a right angle, and a ring of walls isn't checked.
- An end of a wall has at most one corner, and two walls share at most one.
- Cuts are counted with each wall set out from its own start, and no broken bond in the middle.
- A piece within one perpend's width of a whole brick is made up in the joints, as a sliver is, and
  isn't a cut. Nor is one that a header can fill, in a thick wall or at a corner.
- Where a run ends inside a joint, the piece beside that joint takes up the room. The piece beside a
  sliver doesn't, and is counted at its own length.
- In a thick wall, a cut stretcher is two cuts, unless the piece is narrower than a header.
- A brick that a sill or a head passes through is a cut, once for each unbroken stretch of them.
- Cuts aren't charged.
- Before waste, the job's bricks are rounded up to a whole brick, and its mortar to 0.1 liter.
- A charge by the thousand is for whole bricks, rounded up, and is itself rounded up to a cent.
- Waste earns no labor. Every opening earns the extra for openings, whatever its size.
- The threshold is an area, an opening's width times its height. An opening that exceeds it comes
  off the labor in full, and one that equals it doesn't come off at all.
- A corner earns one extra, whatever its height.
- A job whose totals are too large is refused for that, even if an extra for height begins too low.
- A discount is a share of the sum of all my charges, for both leaves, and is rounded down to a cent
  once. The charges keep their lines at my full rates, and the top-up isn't one of them.
- The discount's line is under the charges, and above any top-up. One that comes to 0.00 has no line.
- A discount is shown in full even where the top-up takes it back, which shows why the customer saves
  less.
- The minimum day charge is one floor on the whole job's labor, after any discount. Materials come
  on top.

### With a cavity
- Each inner leaf is in stretcher bond, with its wall's joints, entered height and openings.
- At each end that's a corner, it's shorter by the outer leaf's thickness and the cavity's width, for
  its whole height. Openings stay in line through both leaves.
- Its courses, blocks, cuts, corners and mortar follow the rules for bricks, from its own start.
- Ties go by the inner leaves' lengths times their entered heights, less every opening, and by the
  length of the jambs. The job's sum is rounded up once.
- A jamb is an opening's upright side, as entered, unless it's at the wall's end. Where another
  opening is against part of that side, only the rest is a jamb.
- Each leaf's mortar is rounded up to 0.1 liter for the whole job, and their sum is ordered once.
- Blocks earn only the cavity's rate and extras for height, by block courses, with the job's threshold.
- An opening or a corner earns its extra once, and one minimum covers both leaves. Ties earn nothing.
- A wall needs one whole thickness, which is both leaves and the cavity, for each of its corners.
- An opening that's nearer than that to a corner's end of its wall is refused, at any height.
- A width under 25 or over 300 mm, even 0 or less, is refused. That reason comes after "no walls" and
  any about the brick, and ahead of any about a wall or a corner.
- A wall is refused if it's shorter than the block is wide, or lower than the block is high, as
  entered. Of that wall's reasons, only "smaller than a brick" comes first.
