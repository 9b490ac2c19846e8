# Notes

## Rules that must always hold
1. I never buy bricks for, or charge for, the same corner twice.
2. Every opening takes brickwork off the job, and never adds to the bricks that I need, though one
   that's smaller than a brick may leave their count where it was.
3. An opening only takes anything off my labor if it's larger than my threshold.
4. Nothing is laid or cut between openings that touch, so an opening takes the same bricks and ties
   whether it's entered whole or in parts.
5. I order enough of every material for the job and its waste, and never a whole pack too many.
6. A higher course never pays me less for a brick than a lower one.
7. My labor is never below my minimum day charge, and the lines of the quote add up to its total.
8. A job that can't be built is refused, and not priced. The reason for any refusal is a fault that the
   job really has, in the wall that it names.
9. No quote has a wall that's smaller than a brick, headers in a brick too narrow for them, or an extra
   that begins above 0 and lower than its brick is high.
10. A sliver at the end of a run isn't a cut, unless a sill or a head passes through it. A sliver is a
    piece of brick that's no longer than a perpend is wide, not counting its joint.
11. Every rule above that's about bricks holds for blocks too.
12. Adding a cavity to a job that's still quoted never changes its bricks, and never lowers its total.
13. A discount never changes the materials, or any count in the quote, and a larger one never gives a
    higher total.

## Other rules

### Measuring
- A header is set out at half a stretcher, and mortar makes up the rest, as it does down the wall's
  middle.
- An opening that reaches the top of its wall stays open when the wall is rounded up to a course.
- A corner is shared up to the top of the lower wall.
- Before waste, the bricks and the mortar are each rounded up once for the whole job, to a whole brick
  and to 0.1 liter.

### Cuts
- Cuts are counted with each wall set out from its own start, and no broken bond in the middle.
- A piece within one perpend's width of a whole brick is made up in the joints, as a sliver is, and
  isn't a cut. Nor is one that a header can fill, in a thick wall or at a corner.
- Where a run ends inside a joint, the piece beside that joint takes up the room. The piece beside a
  sliver doesn't, and is counted at its own length.
- In a thick wall, a cut stretcher is two cuts, unless the piece is narrower than a header.
- A brick that a sill or a head passes through is a cut, once for each unbroken stretch of them.

### Labor
- Cuts, waste and ties earn no labor.
- A charge by the thousand is for whole bricks, rounded up.
- An opening is compared with the threshold by its width times its height. If it's larger, all of it
  comes off the labor.
- A discount leaves the charges at my full rates, and isn't a share of the top-up. Its line is under
  the charges and above any top-up, and shows it in full even where the top-up takes it back. One that
  comes to 0.00 has no line.

### Refusals
- A length is at most 100 km, so that an area fits in 64 bits. A job is refused if a total doesn't.
- Among an opening's reasons, "no higher than a joint" comes just after "no wider than a joint". The
  first goes by the bed joint, and the second by the perpend.
- A cavity's width of 0 or less gets the same reason as any other that's out of range. That reason
  comes after "no walls".

### With a cavity
- Each inner leaf has its wall's entered height and openings, which stay in line through both leaves.
  At each end that's a corner, it's shorter by the outer leaf's thickness and the cavity's width.
- Its courses, blocks, cuts, corners and mortar follow the rules for bricks, from its own start. Its
  labor goes by the job's threshold.
- Ties go by the inner leaves' lengths times their entered heights, less every opening, and by the
  length of the jambs. The job's sum is rounded up once.
- A jamb is an opening's upright side, as entered, unless it's at the wall's end. Where another
  opening is against part of that side, only the rest is a jamb.
- Each corner takes up one whole thickness of its walls, which is both leaves and the cavity. A wall
  that's too short for that is refused, and so is an opening that's within it, at any height.
