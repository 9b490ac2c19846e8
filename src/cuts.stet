// Counts the bricks that have to be cut, by setting each course out from the start of its wall.
import ./bond { Course, Face }
import ./corners { Ends }
import ./job { Wall }
import ./masonry { Masonry }

pub fn count(masonry: Masonry, wall: Wall, ends: Ends) -> Int {
  sides = sides_of_openings(masonry, wall)
  var cuts = 0
  for number in 0..masonry.courses_to_reach(wall.height) {
    row = Row { masonry, course: masonry.bond.course(number) }
    top = (number + 1) * masonry.gauge()
    bottom = top - masonry.brick.height.units

    var run_start = Edge { at: 0, is_corner: top <= ends.start }
    for gap in gaps_in_course(sides, bottom, top) {
      if gap.is_clear {
        cuts += row.cuts_in_run(run_start, Edge { at: gap.left })
        run_start = Edge { at: gap.right }
      } else {
        // A sill or a head falls inside this course, so the bricks along it are cut lengthwise.
        cuts += row.bricks_between(gap.left, gap.right)
      }
    }

    cuts += row.cuts_in_run(run_start, Edge { at: wall.length.units, is_corner: top <= ends.end })
  }

  cuts
}

// An upright side of an opening. The near one is where the opening begins.
type Side { at: Int, bottom: Int, top: Int, is_near: Bool }

// They're in order along the wall.
fn sides_of_openings(masonry: Masonry, wall: Wall) -> List<Side> {
  var sides = List<Side>()
  for opening in wall.openings {
    (bottom, top) = (opening.bottom(), opening.built_top(wall, masonry))
    sides.push(Side { at: opening.left(), bottom, top, is_near: true })
    sides.push(Side { at: opening.right(), bottom, top, is_near: false })
  }

  sides.sort_by(side => side.at)
  sides
}

// A stretch of a course that's open. It's clear if that's so for the whole height of the bricks.
type Gap { left: Int, right: Int, is_clear: Bool }

// Walks along the bricks that lie between `bottom` and `top`. Openings that touch make one gap.
fn gaps_in_course(sides: [Side], bottom: Int, top: Int) -> List<Gap> {
  var gaps = List<Gap>(), left = 0, open_height = 0
  for side in sides {
    if open_height > 0 and side.at > left {
      is_clear = open_height == top - bottom
      if edit gaps.last() is some(last) and last.right == left and last.is_clear == is_clear {
        last.right = side.at
      } else {
        gaps.push(Gap { left, right: side.at, is_clear })
      }
    }

    // Openings don't overlap, so their heights add up.
    height = max(min(side.top, top) - max(side.bottom, bottom), 0)
    open_height += if side.is_near { height } else { -height }
    left = side.at
  }

  gaps
}

// One course, at the size of the job's bricks.
type Row { masonry: Masonry, course: Course }

// Where an unbroken run of bricks begins or ends, in tenths of a millimeter along the wall.
type Edge { at: Int, is_corner: Bool = false }

// A quarter of a brick isn't always a whole tenth of a millimeter, so bricks are set out in
// fortieths. In those, a quarter is as many as the pitch is in tenths.
fn fortieths(tenths: Int) -> Int { 4 * tenths }
fn Row.quarter(self) -> Int { @masonry.pitch() }
fn Row.joint(self) -> Int { fortieths(@masonry.joints.perpend.units) }
fn Row.face_at(self, place: Int) -> Face { @course.face_at(place / @quarter()) }

// The next two are inline, since as calls they add guards to the loop over the courses.

// The first brick that reaches past `left`. A face includes the joint after its brick, so this
// looks one joint further on, to skip a brick that has only its joint there.
inline fn Row.first_face_after(self, left: Int) -> Face { @face_at(fortieths(left) + @joint()) }

// The last brick that begins before `right`. This looks one fortieth back, to skip a brick that
// begins exactly there.
inline fn Row.last_face_before(self, right: Int) -> Face { @face_at(fortieths(right) - 1) }

fn Row.bricks_between(self, left: Int, right: Int) -> Int {
  first = @first_face_after(left)
  last = @last_face_before(right)

  // A stretch that lies within a joint meets no brick.
  if last.to <= first.from { return 0 }
  @masonry.bond.bricks_behind(Face { from: first.from, to: last.to })
}

// The difference in length that a bricklayer makes up by opening or tightening the joints, without
// cutting anything. It's one joint's width.
fn Row.allowance(self) -> Int { @joint() }

// A piece that's within the allowance is never laid. `room` is for the piece and its own joint.
fn Row.is_sliver(self, room: Int) -> Bool { room - @joint() <= @allowance() }

// Only the first and the last brick of a run can be cut.
fn Row.cuts_in_run(self, start: Edge, end: Edge) -> Int {
  // Like a face, the run is measured with a joint after its last brick.
  from = fortieths(start.at)
  to = fortieths(end.at) + @joint()

  // The whole run may be a sliver, or be empty, as where an opening is at the end of the wall. It
  // would come to no cuts below too, but this saves looking up bricks that aren't there.
  if @is_sliver(to - from) { return 0 }

  first = @first_face_after(start.at)
  last = @last_face_before(end.at)
  if first == last {
    return @cuts_to_fit(first, to - from, start.is_corner or end.is_corner)
  }

  @cuts_to_fit(first, first.to * @quarter() - from, start.is_corner)
    + @cuts_to_fit(last, to - last.from * @quarter(), end.is_corner)
}

// Counts the cuts where the pattern wants `face`, and there's `room` for it and its joint.
fn Row.cuts_to_fit(self, face: Face, room: Int, is_corner: Bool) -> Int {
  // A run that's longer than a sliver may still have one at either end.
  if @is_sliver(room) { return 0 }

  whole = (face.to - face.from) * @quarter()
  if room >= whole - @allowance() { return 0 }

  // A brick can be turned to show its end if the wall is thick enough, or goes around a corner.
  can_turn = @masonry.bond.has_headers() or is_corner
  header = fortieths(@masonry.brick.width.units) + @joint()
  if can_turn and (room - header).abs() <= @allowance() { return 0 }

  // A closer is narrower than a header, and reaches through the wall.
  if room < header { 1 } else { @masonry.bond.bricks_behind(face) }
}
