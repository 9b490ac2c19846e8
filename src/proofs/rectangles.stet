// Rectangles that lie inside a frame and don't overlap have no more area than the frame. This is
// only for proofs, and knows nothing about walls.

// It includes its left and bottom edges, and not the other two. It's empty if they're reversed.
pub spec data Rectangle { left: Int, right: Int, bottom: Int, top: Int }

spec fn width(shape: Rectangle) -> Int { max(shape.right - shape.left, 0) }
spec fn height(shape: Rectangle) -> Int { max(shape.top - shape.bottom, 0) }
pub spec fn area(shape: Rectangle) -> Int { width(shape) * height(shape) }

pub spec fn overlap(a: Rectangle, b: Rectangle) -> Rectangle {
  Rectangle {
    left: max(a.left, b.left),
    right: min(a.right, b.right),
    bottom: max(a.bottom, b.bottom),
    top: min(a.top, b.top),
  }
}

pub spec fn is_empty(shape: Rectangle) -> Bool {
  shape.right <= shape.left or shape.top <= shape.bottom
}

pub spec fn are_apart(shapes: [Rectangle]) -> Bool {
  every later in 0..shapes.size {
    every earlier in 0..later { is_empty(overlap(shapes[later], shapes[earlier])) }
  }
}

// The area that the shapes have within the frame.
pub spec fn covered(shapes: [Rectangle], frame: Rectangle) -> Int {
  shapes.sum(shape => area(overlap(shape, frame)))
}

// Cuts a column or a row off the frame until it's a single cell, which only one shape can cover.
pub proof fn fit_in_frame(shapes: [Rectangle], frame: Rectangle) {
  require are_apart(shapes)
  decreases width(frame) + height(frame)
  claim covered(shapes, frame) <= area(frame)

  if is_empty(frame) {
    // No shape has any area in an empty frame.
    prove every shape in shapes { area(overlap(shape, frame)) == 0 }
  } else if frame.right - frame.left > 1 {
    spec first = Rectangle { ..frame, right: frame.left + 1 }
    spec rest = Rectangle { ..frame, left: frame.left + 1 }
    fit_in_frame(shapes, first)
    fit_in_frame(shapes, rest)
    parts_add_up(shapes, frame, first, rest)
  } else if frame.top - frame.bottom > 1 {
    spec first = Rectangle { ..frame, top: frame.bottom + 1 }
    spec rest = Rectangle { ..frame, bottom: frame.bottom + 1 }
    fit_in_frame(shapes, first)
    fit_in_frame(shapes, rest)
    parts_add_up(shapes, frame, first, rest)
  }
}

// The two parts are side by side, or one is on top of the other.
spec fn is_split(whole: Rectangle, a: Rectangle, b: Rectangle) -> Bool {
  (whole.left <= a.right <= whole.right
      and a == Rectangle { ..whole, right: a.right }
      and b == Rectangle { ..whole, left: a.right })
    or (whole.bottom <= a.top <= whole.top
      and a == Rectangle { ..whole, top: a.top }
      and b == Rectangle { ..whole, bottom: a.top })
}

proof fn parts_add_up(shapes: [Rectangle], whole: Rectangle, a: Rectangle, b: Rectangle) {
  require is_split(whole, a, b)
  claim covered(shapes, whole) == covered(shapes, a) + covered(shapes, b)

  prove every shape in shapes {
    area(overlap(shape, whole)) == area(overlap(shape, a)) + area(overlap(shape, b))
  } by {
    shape_is_split(shape, whole, a, b)
  }
}

proof fn shape_is_split(shape: Rectangle, whole: Rectangle, a: Rectangle, b: Rectangle) {
  require is_split(whole, a, b)
  claim area(overlap(shape, whole)) == area(overlap(shape, a)) + area(overlap(shape, b))

  spec (all, first, rest) = (overlap(shape, whole), overlap(shape, a), overlap(shape, b))
  if whole.left <= a.right <= whole.right
      and b == Rectangle { ..whole, left: a.right }
      and a.top == whole.top {
    prove width(all) == width(first) + width(rest)
  } else {
    prove height(all) == height(first) + height(rest)
  }
}
