// How much ground some rectangles cover, when ground that's under several of them counts once.
import ./geometry { Rect }

// Far more ground than any plan has, but little enough that no area can overflow.
pub const far_and_wide = Rect {
  left: -1_000_000,
  right: 1_000_000,
  front: -1_000_000,
  rear: 1_000_000,
}

// The area of the part of `window` that's under at least one of `rects`, in square centimetres.
pub fn covered_area(window: Rect, rects: [Rect]) -> Int {
  proved require window.is_empty() or far_and_wide.encloses(window)
  claim result == covered_squares(window, rects)
  claim 0 <= result <= window.area()
  decreases rects.size

  if rects.is_empty() or window.is_empty() { return 0 }

  first = window.overlap(rects[0])
  proof first_counts_once(window, rects)

  // This shortcut keeps a pile of buildings from doubling the work for each one.
  if first == window { return window.area() }

  // So the sum below can't overflow.
  prove first.area() <= window.area() <= far_and_wide.area()

  // Add the first to what the others cover, and take away what has then been counted twice.
  first.area() + covered_area(window, rects[1..]) - covered_area(first, rects[1..])
}

// What "counts once" means: go over the window a square centimetre at a time, and count each square
// that has anything over it.
pub spec fn covered_squares(window: Rect, rects: [Rect]) -> Int {
  covered_in_rows(rects, window.left, window.right, window.front, window.rear)
}

pub spec fn covered_in_rows(rects: [Rect], left: Int, right: Int, front: Int, rear: Int) -> Int {
  claim 0 <= result <= max(0, right - left) * max(0, rear - front)
  decreases rear - front

  if rear <= front { return 0 }
  covered_in_rows(rects, left, right, front, rear - 1)
    + covered_in_row(rects, left, right, rear - 1)
}

pub spec fn covered_in_row(rects: [Rect], left: Int, right: Int, y: Int) -> Int {
  claim 0 <= result <= max(0, right - left)
  decreases right - left

  if right <= left { return 0 }
  covered_in_row(rects, left, right - 1, y) + if is_covered(rects, right - 1, y) { 1 } else { 0 }
}

pub spec fn is_covered(rects: [Rect], x: Int, y: Int) -> Bool {
  any rect in rects { rect.left <= x < rect.right and rect.front <= y < rect.rear }
}

// The step that `covered_area` takes. It's shown for one row of squares, and then for all the rows.
pub proof fn first_counts_once(window: Rect, rects: [Rect]) {
  require rects.size > 0

  spec first = window.overlap(rects[0])
  claim covered_squares(window, rects)
    == first.area() + covered_squares(window, rects[1..]) - covered_squares(first, rects[1..])

  first_in_rows(rects, window.left, window.right, window.front, window.rear)
}

proof fn first_in_rows(rects: [Rect], left: Int, right: Int, front: Int, rear: Int) {
  require rects.size > 0

  spec (from_x, to_x) = (max(left, rects[0].left), min(right, rects[0].right))
  spec (from_y, to_y) = (max(front, rects[0].front), min(rear, rects[0].rear))
  claim covered_in_rows(rects, left, right, front, rear)
    == max(0, to_x - from_x) * max(0, to_y - from_y)
      + covered_in_rows(rects[1..], left, right, front, rear)
      - covered_in_rows(rects[1..], from_x, to_x, from_y, to_y)

  decreases rear - front

  if front < rear {
    first_in_rows(rects, left, right, front, rear - 1)
    first_in_row(rects, left, right, rear - 1)
  }
}

proof fn first_in_row(rects: [Rect], left: Int, right: Int, y: Int) {
  require rects.size > 0

  spec (from, to) = (max(left, rects[0].left), min(right, rects[0].right))
  spec added = max(0, to - from) - covered_in_row(rects[1..], from, to, y)
  claim covered_in_row(rects, left, right, y)
    == covered_in_row(rects[1..], left, right, y)
      + if rects[0].front <= y < rects[0].rear { added } else { 0 }

  decreases right - left

  if left < right { first_in_row(rects, left, right - 1, y) }
}

// These two let the searches rule out many places or sizes at once.
pub proof fn wider_window_covers_more(narrow: Rect, wide: Rect, rects: [Rect]) {
  require wide.encloses(narrow)
  claim covered_squares(narrow, rects) <= covered_squares(wide, rects)

  more_in_rows(rects, rects, narrow, wide, wide.rear)
}

pub proof fn larger_rect_covers_more(window: Rect, small: Rect, large: Rect, others: [Rect]) {
  require large.encloses(small)
  claim covered_squares(window, [small] + others) <= covered_squares(window, [large] + others)

  more_in_rows([small] + others, [large] + others, window, window, window.rear)
}

spec fn each_encloses(large: [Rect], small: [Rect]) -> Bool {
  large.size == small.size and every i in 0..small.size { large[i].encloses(small[i]) }
}

// Both hold for one row of squares, and so for all the rows.
proof fn more_in_rows(small: [Rect], large: [Rect], narrow: Rect, wide: Rect, rear: Int) {
  require each_encloses(large, small) and wide.encloses(narrow)
  claim covered_in_rows(small, narrow.left, narrow.right, narrow.front, min(rear, narrow.rear))
    <= covered_in_rows(large, wide.left, wide.right, wide.front, rear)
  decreases rear - wide.front

  if wide.front < rear {
    more_in_rows(small, large, narrow, wide, rear - 1)
    more_in_row(small, large, narrow, wide.left, wide.right, rear - 1)
  }
}

proof fn more_in_row(small: [Rect], large: [Rect], narrow: Rect, left: Int, right: Int, y: Int) {
  require each_encloses(large, small) and left <= narrow.left

  spec in_narrow = covered_in_row(small, narrow.left, min(right, narrow.right), y)
  claim 0 <= in_narrow <= covered_in_row(large, left, right, y)

  decreases right - left

  if left < right { more_in_row(small, large, narrow, left, right - 1, y) }
}
