// The most that a window can have covered as it slides about.
//
// Until one of its edges passes an edge of a rectangle, each centimetre that it slides gains or
// loses as much as the last. So the most is at one end of the slide.
import ./coverage {
  covered_area, covered_in_row, covered_in_rows, covered_squares, far_and_wide, is_covered,
}
import ./geometry { Rect }

// The window may go up to `across` to the right, and up to `along` to the rear.
pub fn most_covered(window: Rect, across: Int, along: Int, rects: [Rect]) -> Int {
  proved require across >= 0 and along >= 0 and not window.is_empty()
  proved require far_and_wide.encloses(window)
    and window.right + across <= far_and_wide.right
    and window.rear + along <= far_and_wide.rear
  proved require every rect in rects { passes_no_edge(window, across, along, rect) }
  claim every x in 0..=across {
    every y in 0..=along { covered_after(window, x, y, rects) <= result }
  }

  (right, rear) = (window.shifted(across, 0), window.shifted(0, along))
  most = max(
    max(covered_area(window, rects), covered_area(right, rects)),
    max(covered_area(rear, rects), covered_area(right.shifted(0, along), rects)),
  )

  prove every x in 0..=across {
    every y in 0..=along { covered_after(window, x, y, rects) <= most }
  } by {
    most_is_at_a_side(window, across, x, y, rects)
    most_is_at_an_end(window, along, 0, y, rects)
    most_is_at_an_end(window, along, across, y, rects)
  }

  most
}

pub spec fn covered_after(window: Rect, x: Int, y: Int, rects: [Rect]) -> Int {
  covered_in_rows(rects, window.left + x, window.right + x, window.front + y, window.rear + y)
}

pub spec fn passes_no_edge(window: Rect, across: Int, along: Int, rect: Rect) -> Bool {
  is_clear_across(window, across, rect) and is_clear_along(window, along, rect)
}

spec fn is_clear_across(window: Rect, across: Int, rect: Rect) -> Bool {
  meets_neither(window.left, across, rect.left, rect.right)
    and meets_neither(window.right, across, rect.left, rect.right)
}

spec fn is_clear_along(window: Rect, along: Int, rect: Rect) -> Bool {
  meets_neither(window.front, along, rect.front, rect.rear)
    and meets_neither(window.rear, along, rect.front, rect.rear)
}

spec fn meets_neither(edge: Int, slide: Int, low: Int, high: Int) -> Bool {
  not (edge < low < edge + slide) and not (edge < high < edge + slide)
}

proof fn most_is_at_a_side(window: Rect, across: Int, x: Int, y: Int, rects: [Rect]) {
  require not window.is_empty() and 0 <= x <= across
  require every rect in rects { is_clear_across(window, across, rect) }
  claim covered_after(window, x, y, rects)
    <= max(covered_after(window, 0, y, rects), covered_after(window, across, y, rects))

  steady_across(window, across, x, y, rects)
  steady_across(window, across, across, y, rects)
}

proof fn most_is_at_an_end(window: Rect, along: Int, x: Int, y: Int, rects: [Rect]) {
  require not window.is_empty() and 0 <= y <= along
  require every rect in rects { is_clear_along(window, along, rect) }
  claim covered_after(window, x, y, rects)
    <= max(covered_after(window, x, 0, rects), covered_after(window, x, along, rects))

  steady_along(window, along, x, y, rects)
  steady_along(window, along, x, along, rects)
}

// Each step to the right gains a column and loses one, and they're like those of the first step.
proof fn steady_across(window: Rect, across: Int, x: Int, y: Int, rects: [Rect]) {
  require not window.is_empty() and 0 <= x <= across
  require every rect in rects { is_clear_across(window, across, rect) }

  spec start = covered_after(window, 0, y, rects)
  claim covered_after(window, x, y, rects)
    == start + x * (covered_after(window, 1, y, rects) - start)

  decreases x

  if x > 0 {
    steady_across(window, across, x - 1, y, rects)
    same_step_in_rows(window, across, x - 1, window.front + y, window.rear + y, rects)
  }
}

proof fn same_step_in_rows(
  window: Rect,
  across: Int,
  x: Int,
  front: Int,
  rear: Int,
  rects: [Rect],
) {
  require not window.is_empty() and 0 <= x < across
  require every rect in rects { is_clear_across(window, across, rect) }

  spec (left, right) = (window.left, window.right)
  claim covered_in_rows(rects, left + x + 1, right + x + 1, front, rear)
      - covered_in_rows(rects, left + x, right + x, front, rear)
    == covered_in_rows(rects, left + 1, right + 1, front, rear)
      - covered_in_rows(rects, left, right, front, rear)

  decreases rear - front

  if front < rear {
    same_step_in_rows(window, across, x, front, rear - 1, rects)

    // In the last row, the first step and this one each lose their first square.
    without_first_square(rects, left, right + 1, rear - 1)
    without_first_square(rects, left + x, right + x + 1, rear - 1)
  }
}

proof fn without_first_square(rects: [Rect], left: Int, right: Int, y: Int) {
  require left < right
  claim covered_in_row(rects, left + 1, right, y)
    == covered_in_row(rects, left, right, y) - if is_covered(rects, left, y) { 1 } else { 0 }
  decreases right - left

  if left + 1 < right { without_first_square(rects, left, right - 1, y) }
}

// Each step to the rear gains a row and loses one, and they're like those of the first step.
proof fn steady_along(window: Rect, along: Int, x: Int, y: Int, rects: [Rect]) {
  require not window.is_empty() and 0 <= y <= along
  require every rect in rects { is_clear_along(window, along, rect) }

  spec (left, right) = (window.left + x, window.right + x)
  spec gain = covered_in_row(rects, left, right, window.rear)
    - covered_in_row(rects, left, right, window.front)
  claim covered_after(window, x, y, rects) == covered_after(window, x, 0, rects) + y * gain

  decreases y

  if y > 0 {
    steady_along(window, along, x, y - 1, rects)
    without_first_row(rects, left, right, window.front + y - 1, window.rear + y)
    rows_are_alike(rects, left, right, window.front, window.front + y - 1)
    rows_are_alike(rects, left, right, window.rear, window.rear + y - 1)
  }
}

proof fn without_first_row(rects: [Rect], left: Int, right: Int, front: Int, rear: Int) {
  require front < rear
  claim covered_in_rows(rects, left, right, front + 1, rear)
    == covered_in_rows(rects, left, right, front, rear) - covered_in_row(rects, left, right, front)
  decreases rear - front

  if front + 1 < rear { without_first_row(rects, left, right, front, rear - 1) }
}

proof fn rows_are_alike(rects: [Rect], left: Int, right: Int, y: Int, other_y: Int) {
  require every rect in rects {
    (rect.front <= y < rect.rear) == (rect.front <= other_y < rect.rear)
  }

  claim covered_in_row(rects, left, right, y) == covered_in_row(rects, left, right, other_y)
  decreases right - left

  if left < right { rows_are_alike(rects, left, right - 1, y, other_y) }
}
