import ./geometry { Rect }

const garden = Rect { left: 0, right: 100, front: 0, rear: 100 }

fn square(left: Int, front: Int, size: Int) -> Rect {
  Rect { left, right: left + size, front, rear: front + size }
}

test "separate roofs add up, even if they touch" {
  expect covered_area(garden, []) == 0
  expect covered_area(garden, [square(0, 0, 10), square(10, 0, 20)]) == 500
}

test "ground under two or three roofs counts once" {
  expect covered_area(garden, [square(0, 0, 10), square(5, 5, 10)]) == 175
  expect covered_area(garden, [square(0, 0, 10), square(0, 0, 10), square(2, 2, 3)]) == 100
  expect covered_area(garden, [square(0, 0, 10), square(5, 0, 10), square(3, 5, 10)]) == 200
}

test "what hangs over the boundary doesn't count" {
  expect covered_area(garden, [square(-5, 95, 10), square(200, 0, 10)]) == 25
}
