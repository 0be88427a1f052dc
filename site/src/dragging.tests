import ./helpers { open_site, shed_at }
import ./pieces { pieces }

const start = Plan { site: open_site, shed: shed_at(703, 1501) }

fn after(grip: Grip, across: Int, along: Int) -> (Int, Int, Int, Int) {
  shed = dragged(start, :shed, grip, across, along).shed
  (shed.x, shed.y, shed.width, shed.depth)
}

test "a drag snaps, but not along the way that it hasn't moved" {
  expect after(:whole, 103, -2) == (805, 1501, 400, 300)
}

test "a drag stops at the boundary" { expect after(:whole, 5000, -5000) == (1600, 0, 400, 300) }

test "a corner leaves the opposite one where it is, within the allowed sizes" {
  expect after(:corner(:left, :rear), -103, 49) == (600, 1501, 503, 349)
  expect after(:corner(:left, :front), 900, -900) == (953, 1001, 150, 800)
}

test "no drag of any plan panics" (current: Plan, grip: Grip, across: i16, along: i16) {
  for piece in pieces(current) { _ = dragged(current, piece, grip, across, along) }
}
