import ./helpers { house, measures_of, open_site, shed_at }
import ./measures { limits_of }
import ./plan { Site }

// The shed is 1 m from the right fence and 2 m from the rear one.
const start = Plan {
  site: Site { ..open_site, buildings: [house(500, 600, 1000, 1000)] },
  shed: shed_at(1500, 2500),
}

fn distances(current: Plan, piece: Piece) -> List<Int> {
  [Side.left, :right, :front, :rear].map(side => value_of(current, :distance(piece, side)))
}

test "the shed stays by its fences when it or the lot changes size" {
  expect distances(with_value(start, :width(:shed), 600), :shed) == [1300, 100, 2500, 200]
  expect distances(with_value(start, :lot_depth, 4000), :shed) == [1500, 100, 3500, 200]
  expect distances(with_value(start, :lot_width, 1600), :shed) == [1100, 100, 2500, 200]
}

test "a building stays put even when the lot is too small for it, and is never shrunk" {
  expect distances(with_value(start, :lot_width, 1600), :building(0)) == [500, 100, 600, 1400]
  expect distances(with_value(start, :lot_width, 1200), :building(0)) == [500, -300, 600, 1400]
  expect distances(with_value(start, :lot_width, 800), :building(0)) == [500, -700, 600, 1400]
}

test "eaves that pass the peak take it with them" {
  expect with_value(start, :eaves, 300).shed.roof.peak == 300
}

test "a measurement that's allowed reads back as it was given" (measure: Measure, value: u16) {
  if not is_on(start, measure) { return }
  limits = limits_of(start, measure)
  allowed = Int(value).clamp(limits.least, limits.most)
  expect value_of(with_value(start, measure, allowed), measure) == allowed
}

// A link can hold a plan that the page would never make, with things that are off the lot.
test "no measurement that's allowed panics, on any plan" (current: Plan, value: u16) {
  for measure in measures_of(current) {
    limits = limits_of(current, measure)
    _ = with_value(current, measure, Int(value).clamp(limits.least, limits.most))
  }
}
