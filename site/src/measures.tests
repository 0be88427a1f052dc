import ./examples { Example }
import ./helpers { measures_of }

// The lot is 7 by 26 m, the house 7 by 7 m and the shed 3 by 3 m, with eaves at 2.20 m.
fn range_in_the_narrow_garden(measure: Measure) -> (Int, Int) {
  limits = limits_of(Example.narrow.plan(), measure)
  (limits.least, limits.most)
}

test range_in_the_narrow_garden {
  :lot_width                      => (500, 10_000)
  :lot_depth                      => (500, 10_000)
  :width(:shed)                   => (150, 700)
  :depth(:shed)                   => (150, 800)
  :distance(:shed, :left)         => (0, 400)
  :distance(:shed, :right)        => (0, 400)
  :distance(:shed, :front)        => (0, 2300)
  :distance(:shed, :rear)         => (0, 2300)
  :shed_overhang                  => (0, 60)
  :eaves                          => (180, 600)
  :peak                           => (220, 600)
  :least(:length)                 => (150, 800)
  :least(:breadth)                => (150, 800)
  :least(:height(:eaves))         => (180, 600)
  :least(:height(:peak))          => (180, 600)
  :width(:building(0))            => (50, 700)
  :depth(:building(0))            => (50, 2600)
  :distance(:building(0), :left)  => (0, 0)
  :distance(:building(0), :front) => (0, 1900)
  :building_overhang(0)           => (0, 150)
}

test "the tests' list of measurements has each one that a plan has" (current: Plan, it: Measure) {
  expect measures_of(current).has(it) == is_on(current, it)
}
