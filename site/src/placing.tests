import ./helpers { open_site, shed_at }

test "a nudge stops at the boundary" {
  start = Plan { site: open_site, shed: shed_at(1500, 2500) }
  expect nudged(start, :shed, :rear, 250).shed == shed_at(1500, 2700)
}
