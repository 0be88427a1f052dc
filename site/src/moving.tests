import ./helpers { house, low_roof, no_needs, open_site, patch, shed_at }
import ./plan { Lot, Roof }

fn place(site: Site, shed: Shed) -> (Int, Int)? {
  nearest_place(site, no_needs, shed, anywhere).map(it => (it.x, it.y))
}

test "a shed that passes stays where it is" {
  expect place(open_site, shed_at(700, 1500)) == some((700, 1500))
}

test "a shed in the street corner comes out past both setbacks" {
  corner = Site { lot: Lot { ..open_site.lot, has_left_street: true } }
  expect place(corner, shed_at(50, 50)) == some((300, 600))
}

test "a tall shed goes further than the setback" {
  roof = Roof { shape: :flat, eaves: 301, peak: 301, overhang: 20 }

  // 61 cm over the base takes 152.5 cm, and the overhang 20 more.
  expect place(open_site, shed_at(0, 1500, roof)) == some((173, 1500))
  expect place(open_site, shed_at(0, 1500, Roof { ..roof, eaves: 401, peak: 401 })) is none
}

test "a move away from the fence doesn't end against the house" {
  site = Site { ..open_site, buildings: [house(559, 600, 1000, 1000)] }
  expect place(site, shed_at(50, 1400)) == some((100, 1660))
}

test "when the lot is nearly full, the shed tucks under the house's eaves" {
  // The house's roof is 194 m² and the shed's 16.56, so 0.56 m² has to overlap. The overlap is a
  // strip 4.6 m long, and so has to be 13 cm deep.
  site = Site { ..open_site, buildings: [house(50, 650, 1900, 870, overhang: 50)] }
  roof = Roof { ..low_roof, overhang: 30 }
  expect place(site, shed_at(600, 2400, roof)) == some((600, 1587))
}

test "a move goes past the patches that are in its way, and may end against one" {
  needs = Needs { patches: [patch(:tree, 0, 1400, 500, 500), patch(:path, 0, 1000, 2000, 400)] }
  moved = nearest_place(open_site, needs, shed_at(50, 1500), anywhere)
  expect moved == some(shed_at(100, 1900))
}

test "patches that only leave no room between them are seen to at once" {
  site = Site { lot: Lot { width: 10_000, depth: 10_000 } }
  needs = Needs { patches: List.filled_by(6, i => patch(:path, 1699 * i, 0, 1300, 10_000)) }
  expect nearest_place(site, needs, shed_at(5000, 5000), anywhere) is none
}
