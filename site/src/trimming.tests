import ./helpers { house, low_roof, no_needs, open_site, patch, plan_a, shed_at }
import ./plan { Lot, Roof }

fn trimmed(site: Site, shed: Shed) -> (Int, Int, Int, Int)? {
  smallest_trim(site, no_needs, shed).map(it => (it.x, it.y, it.width, it.depth))
}

test "the walls that are too near come in, and the others stay" {
  expect trimmed(open_site, shed_at(77, 1500)) == some((100, 1500, 377, 300))
  expect trimmed(open_site, shed_at(1540, 2611)) == some((1540, 2611, 360, 289))
}

test "a trim never leaves less than 1.5 m" {
  expect trimmed(open_site, shed_at(700, 450)) == some((700, 600, 400, 150))
  expect trimmed(open_site, shed_at(700, 449)) is none
}

test "at the house's corner, the smaller of the two possible cuts is taken" {
  site = Site { ..open_site, buildings: [house(300, 600, 1000, 1000)] }
  expect trimmed(site, shed_at(1330, 1620)) == some((1360, 1620, 370, 300))
  expect trimmed(site, shed_at(1300, 1620)) == some((1300, 1660, 400, 260))
}

test "too much cover comes off one wall" {
  // 11.1 m² is left, which is 4 by 2.775 m.
  site = Site { ..open_site, buildings: [house(100, 600, 1800, 1105)] }
  expect trimmed(site, shed_at(600, 2000)) == some((600, 2000, 400, 277))
  turned = Shed { ..shed_at(600, 2000), width: 300, depth: 400 }
  expect trimmed(site, turned) == some((600, 2000, 277, 400))
}

test "a ridge that only fits in the very middle is found" {
  // Both flanks are exactly 4 m from the ridge, so the width has to be even.
  site = Site { lot: Lot { width: 800, depth: 3000 } }
  roof = Roof { shape: :gable, eaves: 240, peak: 400 }
  expect trimmed(site, shed_at(201, 1500, roof)) == some((201, 1500, 398, 300))
}

test "a lean-to's top has to stay far enough from the fences on both sides" {
  site = Site { lot: Lot { width: 800, depth: 3000 } }
  roof = Roof { shape: :lean_to, facing: :right, eaves: 240, peak: 400 }
  expect trimmed(site, shed_at(50, 1500, roof)) == some((100, 1500, 300, 300))
}

test "a trim that's too small for her gives way to the next least" {
  sizes = [none, some(200), some(244), some(245)].map(least => {
    needs = Needs { length: least, breadth: least }
    smallest_trim(plan_a.site, needs, plan_a.shed).map(it => (it.width, it.depth))
  })

  expect sizes == [some((400, 150)), some((200, 300)), some((245, 244)), none]
}

test "a trim comes off a patch by whichever wall leaves her least size" {
  tree = patch(:tree, 1080, 1750, 200, 200)
  for (length, size) in [(380, (380, 300)), (381, (400, 250))] {
    trim = smallest_trim(open_site, Needs { length, patches: [tree] }, shed_at(700, 1500))
    expect trim.map(it => (it.width, it.depth)) == some(size)
  }
}
