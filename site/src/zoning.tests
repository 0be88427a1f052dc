import ./helpers { house, low_roof, open_site, shed_at }
import ./plan { Lot, Roof, Site }

test "a shed may stand exactly on each setback, and not a centimetre past it" {
  expect needs_no_permit(open_site, shed_at(100, 600))
  expect needs_no_permit(open_site, shed_at(1500, 2600))
  for (x, y) in [(99, 600), (100, 599), (1501, 2600), (1500, 2601)] {
    expect not needs_no_permit(open_site, shed_at(x, y))
  }
}

test "a corner lot has both street setbacks" {
  corner = Site { lot: Lot { ..open_site.lot, has_right_street: true } }
  expect needs_no_permit(corner, shed_at(1300, 600))
  expect not needs_no_permit(corner, shed_at(1301, 600))
  expect not needs_no_permit(corner, shed_at(1300, 599))
  expect needs_no_permit(corner, shed_at(100, 2600))
}

test "the height limit rises from the boundary, and stops at the cap" {
  expect [0, 1000, 2505, 4000, 9000].map(height_limit_mm) == [2400, 2800, 3402, 4000, 4000]
}

test "an overhang brings the eaves nearer to the fence" {
  roof = Roof { shape: :flat, eaves: 280, peak: 280 }
  expect needs_no_permit(open_site, shed_at(100, 1500, roof))
  expect not needs_no_permit(open_site, shed_at(100, 1500, Roof { ..roof, overhang: 1 }))
}

test "a gable may turn its eaves to a fence that it can't turn its end to" {
  roof = Roof { shape: :gable, facing: :front, eaves: 240, peak: 360 }
  expect needs_no_permit(open_site, shed_at(100, 1500, roof))
  expect not needs_no_permit(open_site, shed_at(100, 1500, Roof { ..roof, peak: 361 }))
  expect not needs_no_permit(open_site, shed_at(100, 1500, Roof { ..roof, facing: :left }))
}

test "a lean-to may turn its low edge to the fence, but not its high one" {
  roof = Roof { shape: :lean_to, facing: :right, eaves: 240, peak: 400 }
  expect needs_no_permit(open_site, shed_at(100, 1500, roof))
  expect not needs_no_permit(open_site, shed_at(100, 1500, Roof { ..roof, facing: :left }))
}

test "a shed that's tucked under the house's eaves covers less ground" {
  site = Site { ..open_site, buildings: [house(500, 600, 1000, 1000, overhang: 50)] }
  roof = Roof { ..low_roof, overhang: 30 }
  expect ground_covered_already(site) == 1100 * 1100
  expect ground_covered(site, shed_at(600, 2000, roof)) == 1100 * 1100 + 460 * 360
  expect ground_covered(site, shed_at(600, 1660, roof)) == 1100 * 1100 + 460 * 340
  expect needs_no_permit(site, shed_at(600, 1660, roof))
  expect not needs_no_permit(site, shed_at(600, 1659, roof))
}

test "the lot may be covered right up to its limit" {
  site = Site { ..open_site, buildings: [house(100, 600, 1800, 1100)] }
  expect needs_no_permit(site, shed_at(600, 2000))
  expect not needs_no_permit(site, shed_at(600, 2000, Roof { ..low_roof, overhang: 1 }))
}

test "a roof that's there already counts with the whole of its overhang" {
  // The walls are 15 by 8 m, so the roof is 18 by 11 m, and the shed's 12 m² reach the limit.
  site = Site { ..open_site, buildings: [house(250, 600, 1500, 800, overhang: 150)] }
  expect ground_covered_already(site) == 1800 * 1100
  expect needs_no_permit(site, shed_at(600, 2000))
  expect not needs_no_permit(site, Shed { ..shed_at(600, 2000), width: 401 })
}

test "the last of eight buildings counts like the first" {
  site = Site { ..open_site, buildings: List.filled_by(8, i => house(200 * i, 600, 100, 100)) }
  expect ground_covered_already(site) == 8 * 100 * 100
  expect needs_no_permit(site, shed_at(1450, 760))
  expect not needs_no_permit(site, shed_at(1450, 759))
}
