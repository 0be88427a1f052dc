import ./helpers { no_needs, open_site, shed_at }
import ./zoning { needs_no_permit }

fn heights(shed: Shed) -> (Int, Int)? {
  least_lowering(open_site, no_needs, shed).map(it => (it.roof.eaves, it.roof.peak))
}

test "only what's too high comes down" {
  roof = Roof { shape: :gable, eaves: 240, peak: 390 }
  expect heights(shed_at(100, 1500, roof)) == some((240, 360))
  expect heights(shed_at(100, 1500, Roof { ..roof, eaves: 300, peak: 350 })) == some((280, 350))
}

test "a limit between two centimetres is rounded down" {
  roof = Roof { shape: :gable, eaves: 240, peak: 390 }
  expect heights(shed_at(102, 1500, roof)) == some((240, 360))
}

test "a lean-to with its top to the fence may end up level" {
  roof = Roof { shape: :lean_to, facing: :left, eaves: 300, peak: 350 }
  expect heights(shed_at(100, 1500, roof)) == some((280, 280))
}

test "a lowering may go down to her least heights, and no further" {
  shed = shed_at(100, 1500, Roof { shape: :gable, eaves: 300, peak: 390 })
  expect least_lowering(open_site, Needs { eaves: 280, peak: 360 }, shed) is not none
  expect least_lowering(open_site, Needs { eaves: 281 }, shed) is none
  expect least_lowering(open_site, Needs { peak: 361 }, shed) is none
}

test "no height helps a shed that's inside a setback" { expect heights(shed_at(99, 1500)) is none }

test "an overhang is cut back until its edge is under the limit" {
  roof = Roof { shape: :flat, eaves: 270, peak: 270, overhang: 40 }
  expect longest_overhang(open_site, no_needs, shed_at(100, 1500, roof))?.roof.overhang == some(25)
  expect longest_overhang(open_site, no_needs, shed_at(99, 1500, roof)) is none
}

test "no lower roof that passes is higher than the one found" (
  shed: Shed,
  eaves: Height,
  peak: Height,
) {
  placed = shed.at(100 + shed.x % 400, 1500)
  other = capped(placed, eaves, peak)
  if not needs_no_permit(open_site, other) { return }
  best = least_lowering(open_site, no_needs, placed) else panic("a lower roof passes")
  expect Level.all.all(level => best.roof.height(level) >= other.roof.height(level))
}
