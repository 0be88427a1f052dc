import ./helpers { no_needs, open_site, shed_at }
import ./plan { Needs, Roof, Site }
import ./suggestions { Way, suggestions }

// The exact suggestion of one kind, and then the rounded one.
fn both(site: Site, needs: Needs, shed: Shed, way: Way) -> (Shed, Shed?) {
  exact = suggestions(site, needs, shed).first_where(it => it.way == way) else panic("not offered")
  (exact.shed, rounded(Plan { site, shed, needs }, exact))
}

fn heights(needs: Needs, shed: Shed) -> (Int, Int)? {
  both(open_site, needs, shed, :lower).1.map(it => (it.roof.eaves, it.roof.peak))
}

test "a height that comes down is rounded down, and one that doesn't stays as it was typed" {
  // The limits are 2.84 m over the eaves and 3.64 m over the ridge.
  for (eaves, peak, lowered) in [
    (233, 391, (233, 360)), (291, 363, (280, 363)), (291, 391, (280, 360)),
  ] {
    shed = shed_at(110, 1500, Roof { shape: :gable, eaves, peak })
    expect heights(no_needs, shed) == some(lowered)
  }
}

test "a high edge that's rounded to below the low edge takes it along" {
  shed =
    shed_at(115, 1500, Roof { shape: :lean_to, facing: :left, eaves: 277, peak: 300, overhang: 20 })
  expect both(open_site, no_needs, shed, :lower).0.roof == Roof { ..shed.roof, peak: 278 }
  expect heights(no_needs, shed) == some((275, 275))
}

test "a flat roof's remembered ridge isn't rounded" {
  shed = shed_at(110, 1500, Roof { shape: :flat, eaves: 291, peak: 333 })
  expect heights(no_needs, shed) == some((280, 333))
}

test "a roof isn't rounded to below what she needs" {
  shed = shed_at(110, 1500, Roof { shape: :gable, eaves: 240, peak: 391 })
  expect heights(Needs { peak: 360 }, shed) == some((240, 360))
  expect heights(Needs { peak: 361 }, shed) is none
}

test "an overhang is rounded down, if need be to nothing" {
  for (x, exact, round) in [(104, 29, 25), (100, 25, 25)] {
    shed = shed_at(x, 1500, Roof { shape: :flat, eaves: 270, peak: 270, overhang: 43 })
    (before, after) = both(open_site, no_needs, shed, :overhang)
    expect before.roof.overhang == exact and after == some(with_overhang(shed, round))
  }

  shed = shed_at(103, 1500, Roof { shape: :flat, eaves: 280, peak: 280, overhang: 4 })
  expect both(open_site, no_needs, shed, :overhang).1 == some(with_overhang(shed, 0))
}
