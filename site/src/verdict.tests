import ./helpers { house, open_site, shed_at }
import ./plan { Lot, Roof }

fn misses(site: Site, shed: Shed) -> List<(Rule, Int)> {
  findings(site, shed).filter(it => not it.passes()).map(it => (it.rule, it.miss()))
}

test "a shed in the street corner misses both setbacks, each by its own amount" {
  corner = Site { lot: Lot { ..open_site.lot, has_left_street: true } }
  expect misses(corner, shed_at(255, 480)) == [(:setback(:front), 1200), (:setback(:left), 450)]
}

test "a ridge on half a centimetre is judged to the millimetre" {
  roof = Roof { shape: :gable, eaves: 240, peak: 361 }
  shed = Shed { ..shed_at(100, 1500, roof), width: 401 }

  // The ridge is 3.005 m from the fence, where the limit is 2.4 + 0.4 × 3.005 = 3.602 m.
  expect misses(open_site, shed) == [(:height(:peak, :left), 8)]
}

test "a flat roof that's too high is one failure, whatever ridge it once had" {
  roof = Roof { shape: :flat, eaves: 420, peak: 600 }
  expect misses(open_site, shed_at(700, 1500, roof)) == [(:height(:eaves, :left), 200)]
}

test "a shed that's partly inside the house misses by the overlap and the gap" {
  site = Site { ..open_site, buildings: [house(0, 0, 100, 100), house(500, 600, 1000, 1000)] }
  expect misses(site, shed_at(600, 1575)) == [(:gap(1), 850)]
}

test "too much cover is missed by an exact area" {
  site = Site { ..open_site, buildings: [house(100, 600, 1800, 1101)] }
  expect misses(site, shed_at(600, 2000)) == [(:coverage, 1800)]
}
