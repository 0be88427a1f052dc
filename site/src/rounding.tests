import ./geometry { Side }
import ./helpers { garden_plan, house, needy_plan, no_needs, open_site, patch, shed_at, slim_plan }
import ./plan { Lot, Needs, Roof, Site }
import ./suggestions { Way }

// The exact suggestion of one kind, and then the rounded one.
fn both(site: Site, needs: Needs, shed: Shed, way: Way) -> (Shed, Shed?) {
  exact = suggestions(site, needs, shed).first_where(it => it.way == way) else panic("not offered")
  (exact.shed, rounded(Plan { site, shed, needs }, exact))
}

fn heights(needs: Needs, shed: Shed) -> (Int, Int)? {
  both(open_site, needs, shed, :lower).1.map(it => (it.roof.eaves, it.roof.peak))
}

test "a height that comes down is rounded down, and one that doesn't stays as it was typed" {
  // The limits are 2.84 m over the eaves and 3.64 m over the ridge.
  for (eaves, peak, lowered) in [
    (233, 391, (233, 360)), (291, 363, (280, 363)), (291, 391, (280, 360)),
  ] {
    shed = shed_at(110, 1500, Roof { shape: :gable, eaves, peak })
    expect heights(no_needs, shed) == some(lowered)
  }
}

test "a high edge that's rounded to below the low edge takes it along" {
  shed =
    shed_at(115, 1500, Roof { shape: :lean_to, facing: :left, eaves: 277, peak: 300, overhang: 20 })
  expect both(open_site, no_needs, shed, :lower).0.roof == Roof { ..shed.roof, peak: 278 }
  expect heights(no_needs, shed) == some((275, 275))
}

test "a flat roof's remembered ridge isn't rounded" {
  shed = shed_at(110, 1500, Roof { shape: :flat, eaves: 291, peak: 333 })
  expect heights(no_needs, shed) == some((280, 333))
}

test "a roof isn't rounded to below what she needs" {
  shed = shed_at(110, 1500, Roof { shape: :gable, eaves: 240, peak: 391 })
  expect heights(Needs { peak: 360 }, shed) == some((240, 360))
  expect heights(Needs { peak: 361 }, shed) is none
}

test "an overhang is rounded down, if need be to nothing" {
  for (x, exact, round) in [(104, 29, 25), (100, 25, 25)] {
    shed = shed_at(x, 1500, Roof { shape: :flat, eaves: 270, peak: 270, overhang: 43 })
    (before, after) = both(open_site, no_needs, shed, :overhang)
    expect before.roof.overhang == exact and after == some(with_overhang(shed, round))
  }

  shed = shed_at(103, 1500, Roof { shape: :flat, eaves: 280, peak: 280, overhang: 4 })
  expect both(open_site, no_needs, shed, :overhang).1 == some(with_overhang(shed, 0))
}

// Where the exact move and the rounded one stand the shed.
fn places(site: Site, needs: Needs, shed: Shed) -> ((Int, Int), (Int, Int)?) {
  (exact, round) = both(site, needs, shed, :move)
  ((exact.x, exact.y), round.map(it => (it.x, it.y)))
}

// It has to be 1.73 m from each boundary.
const tall_roof = Roof { shape: :flat, eaves: 301, peak: 301, overhang: 20 }

test "a move rounds the distance that it changes, and leaves the other as it was typed" {
  expect places(open_site, no_needs, shed_at(12, 1501, tall_roof))
    == ((173, 1501), some((175, 1501)))
}

test "it's the distances that she's told that are round, on a lot whose size isn't" {
  // Those are from the right and the rear.
  site = Site { lot: Lot { width: 2001, depth: 3004 } }
  expect places(site, no_needs, shed_at(1600, 2700, tall_roof))
    == ((1428, 2531), some((1426, 2529)))
}

test "a move that would round onto a patch goes to the nearest round place that's clear" {
  // The gap before the path is 4.01 m wide.
  needs = Needs { patches: [patch(:path, 574, 1400, 100, 500)] }
  expect places(open_site, needs, shed_at(150, 1501, tall_roof)) == ((173, 1501), some((675, 1501)))
}

test "a distance that was left alone only changes if it has to, and is then round" {
  needs = Needs { patches: [patch(:patio, 574, 1400, 1426, 500)] }
  expect places(open_site, needs, shed_at(150, 1501, tall_roof)) == ((173, 1501), some((175, 1900)))
}

test "a shed that only fits at an odd centimetre has no round move" {
  site = Site { lot: Lot { width: 747, depth: 3000 } }
  expect places(site, no_needs, shed_at(150, 1501, tall_roof)) == ((173, 1501), none)
}

test "a quarter turn about the middle changes both distances, so both are rounded" {
  roof = Roof { shape: :lean_to, facing: :left, eaves: 240, peak: 400 }
  shed = Shed { x: 341, y: 701, width: 404, depth: 300, roof }
  turned = Shed { x: 400, y: 649, width: 300, depth: 404, roof: Roof { ..roof, facing: :rear } }
  exact = Suggestion { way: :turn, shed: turned.at(401, 649) }
  expect rounded(Plan { site: open_site, shed }, exact) == some(turned.at(400, 650))
}

test "a turn where it stands keeps both distances" {
  roof = Roof { shape: :lean_to, facing: :left, eaves: 240, peak: 400 }
  turned = shed_at(101, 1502, Roof { ..roof, facing: :right })
  expect both(open_site, no_needs, shed_at(101, 1502, roof), :turn) == (turned, some(turned))
}

fn trimmed(site: Site, needs: Needs, shed: Shed) -> (Int, Int, Int, Int)? {
  both(site, needs, shed, :trim).1.map(it => (it.x, it.y, it.width, it.depth))
}

test "a trim's extra centimetres come off the walls that were coming in" {
  expect trimmed(open_site, no_needs, shed_at(77, 582)) == some((102, 602, 375, 280))
  expect trimmed(open_site, no_needs, shed_at(1523, 2611)) == some((1523, 2611, 375, 285))
}

test "a side that isn't trimmed stays as it was typed, though rounding it would be nearer" {
  // 8.40 m² is left, which is 3.01 by 2.79 m, or 3 by 2.8 m.
  site = Site { ..open_site, buildings: [house(100, 600, 1800, 1120)] }
  shed = Shed { ..shed_at(600, 2000), width: 301, depth: 290 }
  (exact, round) = both(site, Needs { length: 295 }, shed, :trim)
  expect (exact.width, exact.depth) == (301, 279)
  expect round == some(Shed { ..shed, depth: 275 })
}

test "a trim may round one side up, if the other then leaves room" {
  // 4.98 m² is left, and 2.23 m square is the most that keeps 2.20 m each way.
  site = Site { ..open_site, buildings: [house(100, 600, 1800, 1139)] }
  shed = shed_at(600, 2000)
  expect trimmed(site, Needs { length: 221, breadth: 220 }, shed) == some((600, 2000, 225, 220))
  expect trimmed(site, Needs { length: 221, breadth: 221 }, shed) is none
}

test "a trim that would round to less than she needs comes off another wall" {
  needs = Needs { length: 381, patches: [patch(:tree, 1083, 1750, 200, 200)] }
  expect both(open_site, needs, shed_at(700, 1500), :trim).0.width == 383
  expect trimmed(open_site, needs, shed_at(700, 1500)) == some((700, 1500, 400, 250))
}

test "a ridge that only fits in the very middle stays there, with both walls coming in" {
  // The exact trim is 3.98 m wide, and 3.95 m would put the ridge on half a centimetre.
  site = Site { lot: Lot { width: 800, depth: 3000 } }
  roof = Roof { shape: :gable, eaves: 240, peak: 400 }
  expect trimmed(site, no_needs, shed_at(201, 1500, roof)) == some((205, 1500, 390, 300))
}

test "a mix that's held by the cover rounds one wall up and the other down" {
  site = Site { ..open_site, buildings: [house(100, 600, 1800, 1139)] }
  roof = Roof { shape: :gable, eaves: 221, peak: 302, overhang: 40 }
  shed = Shed { x: 700, y: 2200, width: 300, depth: 300, roof }
  (exact, round) = both(site, no_needs, shed, :mix)
  expect (exact.width, exact.depth) == (223, 223)
  mix = round else panic("it can be rounded")
  expect (mix.width, mix.depth, mix.roof) == (225, 220, Roof { ..roof, overhang: 0 })
  expect mix.x % 5 == 0 and (mix.y + mix.depth) % 5 == 0
  expect (mix.x - exact.x).abs() <= 2 and (mix.y + 220 - exact.y - 223).abs() <= 2
}

test "a turned mix keeps a length that she typed, though it's now the depth" {
  shed = Shed { ..slim_plan.shed, width: 403 }
  site = Site { lot: Lot { width: 503, depth: 2600 } }
  (exact, round) = both(site, slim_plan.needs, shed, :mix)
  expect (exact.x, exact.y, exact.width, exact.depth) == (100, 1959, 303, 403)
  expect round == some(Shed { ..exact, y: 1957, width: 300 })
}

// The front setback rules out a lowering, and the cap a move.
const over_the_cap = shed_at(101, 450, Roof { shape: :gable, eaves: 240, peak: 450 })

test "a mix rounds a ridge up, and stands further off, if she needs it that high" {
  (exact, round) = both(open_site, Needs { peak: 361 }, over_the_cap.at(103, 595), :mix)
  expect (exact.x, exact.y, exact.roof.peak) == (103, 600, 361)
  expect round == some(Shed { ..exact, x: 115, roof: Roof { ..exact.roof, peak: 365 } })
}

test "a mix between two paths is cut until a round place fits" {
  // The gap runs from 5.61 to 8.97 m, so 3.35 m would have to stand at 5.61 or 5.62 m.
  patches = [patch(:path, 0, 0, 561, 3000), patch(:path, 897, 0, 1103, 3000)]
  (exact, round) = both(open_site, Needs { patches }, over_the_cap.at(530, 1501), :mix)
  expect (exact.x, exact.y, exact.width, exact.roof.peak) == (561, 1501, 336, 400)
  expect round == some(Shed { ..exact, x: 565, width: 330 })
}

test "a mix that only just keeps her least size isn't rounded" {
  site = Site { lot: Lot { width: 503, depth: 2600 } }
  needs = Needs { length: 301, breadth: 301 }
  expect both(site, needs, Shed { ..shed_at(50, 450), depth: 320 }, :mix).1 is none
}

test "the list keeps a suggestion that can't be rounded, and is sorted by the rounded figures" {
  // The move has to go past the path, and the roof has to be between 2.91 and 2.92 m.
  needs = Needs { eaves: 291, patches: [patch(:path, 574, 1400, 100, 500)] }
  current = Plan { site: open_site, shed: shed_at(150, 1501, tall_roof), needs }
  exact = suggestions(current.site, needs, current.shed)
  expect exact.map(it => it.way) == [:lower, :move, :trim, :turn]
  round = round_suggestions(current)
  expect round.map(it => it.way) == [:lower, :trim, :turn, :move]
  expect round[0] == exact[0] and exact[0].shed.roof.eaves == 292
  expect round.map(it => is_in_round_figures(current, it)) == [false, true, true, true]
}

test "a mix comes down two steps before it cuts a wall that the exact one left alone" {
  // The walls have to be within 1.79 m of the fence, where the ridge may be 3.66 m high.
  needs = Needs { patches: [patch(:patio, 451, 0, 1549, 3000)] }
  shed = Shed { ..over_the_cap.at(150, 595), width: 272, depth: 150 }
  exact = Suggestion { way: :mix, shed: capped(shed, 240, 366).at(179, 600) }
  expect rounded(Plan { site: open_site, shed, needs }, exact)
    == some(capped(shed, 240, 360).at(175, 600))
}

test "a mix that has to be cut further keeps all of its ridge that it can" {
  // Her eaves only round up, which takes more room from the fence than the patio leaves.
  needs = Needs { eaves: 286, patches: [patch(:patio, 468, 0, 1532, 3000)] }
  shed = Shed { ..shed_at(126, 595, Roof { shape: :gable, eaves: 300, peak: 397 }), width: 346 }
  exact = Suggestion { way: :mix, shed: capped(shed, 288, 358).at(122, 600) }
  expect rounded(Plan { site: open_site, shed, needs }, exact)
    == some(Shed { ..capped(shed, 290, 355).at(125, 600), width: 340 })
}

// A mix's width, depth, eaves, peak and overhang, and then its distances from these two boundaries.
fn figures_of(lot: Lot, shed: Shed, flank: Side, end: Side) -> List<Int> {
  across: Int = if flank == :left { shed.x } else { lot.width - shed.x - shed.width }
  along: Int = if end == :front { shed.y } else { lot.depth - shed.y - shed.depth }
  [shed.width, shed.depth, shed.roof.eaves, shed.roof.peak, shed.roof.overhang, across, along]
}

// Tries every way of giving each changed figure a multiple of 5 cm that's within 7 cm of it, and
// returns the fewest centimetres by which one that will do differs from the exact mix.
fn least_difference(current: Plan, exact: Shed, flank: Side, end: Side) -> Int? {
  lot = current.site.lot
  (typed, wanted) = (figures_of(lot, current.shed, flank, end), figures_of(lot, exact, flank, end))
  var tries: List<List<Int>> = [[]]
  for i, figure in wanted {
    var near = List<Int>()
    for it in figure - 7..=figure + 7 {
      is_allowed = if figure == typed[i] { it == figure } else { it % 5 == 0 }
      if is_allowed and (i >= 5 or it <= typed[i]) { near.push(it) }
    }

    tries = tries.flat_map(start => near.map(it => start + [it]))
  }

  tries
    .filter_map(it => {
      if min(it[0], it[1]) < 150 or it[2] < 180 or it[3] < it[2] or it[4] < 0 { return none }
      x = if flank == :left { it[5] } else { lot.width - it[0] - it[5] }
      y = if end == :front { it[6] } else { lot.depth - it[1] - it[6] }
      roof = Roof { ..exact.roof, eaves: it[2], peak: it[3], overhang: it[4] }
      shed = Shed { x, y, width: it[0], depth: it[1], roof }
      is_mix = it[..5] != typed[..5] and sides_of(lot, shed) == (flank, end)
      if is_mix and will_do(current.site, current.needs, shed) { apart(it, wanted) } else { none }
    })
    .min()
}

fn sides_of(lot: Lot, shed: Shed) -> (Side, Side) {
  flank: Side = if 2 * shed.x + shed.width > lot.width { :right } else { :left }
  (flank, if 2 * shed.y + shed.depth > lot.depth { :rear } else { :front })
}

fn apart(a: [Int], b: [Int]) -> Int { List.filled_by(a.size, i => (a[i] - b[i]).abs()).sum() }

test "no round mix close by is nearer to the exact one, or leaves more of her figures alone" {
  set_time_limit(120s)
  var compared = 0
  for seed in 0..1500 {
    for current in [garden_plan(seed), needy_plan(seed)] {
      lot = current.site.lot
      offered = suggestions(current.site, current.needs, current.shed)
      exact = offered.first_where(it => it.way == :mix) else continue
      if exact.shed.roof.facing != current.shed.roof.facing { continue }
      (flank, end) = sides_of(lot, exact.shed)
      least = least_difference(current, exact.shed, flank, end) else continue
      mix = rounded(current, exact) else panic("seed {seed} has a round mix")
      [typed, wanted, found] = [current.shed, exact.shed, mix].map(
        it => figures_of(lot, it, flank, end)
      ) else panic("there are three")
      expect apart(found, wanted) <= least
      for i, figure in wanted { expect figure != typed[i] or found[i] == figure }
      compared += 1
    }
  }

  expect compared > 300
}

test "an answer comes when thousands of round trims are large enough for her, and none fits" {
  // The walls can be no wider than 1.53 m.
  site = Site {
    lot: Lot { width: 10_000, depth: 10_000 },
    buildings: List.filled(8, house(313, 0, 800, 3000, overhang: 150)),
  }

  shed = Shed { ..shed_at(50, 1000), width: 800, depth: 800 }
  expect trimmed(site, Needs { length: 151, breadth: 151 }, shed) is none
  expect trimmed(site, Needs { length: 151, breadth: 150 }, shed) == some((103, 1000, 150, 800))
}
