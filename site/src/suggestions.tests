import random
import ./helpers { house, low_roof, no_needs, open_site, patch, shed_at, slim_plan }
import ./lowering { with_overhang }
import ./plan { Building, Lot, Shape }
import ./verdict { all_pass, findings }
import ./zoning { needs_no_permit }

fn ways(site: Site, shed: Shed) -> List<Way> { suggestions(site, no_needs, shed).map(it => it.way) }

test "a shed that passes gets no suggestions" { expect ways(open_site, shed_at(700, 1500)) == [] }

test "the smallest change comes first" {
  // The roof is 10 cm too high, which 25 cm more from the fence would allow. A turn gives 50.
  roof = Roof { shape: :flat, eaves: 278, peak: 278, overhang: 30 }
  expect ways(open_site, shed_at(100, 1500, roof)) == [:lower, :move, :trim, :overhang, :turn]
}

test "a lean-to with its top to the fence is turned round where it stands" {
  roof = Roof { shape: :lean_to, facing: :left, eaves: 240, peak: 400 }
  turn =
    suggestions(open_site, no_needs, shed_at(100, 1500, roof)).first_where(it => it.way == :turn)
  expect turn?.shed == some(shed_at(100, 1500, Roof { ..roof, facing: :right }))
}

test "a roof over the cap, inside a setback, takes two changes at once" {
  roof = Roof { shape: :gable, eaves: 240, peak: 450 }
  lower = Roof { ..roof, peak: 400 }
  expected = Suggestion { way: :mix, shed: shed_at(700, 600, lower) }
  expect suggestions(open_site, no_needs, shed_at(700, 500, roof)) == [expected]
}

test "a move is offered however far it has to go" {
  // The house leaves only the last 4.6 m of a long, narrow lot.
  site = Site { lot: Lot { width: 600, depth: 10_000 }, buildings: [house(250, 0, 100, 9540)] }
  expect suggestions(site, no_needs, shed_at(100, 0))
    .has(Suggestion { way: :move, shed: shed_at(100, 9600) })
}

test "a turn is offered if it saves a third of the move, and not if it saves less" {
  // Turning takes 50 cm off the way back to the front setback.
  for (move, is_offered) in [(150, true), (151, false)] {
    deep = Shed { ..shed_at(700, 600 - move), width: 300, depth: 400 }
    expect ways(open_site, deep).has(:turn) == is_offered
  }
}

test "of the three turns, the one that has least far to go is offered" {
  // It's 2.6 m too near the left fence, or 0.1 m with its top at the front or the rear. With its
  // top at the right it may stay.
  roof = Roof { shape: :lean_to, facing: :left, eaves: 240, peak: 400 }
  shed = Shed { x: 140, y: 1500, width: 700, depth: 200, roof }
  turn = suggestions(open_site, no_needs, shed).first_where(it => it.way == :turn)
  expect turn?.shed == some(Shed { ..shed, roof: Roof { ..roof, facing: :right } })
}

test "a mix is offered beside a lone move, if it's less trouble" {
  // It's too shallow to trim out of the setback. Its roof takes a move of 2.5 m, or a drop of 1 m.
  shed = Shed { ..shed_at(100, 595, Roof { shape: :flat, eaves: 380, peak: 380 }), depth: 150 }
  lower = Roof { ..shed.roof, eaves: 280 }
  expect suggestions(open_site, no_needs, shed) == [
    Suggestion { way: :mix, shed: Shed { ..shed.at(100, 600), roof: lower } },
    Suggestion { way: :move, shed: shed.at(350, 600) },
  ]

  expect ways(open_site, Shed { ..shed, roof: lower }) == [:move]
}

// 4.98 m² is left.
const nearly_full = Site { ..open_site, buildings: [house(100, 600, 1800, 1139)] }

test "a mix that needs the overhang off keeps the ridge, and all the floor that there's room for" {
  roof = Roof { shape: :gable, eaves: 220, peak: 300, overhang: 40 }
  offered =
    suggestions(nearly_full, no_needs, Shed { x: 700, y: 2200, width: 300, depth: 300, roof })
  expect offered.map(it => (it.way, it.shed.width, it.shed.depth, it.shed.roof))
    == [(:mix, 223, 223, Roof { ..roof, overhang: 0 })]
}

test "taking the whole overhang off isn't put ahead of a cut of 4 cm" {
  shed = Shed { x: 700, y: 2200, width: 150, depth: 150, roof: Roof { ..low_roof, overhang: 40 } }
  expect suggestions(nearly_full, no_needs, shed)
    == [Suggestion { way: :overhang, shed: with_overhang(shed, 36) }]
}

// One kind of change alone has its own suggestion, which is proved to be the least.
test "a mix always makes more than one kind of change" (seed: u32) {
  var rng = random.new(seed)
  eaves = 220 + rng.below(40)
  roof = Roof {
    shape: Shape.all[rng.below(3)],
    eaves,
    peak: eaves + rng.below(2) * rng.below(200),
    overhang: rng.below(61),
  }

  (width, depth) = (150 + rng.below(2) * rng.below(100), 150 + rng.below(2) * rng.below(100))
  shed = Shed { x: 50 + rng.below(400), y: 2200, width, depth, roof }
  mix = suggestions(nearly_full, no_needs, shed).first_where(it => it.way == :mix)?.shed else return
  kinds = [
    not shed.walls().encloses(mix.walls()),
    girth(mix) < girth(shed),
    (mix.roof.eaves, mix.roof.peak) != (roof.eaves, roof.peak),
    mix.roof.overhang != roof.overhang,
  ]

  expect kinds.count(it => it) > 1
}

// A peak of 4 m has to be in the very middle of this lot.
const narrow_site = Site { lot: Lot { width: 800, depth: 3000 } }

test "a mix keeps a ridge in the very middle, with all of the width that lets it" {
  shed = Shed { ..shed_at(200, 1500, Roof { shape: :gable, eaves: 240, peak: 450 }), width: 403 }
  mix = Shed { ..shed, x: 199, width: 402, roof: Roof { ..shed.roof, peak: 400 } }
  for least in [150, 301] {
    needs = Needs { length: least, breadth: 300, peak: 400 }
    expect suggestions(narrow_site, needs, shed) == [Suggestion { way: :mix, shed: mix }]
  }
}

test "a mix keeps as much overhang as holds a high edge out over a patch" {
  roof = Roof { shape: :lean_to, facing: :right, eaves: 240, peak: 450, overhang: 60 }
  needs = Needs { peak: 400, patches: [patch(:path, 250, 0, 550, 3000)] }
  expect suggestions(narrow_site, needs, shed_at(100, 1500, roof)) == []

  wider = Needs { ..needs, patches: [patch(:path, 360, 0, 440, 3000)] }
  mix = suggestions(narrow_site, wider, shed_at(100, 1500, roof))[0].shed
  expect (mix.x, mix.width, mix.roof.peak) == (100, 400 - 100 - mix.roof.overhang, 400)
  expect mix.roof.overhang >= 40
}

test "a mix turns the shed if nothing unturned will do, and not otherwise" {
  (site, shed) = (slim_plan.site, slim_plan.shed)
  turned = Shed {
    x: 100,
    y: 1960,
    width: 300,
    depth: 400,
    roof: Roof { ..low_roof, facing: :left },
  }

  expect suggestions(site, slim_plan.needs, shed) == [Suggestion { way: :mix, shed: turned }]
  for it in suggestions(site, Needs { length: 320, breadth: 250 }, shed) {
    expect it.shed.roof == low_roof
  }
}

test "a mix turns a lean-to right round if its high edge fits no other way" {
  // Only the first 3 m inside the left setback is free, and only 2.5 m of its depth.
  patches = [
    patch(:patio, 400, 0, 400, 3000), patch(:path, 0, 0, 800, 1500),
    patch(:tree, 0, 1750, 800, 1250),
  ]
  roof = Roof { shape: :lean_to, facing: :left, eaves: 240, peak: 400 }
  offered =
    suggestions(narrow_site, Needs { length: 300, peak: 400, patches }, shed_at(100, 1500, roof))
  mix = Shed { x: 100, y: 1500, width: 300, depth: 250, roof: Roof { ..roof, facing: :right } }
  expect offered == [Suggestion { way: :mix, shed: mix }]
}

test "a shed that's smaller or lower than she needs gets no suggestions" {
  needs = each(Needs { length: 401 }, Needs { eaves: 241 })
  expect ways(open_site, shed_at(50, 1500)) != []
  expect suggestions(open_site, needs, shed_at(50, 1500)) == []
}

test "nothing is offered on a lot that's already full" {
  site = Site { ..open_site, buildings: [house(0, 0, 2000, 1100)] }
  expect ways(site, shed_at(700, 2000)) == []
}

// Generated plans are mostly huge and empty, so this folds one onto a lot where things meet.
fn crowded(site: Site) -> Site {
  lot = Lot { ..site.lot, width: 800 + site.lot.width % 900, depth: 1400 + site.lot.depth % 900 }
  buildings = site.buildings.map(it => Building {
    ..it,
    x: it.x % lot.width,
    y: it.y % lot.depth,
    width: 200 + it.width % 500,
    depth: 200 + it.depth % 500,
  })

  Site { lot, buildings }
}

test "whatever is offered passes, and something is if any shed could" (any_site: Site, shed: Shed) {
  site = crowded(any_site)
  placed = shed.at(shed.x % site.lot.width, shed.y % site.lot.depth)
  offered = suggestions(site, no_needs, placed)
  expect offered.all(it => all_pass(findings(site, it.shed)))

  tiny = Shed { ..placed, width: 150, depth: 150, roof: low_roof }
  has_room = nearest_place(site, no_needs, tiny, anywhere) is not none
  expect offered.is_empty() == (needs_no_permit(site, placed) or not has_room)
}

test "an answer comes when every place between eight long buildings just misses" {
  // In each lane the roof shares 13.8 m² wherever it stands, and that's 268 cm² too little.
  var buildings = List<Building>(), x = 150
  for index in 0..8 {
    width = if index < 6 { 129 } else { 128 }
    buildings.push(house(x, 0, width, if index == 7 { 9831 } else { 10_000 }, overhang: 150))
    x += width + 1070
  }

  site = Site { lot: Lot { width: 10_000, depth: 10_000 }, buildings }
  shed = Shed { x: 9100, y: 5000, width: 800, depth: 800, roof: Roof { ..low_roof, overhang: 60 } }

  // 70.8132 m² is left, which is a roof of 8.415 m square, or of 9.2 by 7.697 m.
  expect suggestions(site, no_needs, shed) == [
    Suggestion { way: :overhang, shed: with_overhang(shed, 20) },
    Suggestion { way: :trim, shed: Shed { ..shed, width: 649 } },
  ]
}

// Two to six long buildings stand side by side, with lanes between them in which the shed's roof
// can reach the eaves on both sides.
fn lanes(seed: Int) -> (List<Building>, Shed) {
  var rng = random.new(seed)
  (overhang, roof) = (150 - rng.below(20), Roof { ..low_roof, overhang: 60 - rng.below(20) })
  (width, depth) = (150 + rng.below(651), 150 + rng.below(651))
  runs_across = rng.below(2) == 0
  lane = 2 * zoning.building_gap + 150 - rng.below(50) + if runs_across { depth } else { width }
  var buildings = List<Building>(), at = 200
  for _ in 0..2 + rng.below(5) {
    (thickness, length) = (50 + rng.below(80), 7000 - rng.below(1000))
    buildings.push(
      if runs_across {
        house(200, 600 + at, length, thickness, overhang)
      } else {
        house(at, 800, thickness, length, overhang)
      }
    )

    at += thickness + lane
  }

  (buildings, Shed { x: rng.below(6000), y: rng.below(9000), width, depth, roof })
}

// The least length at which no move is left, once a building of that length is added to the site.
fn length_that_fills(site: Site, shed: Shed, filler: fn(Int) -> Building) -> Int {
  List.filled_by(9900, index => 50 + index).partition_point(length => {
    fuller = Site { ..site, buildings: site.buildings + [filler(length)] }
    nearest_place(fuller, no_needs, shed, anywhere) is not none
  }) + 50
}

// A search has most to do when a great many places all miss by a hair. One that's slow runs into
// the test's time limit.
test "an answer comes quickly when the best place misses by a hair, or only just passes" (
  seed: u32,
) {
  (buildings, shed) = lanes(seed)
  var site = Site { lot: Lot { width: 10_000, depth: 10_000 }, buildings }

  // A block at the right takes nearly all of the cover that's left, and a strip by the street the
  // rest.
  width = length_that_fills(site, shed, it => house(10_000 - it, 50, it, 9950)) - 2
  site.buildings.push(house(10_000 - width, 50, width, 9950))
  length = length_that_fills(site, shed, it => house(0, 0, it, 50))
  for (strip, can_stand) in [(length - 1, true), (length, false)] {
    full = Site { ..site, buildings: site.buildings + [house(0, 0, strip, 50)] }
    expect (needs_no_permit(full, shed) or ways(full, shed).has(:move)) == can_stand
  }
}
