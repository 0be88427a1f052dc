import json
import ./helpers { house, low_roof, no_needs, open_site, patch, shed_at }
import ./plan { Plan, Roof }

// The shed is 4 m wide and 3 m deep.
fn short_of(length: ShedSide?, breadth: ShedSide?) -> (Int, Int) {
  size_shortfall(Needs { length, breadth }, shed_at(700, 1500))
}

test short_of {
  none, none           => (0, 0)
  some(400), some(300) => (0, 0)
  some(300), some(400) => (0, 0)
  none, some(400)      => (0, 0)
  none, some(401)      => (1, 0)
  some(301), some(301) => (0, 1)
  some(320), some(450) => (50, 20)
}

test "a flat roof ignores the least ridge, and no other does" {
  needs = Needs { eaves: 241, peak: 500 }
  flat = shed_at(700, 1500, Roof { ..low_roof, peak: 300 })
  gable = Shed { ..flat, roof: Roof { ..flat.roof, shape: :gable } }
  expect Level.all.map(level => height_shortfall(needs, flat, level)) == [1, 0]
  expect Level.all.map(level => height_shortfall(needs, gable, level)) == [1, 200]
}

test "walls may touch a patch, and the roof may hang over it" {
  needs = Needs { patches: [patch(:patio, 1100, 1000, 300, 1000)] }
  roof = Roof { ..low_roof, overhang: 60 }
  expect will_do(open_site, needs, shed_at(700, 1500, roof))
  expect not will_do(open_site, needs, shed_at(701, 1500, roof))
}

test "the slide off a drain that's right under the shed is to the nearest wall and past it" {
  expect slide_to_leave(patch(:drain, 900, 1580, 50, 50), shed_at(700, 1500)) == 130
}

test "a plan that was saved before there were needs has none" {
  saved = `{"site":{"lot":{"width":2000,"depth":3000},"buildings":[{"kind":"house","x":1,"y":2,"width":300,"depth":400}]},"shed":{"x":700,"y":1500,"width":400,"depth":300,"roof":{"shape":"flat","eaves":240,"peak":240}}}`
  site = Site { ..open_site, buildings: [house(1, 2, 300, 400)] }
  expect json.try_decode<Plan>(saved)
    == some(Plan { site, shed: shed_at(700, 1500), needs: no_needs })
}
