import ./helpers { house, needy_plan, no_needs, open_site, patch, shed_at, slim_plan }
import ./needs { will_do }
import ./plan { Roof }

const whole_lot = patch(:flower_bed, 0, 0, 2000, 3000)

test "a lot that the city's rules leave no room on is blamed on no need" {
  full = Site { ..open_site, buildings: [house(0, 0, 2000, 1100)] }
  needs = each(no_needs, Needs { length: 800 }, Needs { eaves: 240, patches: [whole_lot] })
  expect impasse(full, needs, shed_at(700, 2000)) == some(:no_room)
}

test "there's no impasse while a turn would do, or while the shed is too small for her" {
  needs = each(slim_plan.needs, Needs { length: 401 })
  expect impasse(slim_plan.site, needs, slim_plan.shed) is none
}

test "each need that would leave a way is named, and no other" {
  // The patio leaves a strip 2 m wide inside the left setback. The smallest gable there can have
  // eaves of 3.00 m, and a ridge of 3.30 m along the fence or of 3.00 m toward it.
  patches = [patch(:tree, 100, 600, 100, 100), patch(:patio, 300, 0, 1700, 3000)]
  shed = shed_at(700, 1500, Roof { shape: :gable, eaves: 310, peak: 380 })
  expect impasse(open_site, Needs { length: 201, breadth: 201, patches }, shed)
    == some(:needs_clash([:size, :patch(1)]))
  expect impasse(open_site, Needs { length: 400, eaves: 301, patches }, shed)
    == some(:needs_clash([:height(:eaves), :patch(1)]))
  expect impasse(open_site, Needs { eaves: 300, peak: 331, patches }, shed)
    == some(:needs_clash([:height(:peak), :patch(1)]))
}

test "no need is named if two have to give" {
  needs = Needs { patches: [whole_lot, whole_lot] }
  expect impasse(open_site, needs, shed_at(700, 1500)) == some(:needs_clash([]))
}

test "she gets either a suggestion or an impasse, and giving up a named need gets her on" (
  seed: u32,
) {
  current = needy_plan(seed)
  (site, needs, shed) = (current.site, current.needs, current.shed)
  has_way = will_do(site, needs, shed) or not suggestions(site, needs, shed).is_empty()
  expect has_way == (impasse(site, needs, shed) is none)
  some(:needs_clash(named)) = impasse(site, needs, shed) else return
  for need in each_need(needs) {
    fewer = without(needs, need)
    expect named.has(need)
      == (will_do(site, fewer, shed) or not suggestions(site, fewer, shed).is_empty())
  }
}
