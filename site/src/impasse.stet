// Why nothing will do, when nothing will.
import ./lowering { with_overhang }
import ./needs { is_big_enough, is_usable, keeps_heights, keeps_size }
import ./paring { least_sizes, less_is_exempt, lowest, no_cut_will_do, nothing_will_do, pared }
import ./plan { Level, Needs, Shed, Site }
import ./reshaping { faced, turns }
import ./restoring { is_cut_down }
import ./suggestions { suggestions }
import ./zoning { is_exempt }

// A patch is known by its place in the list.
pub type Need = size | height(Level) | patch(Int)

// `needs_clash` has each need that would leave a way if it alone were given up, which may be none.
pub type Impasse = no_room | needs_clash(List<Need>)

// A shed that's smaller or lower than she needs has no impasse of its own until she settles that.
pub fn impasse(site: Site, needs: Needs, shed: Shed) -> Impasse? {
  claim never panics except ["deep recursion"]
  claim terminates

  // She's only told that nothing will do when that's true, and only to apply when she has to.
  claim if result is not none { nothing_will_do(site, needs, shed) }
  claim (result is some(:no_room)) == has_no_room(site)
  claim if result is none {
    not (keeps_size(needs, shed)
      and keeps_heights(needs, shed)
      and nothing_will_do(site, needs, shed))
  }

  claim if result is some(:needs_clash(named)) {
    keeps_size(needs, shed) and keeps_heights(needs, shed) and every need: Need {
      named.has(need)
        == (is_one_of(needs, need) and not nothing_will_do(site, without(needs, need), shed))
    }
  }

  if not has_a_way(site, Needs {}, shed) {
    prove every other: Shed { not is_exempt(site, other) } by {
      if is_exempt(site, other) { hers_could_stand_there(site, shed, other) }
    }

    return :no_room
  }

  if not is_big_enough(needs, shed) or has_a_way(site, needs, shed) { return none }
  :needs_clash(each_need(needs).filter(need => has_a_way(site, without(needs, need), shed)))
}

// Unless her shed will do as it is, or is too small for her, she gets a suggestion or an impasse,
// and never both.
pub proof fn she_gets_one_answer(site: Site, needs: Needs, shed: Shed) {
  require is_big_enough(needs, shed) and not is_usable(site, needs, shed)
  claim suggestions(site, needs, shed).is_empty() == (impasse(site, needs, shed) is not none)

  if suggestions(site, needs, shed).first() is some(it) {
    prove is_cut_down(faced(shed, it.shed.roof.facing), it.shed)
  }
}

// No shed at all can stand on this lot.
spec fn has_no_room(site: Site) -> Bool {
  every shed: Shed { not is_exempt(site, shed) }
}

// Wherever any shed can stand, so can the least of hers.
proof fn hers_could_stand_there(site: Site, shed: Shed, other: Shed) {
  require is_exempt(site, other)
  claim not no_cut_will_do(site, Needs {}, shed)

  roof = with_overhang(lowest(Needs {}, shed), 0).roof
  least = Shed { ..other, width: plan.min_shed_side, depth: plan.min_shed_side, roof }
  less_is_exempt(site, other, least)

  // Whatever her roof's shape, that's one of the sheds that hers can be cut down to.
  prove is_cut_down(shed, least) and is_usable(site, Needs {}, least)
}

fn has_a_way(site: Site, needs: Needs, shed: Shed) -> Bool {
  claim result == not nothing_will_do(site, needs, shed)

  for facing in [shed] + turns(shed) {
    for (width, depth) in least_sizes(needs) {
      if pared(site, needs, facing, width, depth) is not none { return true }
    }
  }

  false
}

spec fn is_one_of(needs: Needs, need: Need) -> Bool {
  match need {
    :size => needs.length is not none or needs.breadth is not none
    :height(:eaves) => needs.eaves is not none
    :height(:peak) => needs.peak is not none
    :patch(index) => 0 <= index < needs.patches.size
  }
}

fn each_need(needs: Needs) -> List<Need> {
  claim every need: Need { result.has(need) == is_one_of(needs, need) }

  [Need.size, :height(:eaves), :height(:peak)].filter(need => without(needs, need) != needs)
    + List.filled_by(needs.patches.size, index => Need.patch(index))
}

fn without(needs: Needs, need: Need) -> Needs {
  require need is not :patch(index) or 0 <= index < needs.patches.size

  // That one need goes, and the others stay.
  claim (result.length, result.breadth)
    == if need == :size { (none, none) } else { (needs.length, needs.breadth) }
  claim result.eaves == if need == :height(:eaves) { none } else { needs.eaves }
  claim result.peak == if need == :height(:peak) { none } else { needs.peak }
  claim result.patches
    == if need is :patch(index) { needs.patches.without(index) } else { needs.patches }

  var fewer = needs
  match need {
    :size => (fewer.length, fewer.breadth) = (none, none)
    :height(:eaves) => fewer.eaves = none
    :height(:peak) => fewer.peak = none
    :patch(index) => _ = fewer.patches.remove(index)
  }

  fewer
}
