// Gives a shed that has been cut down as much back as the rules and her patches allow, a centimetre
// at a time.
import ./geometry { Side }
import ./lowering { is_peak_lowering }
import ./needs { is_usable, will_do }
import ./plan { Needs, Roof, Shed, Site }

// It may stand anywhere, but nothing about it is larger than she asked for.
pub spec fn is_cut_down(before: Shed, after: Shed) -> Bool {
  after.width <= before.width
    and after.depth <= before.depth
    and after.roof.shape == before.roof.shape
    and after.roof.facing == before.roof.facing
    and after.roof.eaves <= before.roof.eaves
    and is_peak_lowering(before.roof, after.roof)
    and after.roof.overhang <= before.roof.overhang
}

// Giving back one centimetre of any wall, height or overhang would call for a permit, or put it on
// a patch.
pub spec fn needs_every_cut(site: Site, needs: Needs, before: Shed, mix: Shed) -> Bool {
  every other: Shed {
    if is_cut_down(before, other) and is_a_centimetre_more(mix, other) {
      not is_usable(site, needs, other)
    }
  }
}

spec fn is_a_centimetre_more(less: Shed, more: Shed) -> Bool {
  (left, front) = (less.x - more.x, less.y - more.y)
  (right, rear) = (more.width - less.width - left, more.depth - less.depth - front)
  (eaves, peak) = (more.roof.eaves - less.roof.eaves, more.roof.peak - less.roof.peak)
  overhang = more.roof.overhang - less.roof.overhang
  min(min(left, right), min(front, rear)) >= 0
    and min(min(eaves, peak), overhang) >= 0
    and left + right + front + rear + eaves + peak + overhang == 1
}

pub fn restored(site: Site, needs: Needs, wanted: Shed, cut: Shed) -> Shed {
  proved require is_usable(site, needs, cut) and is_cut_down(wanted, cut)
  claim is_usable(site, needs, result) and is_cut_down(wanted, result)
  claim needs_every_cut(site, needs, wanted, result)

  var shed = cut
  loop {
    decreases bulk(wanted) - bulk(shed)

    shed = next_larger(site, needs, wanted, shed) else return shed
  }
}

spec fn bulk(shed: Shed) -> Int {
  shed.width + shed.depth + shed.roof.eaves + shed.roof.peak + shed.roof.overhang
}

// The floor comes back first, starting with the shorter side, and the overhang comes last.
fn next_larger(site: Site, needs: Needs, wanted: Shed, shed: Shed) -> Shed? {
  proved require is_usable(site, needs, shed) and is_cut_down(wanted, shed)
  claim if result is some(larger) {
    is_usable(site, needs, larger) and is_cut_down(wanted, larger) and bulk(larger) > bulk(shed)
  }

  claim if result is none { needs_every_cut(site, needs, wanted, shed) }

  for side in walls_in_order(wanted, shed) {
    if shed.span(side) == wanted.span(side) { continue }
    larger = pushed_out(shed, side)
    if will_do(site, needs, larger) { return larger }
  }

  // A ridge that she needs high may only fit just where it is, so the walls beside it go together.
  beside = shed.roof.facing.turned()
  if shed.roof.shape == :gable
      and needs.peak is not none
      and shed.span(beside) + 2 <= wanted.span(beside) {
    larger = pushed_out(pushed_out(shed, beside), beside.opposite())
    if will_do(site, needs, larger) { return larger }
  }

  (roof, most) = (shed.roof, wanted.roof)
  for candidate in [
    Roof { ..roof, peak: min(roof.peak + 1, most.peak) },
    Roof { ..roof, eaves: min(roof.eaves + 1, min(most.eaves, roof.peak)) },
    Roof { ..roof, overhang: min(roof.overhang + 1, most.overhang) },
  ] {
    larger = Shed { ..shed, roof: candidate }
    if larger != shed and will_do(site, needs, larger) { return larger }
  }

  none
}

// Of two opposite walls, the one that's further inside its old place goes first.
fn walls_in_order(wanted: Shed, shed: Shed) -> List<Side> {
  claim every side: Side { result.has(side) }

  Side.all.sorted_by(side => (shed.span(side), -wanted.walls().distance_inside(shed.walls(), side)))
}

fn pushed_out(shed: Shed, side: Side) -> Shed {
  match side {
    :left => Shed { ..shed, x: shed.x - 1, width: shed.width + 1 }
    :right => Shed { ..shed, width: shed.width + 1 }
    :front => Shed { ..shed, y: shed.y - 1, depth: shed.depth + 1 }
    :rear => Shed { ..shed, depth: shed.depth + 1 }
  }
}
