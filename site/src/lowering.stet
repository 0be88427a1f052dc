// Finds the least that has to come off a shed's roof for it to need no permit where it stands, and
// keep her needs.
import ./needs { is_usable, will_do }
import ./plan { Height, Level, Lot, Needs, Roof, Shed, ShedOverhang, Site }
import ./verdict { height_finding }
import ./zoning { height_at_boundary }

// The same roof, with nothing higher than these. Eaves that would be above the peak come down too.
pub fn capped(shed: Shed, eaves_cap: Height, peak_cap: Height) -> Shed {
  roof = shed.roof
  eaves = min(roof.eaves, min(eaves_cap, peak_cap))
  peak = if roof.shape == :flat { roof.peak } else { min(roof.peak, peak_cap) }
  Shed { ..shed, roof: Roof { ..roof, eaves, peak } }
}

// Brings the eaves and the peak down to their limits, where the shed stands now.
pub fn under_the_limit(lot: Lot, shed: Shed) -> Shed {
  capped(shed, allowed(lot, shed, :eaves), allowed(lot, shed, :peak))
}

// The limit is only less than `height_at_boundary` over a neighbour's ground, where no height
// helps.
fn allowed(lot: Lot, shed: Shed, level: Level) -> Height {
  max(height_finding(lot, shed, level).limit / 10, height_at_boundary)
}

pub spec fn is_lowering(before: Shed, after: Shed) -> Bool {
  roof = after.roof
  after == Shed { ..before, roof }
    and roof.shape == before.roof.shape
    and roof.facing == before.roof.facing
    and roof.overhang == before.roof.overhang
    and roof.eaves <= before.roof.eaves
    and is_peak_lowering(before.roof, roof)
}

// No suggestion speaks of a flat roof's `peak`, so it's still there if she goes back to a slope.
pub spec fn is_peak_lowering(before: Roof, after: Roof) -> Bool {
  if before.shape == :flat { after.peak == before.peak } else { after.peak <= before.peak }
}

pub fn least_lowering(site: Site, needs: Needs, shed: Shed) -> Shed? {
  claim if result is some(lower) {
    is_usable(site, needs, lower) and lower.walls() == shed.walls()
  }

  claim if result is some(lower) { is_lowering(shed, lower) }
  claim every other: Shed {
    if is_lowering(shed, other) and is_usable(site, needs, other) {
      result is some(lower)
        and lower.roof.eaves >= other.roof.eaves
        and (lower.roof.shape == :flat or lower.roof.peak >= other.roof.peak)
    }
  }

  lower = under_the_limit(site.lot, shed)
  if will_do(site, needs, lower) { lower } else { none }
}

pub fn with_overhang(shed: Shed, overhang: ShedOverhang) -> Shed {
  Shed { ..shed, roof: Roof { ..shed.roof, overhang } }
}

pub fn longest_overhang(site: Site, needs: Needs, shed: Shed) -> Shed? {
  claim if result is some(cut) { is_usable(site, needs, cut) and cut.walls() == shed.walls() }
  claim if result is some(cut) {
    cut == with_overhang(shed, cut.roof.overhang) and cut.roof.overhang <= shed.roof.overhang
  }

  claim every overhang in 0..=shed.roof.overhang {
    if is_usable(site, needs, with_overhang(shed, overhang)) {
      result is some(cut) and cut.roof.overhang >= overhang
    }
  }

  for overhang in reverse 0..=shed.roof.overhang {
    cut = with_overhang(shed, overhang)
    if will_do(site, needs, cut) { return cut }
  }

  none
}
