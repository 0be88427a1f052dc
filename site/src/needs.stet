// The homeowner's own rules: a least size, least heights, and patches to stay off. They aren't law,
// so they decide what's suggested and never the verdict.
import ./plan { Height, Level, Needs, Patch, Shed, ShedSide, Site, min_height, min_shed_side }
import ./zoning { is_exempt, needs_no_permit }

// The city's rules and her needs together, as the claims in other files speak of them.
pub spec fn is_usable(site: Site, needs: Needs, shed: Shed) -> Bool {
  is_exempt(site, shed) and keeps_needs(needs, shed)
}

// These are worded apart from the code below, so that a slip there is refused.
pub spec fn keeps_needs(needs: Needs, shed: Shed) -> Bool {
  keeps_size(needs, shed)
    and keeps_heights(needs, shed)
    and every patch in needs.patches { stays_off(patch, shed) }
}

pub spec fn keeps_size(needs: Needs, shed: Shed) -> Bool {
  holds_least_size(needs, shed.width, shed.depth)
}

pub spec fn holds_least_size(needs: Needs, width: Int, depth: Int) -> Bool {
  (length, breadth) = (needs.length else 150, needs.breadth else 150)
  (width >= length and depth >= breadth) or (width >= breadth and depth >= length)
}

pub spec fn keeps_heights(needs: Needs, shed: Shed) -> Bool {
  shed.roof.eaves >= (needs.eaves else 0)
    and (shed.roof.shape == :flat or shed.roof.peak >= (needs.peak else 0))
}

pub spec fn stays_off(patch: Patch, shed: Shed) -> Bool { is_off_after(patch, shed, 0, 0) }

// The shed has slid `across` to the right and `along` to the rear.
spec fn is_off_after(patch: Patch, shed: Shed, across: Int, along: Int) -> Bool {
  shed.x + across + shed.width <= patch.x
    or patch.x + patch.width <= shed.x + across
    or shed.y + along + shed.depth <= patch.y
    or patch.y + patch.depth <= shed.y + along
}

pub fn will_do(site: Site, needs: Needs, shed: Shed) -> Bool {
  claim result == is_usable(site, needs, shed)

  is_big_enough(needs, shed)
    and not needs.patches.any(patch => stands_on(patch, shed))
    and needs_no_permit(site, shed)
}

// It's as large and as high as she needs, wherever it stands.
pub fn is_big_enough(needs: Needs, shed: Shed) -> Bool {
  claim result == (keeps_size(needs, shed) and keeps_heights(needs, shed))

  size_shortfall(needs, shed) == (0, 0)
    and Level.all.all(level => height_shortfall(needs, shed, level) == 0)
}

// The shorter length and then the longer.
pub fn least_size(needs: Needs) -> (ShedSide, ShedSide) {
  (length, breadth) = (needs.length else min_shed_side, needs.breadth else min_shed_side)
  (min(length, breadth), max(length, breadth))
}

// The least depth that goes with this width, or none if no depth makes up for it.
pub fn least_depth_with(needs: Needs, width: ShedSide) -> ShedSide? {
  claim every depth: ShedSide {
    holds_least_size(needs, width, depth) == (result is some(least) and depth >= least)
  }

  (short, long) = least_size(needs)
  if width >= long { short } else if width >= short { long } else { none }
}

// How much wider and how much deeper the shed would have to be.
pub fn size_shortfall(needs: Needs, shed: Shed) -> (Int, Int) {
  // That's enough, and no fewer centimetres are, whichever way round the least size is taken.
  claim result.0 >= 0 and result.1 >= 0
  claim holds_least_size(needs, shed.width + result.0, shed.depth + result.1)
  claim every wider: Size {
    every deeper: Size {
      if holds_least_size(needs, shed.width + wider, shed.depth + deeper) {
        wider + deeper >= result.0 + result.1
      }
    }
  }

  (short, long) = least_size(needs)
  (width, depth) = if shed.width >= shed.depth { (long, short) } else { (short, long) }
  (max(0, width - shed.width), max(0, depth - shed.depth))
}

pub fn least_height(needs: Needs, level: Level) -> Height {
  (if level == :eaves { needs.eaves } else { needs.peak }) else min_height
}

pub fn height_shortfall(needs: Needs, shed: Shed, level: Level) -> Int {
  claim result == match (level, shed.roof.shape) {
    (:eaves, _) => max(0, (needs.eaves else 0) - shed.roof.eaves)
    (:peak, :flat) => 0
    (:peak, _) => max(0, (needs.peak else 0) - shed.roof.peak)
  }

  if level == :peak and shed.roof.shape == :flat { return 0 }
  max(0, least_height(needs, level) - shed.roof.height(level))
}

pub fn stands_on(patch: Patch, shed: Shed) -> Bool { slide_to_leave(patch, shed) > 0 }

// How far the shed would have to slide, square to the lot, to be off the patch.
pub fn slide_to_leave(patch: Patch, shed: Shed) -> Int {
  claim result >= 0 and (result == 0) == stays_off(patch, shed)
  claim every length: Size { (length >= result) == can_leave_by(patch, shed, length) }

  max(0, -shed.walls().gap_to(patch.bounds()))
}

spec fn can_leave_by(patch: Patch, shed: Shed, length: Int) -> Bool {
  is_off_after(patch, shed, -length, 0)
    or is_off_after(patch, shed, length, 0)
    or is_off_after(patch, shed, 0, -length)
    or is_off_after(patch, shed, 0, length)
}
