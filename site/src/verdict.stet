// The reasons for a verdict: each measurement that the rules take, beside its limit.
import ./coverage { covered_squares }
import ./geometry { Side }
import ./plan { Level, Lot, Shed, Site }
import ./zoning

// A height is judged by the boundary that's nearest to it. A gap has its building's place in the
// list.
pub type Rule = setback(Side) | height(Level, Side) | coverage | gap(Int)

// Lengths are in millimetres and areas in square centimetres, so nothing here has been rounded.
pub data Finding { rule: Rule, measured: Int, limit: Int }

fn Rule.is_minimum(self) -> Bool { self is :setback(_) | :gap(_) }

pub fn Finding.passes(self) -> Bool {
  if @rule.is_minimum() { @measured >= @limit } else { @measured <= @limit }
}

// How far the limit is missed. If this is negative, it's the room that's left.
pub fn Finding.miss(self) -> Int {
  claim (result <= 0) == @passes()

  if @rule.is_minimum() { @limit - @measured } else { @measured - @limit }
}

pub fn all_pass(list: [Finding]) -> Bool { list.all(it => it.passes()) }

pub fn findings(site: Site, shed: Shed) -> List<Finding> {
  // A permit is never called for without a reason, nor waived despite one.
  claim all_pass(result) == zoning.is_exempt(site, shed)

  setback_findings(site.lot, shed)
    + height_findings(site.lot, shed)
    + [coverage_finding(site, shed)]
    + gap_findings(site, shed)
}

pub fn setback_findings(lot: Lot, shed: Shed) -> List<Finding> {
  claim all_pass(result) == every side: Side { zoning.keeps_setback(lot, shed, side) }

  Side.all.map(side => setback_finding(lot, shed, side))
}

pub fn height_findings(lot: Lot, shed: Shed) -> List<Finding> {
  claim all_pass(result) == every side: Side { zoning.keeps_height(lot, shed, side) }

  eaves = height_finding(lot, shed, :eaves)
  if shed.roof.shape == :flat { [eaves] } else { [eaves, height_finding(lot, shed, :peak)] }
}

pub fn gap_findings(site: Site, shed: Shed) -> List<Finding> {
  claim all_pass(result) == site.buildings.all(building => zoning.keeps_gap(building, shed))

  List.filled_by(site.buildings.size, index => gap_finding(site, shed, index))
}

pub fn setback_finding(lot: Lot, shed: Shed, side: Side) -> Finding {
  spec needed = if side == :front { 600 } else if lot.has_street(side) { 300 } else { 100 }
  claim result.miss()
    == 10 * match side {
      :front => needed - shed.y
      :left => needed - shed.x
      :rear => shed.y + shed.depth + needed - lot.depth
      :right => shed.x + shed.width + needed - lot.width
    }

  Finding {
    rule: :setback(side),
    measured: zoning.wall_distance(lot, shed, side) * 10,
    limit: zoning.setback(lot, side) * 10,
  }
}

pub fn height_finding(lot: Lot, shed: Shed, level: Level) -> Finding {
  // Coming down by the miss is enough for every boundary, and any less isn't.
  spec lowered = shed.roof.height(level) * 10 - result.miss()
  claim every side: Side { lowered * 10 <= tenths_allowed(lot, shed, level, side) }
  claim any side: Side { lowered * 10 == tenths_allowed(lot, shed, level, side) }

  nearest = nearest_side(lot, shed, level)
  Finding {
    rule: :height(level, nearest),
    measured: shed.roof.height(level) * 10,
    limit: zoning.height_limit_mm(zoning.roof_distance_mm(lot, shed, level, nearest)),
  }
}

// The height limit in tenths of a millimetre, which takes no division.
spec fn tenths_allowed(lot: Lot, shed: Shed, level: Level, side: Side) -> Int {
  min(40_000, 24_000 + 4 * zoning.roof_distance_mm(lot, shed, level, side))
}

fn nearest_side(lot: Lot, shed: Shed, level: Level) -> Side {
  nearest = Side.all.min_by(side => zoning.roof_distance_mm(lot, shed, level, side))
  nearest else panic("a lot has four sides")
}

pub fn coverage_finding(site: Site, shed: Shed) -> Finding {
  // Uncovering that many square centimetres is enough, and one fewer isn't.
  spec covered = covered_squares(site.lot.bounds(), [shed.roof_outline()] + site.roof_outlines())
  spec kept = covered - result.miss()
  claim kept * 100 <= site.lot.width * site.lot.depth * 35 < (kept + 1) * 100

  Finding {
    rule: :coverage,
    measured: zoning.ground_covered(site, shed),
    limit: zoning.coverage_limit(site.lot),
  }
}

fn gap_finding(site: Site, shed: Shed, index: Int) -> Finding {
  require 0 <= index < site.buildings.size

  // The miss is the shortest slide to the left, right, front or rear that opens the gap.
  spec other = site.buildings[index]
  claim result.miss()
    == 10 * min(
      min(shed.x + shed.width + 60 - other.x, other.x + other.width + 60 - shed.x),
      min(shed.y + shed.depth + 60 - other.y, other.y + other.depth + 60 - shed.y),
    )

  Finding {
    rule: :gap(index),
    measured: shed.walls().gap_to(site.buildings[index].walls()) * 10,
    limit: zoning.building_gap * 10,
  }
}
