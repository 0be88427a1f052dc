// The reasons for a verdict: each measurement that the rules take, beside its limit.
import ./geometry { Side }
import ./plan { Building, Level, Lot, Shed, Site }
import ./promises { roofed_squares }
import ./zoning { roof_distance_mm }

// A height is judged by the boundary that's nearest to it. A gap has its building's place in the
// list.
pub type Rule = setback(Side) | height(Level, Side) | coverage | gap(Int)

// Lengths are in millimetres and areas in square centimetres, so nothing here has been rounded.
pub data Finding { rule: Rule, measured: Int, limit: Int }

fn Rule.is_minimum(self) -> Bool { self is :setback(_) | :gap(_) }

pub fn Finding.passes(self) -> Bool {
  if @rule.is_minimum() { @measured >= @limit } else { @measured <= @limit }
}

// How far the limit is missed. If this is negative, it's the room that's left.
pub fn Finding.miss(self) -> Int {
  claim (result <= 0) == @passes()

  if @rule.is_minimum() { @limit - @measured } else { @measured - @limit }
}

pub fn all_pass(list: [Finding]) -> Bool { list.all(it => it.passes()) }

pub fn findings(site: Site, shed: Shed) -> List<Finding> {
  claim never panics except ["deep recursion"]
  claim terminates

  // A permit is never called for without a reason, nor waived despite one.
  claim all_pass(result) == zoning.is_exempt(site, shed)
  claim every finding in result { is_exact(site, shed, finding) }

  // Each check is there once, so one failure never hides another.
  spec levels = if shed.roof.shape == :flat { 1 } else { 2 }
  claim result.size == 4 + levels + 1 + site.buildings.size
  claim every side: Side { result[Int(side)].rule == :setback(side) }
  claim result[4].rule is :height(:eaves, _)
  claim if levels == 2 { result[5].rule is :height(:peak, _) }
  claim result[4 + levels].rule == :coverage
  claim every index in 0..site.buildings.size { result[5 + levels + index].rule == :gap(index) }

  setback_findings(site.lot, shed)
    + height_findings(site.lot, shed)
    + [coverage_finding(site, shed)]
    + gap_findings(site, shed)
}

// The measurement, the limit and the miss that a finding has to show, from the numbers in the plan.
spec fn is_exact(site: Site, shed: Shed, finding: Finding) -> Bool {
  (lot, measured, limit, miss) = (site.lot, finding.measured, finding.limit, finding.miss())
  match finding.rule {
    :setback(side) => {
      (distance, needed) = match side {
        :front => (shed.y, 600)
        :left => (shed.x, if lot.has_left_street { 300 } else { 100 })
        :right => (lot.width - shed.x - shed.width, if lot.has_right_street { 300 } else { 100 })
        :rear => (lot.depth - shed.y - shed.depth, if lot.has_rear_street { 300 } else { 100 })
      }

      measured == 10 * distance and limit == 10 * needed and miss == limit - measured
    }
    :height(level, side) => measured == mm_high(shed, level)
      and limit * 10 == tenths_allowed(lot, shed, level, side)
      and miss == measured - limit
      and every other: Side {
        roof_distance_mm(lot, shed, level, side) <= roof_distance_mm(lot, shed, level, other)
      }
    :coverage => measured == roofed_squares(site, shed)
      and limit * 100 <= lot.width * lot.depth * 35 < (limit + 1) * 100
      and miss == measured - limit
    :gap(index) => 0 <= index < site.buildings.size
      and miss == 10 * shortest_slide(shed, site.buildings[index])
      and limit == 600
      and miss == limit - measured
  }
}

spec fn mm_high(shed: Shed, level: Level) -> Int {
  10 * if level == :peak and shed.roof.shape != :flat { shed.roof.peak } else { shed.roof.eaves }
}

// The shortest slide to the left, right, front or rear that opens the gap to a building.
spec fn shortest_slide(shed: Shed, other: Building) -> Int {
  min(
    min(shed.x + shed.width + 60 - other.x, other.x + other.width + 60 - shed.x),
    min(shed.y + shed.depth + 60 - other.y, other.y + other.depth + 60 - shed.y),
  )
}

pub fn setback_findings(lot: Lot, shed: Shed) -> List<Finding> {
  claim all_pass(result) == every side: Side { zoning.keeps_setback(lot, shed, side) }

  Side.all.map(side => setback_finding(lot, shed, side))
}

pub fn height_findings(lot: Lot, shed: Shed) -> List<Finding> {
  claim all_pass(result) == every side: Side { zoning.keeps_height(lot, shed, side) }

  eaves = height_finding(lot, shed, :eaves)
  if shed.roof.shape == :flat { [eaves] } else { [eaves, height_finding(lot, shed, :peak)] }
}

pub fn gap_findings(site: Site, shed: Shed) -> List<Finding> {
  claim all_pass(result) == site.buildings.all(building => zoning.keeps_gap(building, shed))

  List.filled_by(site.buildings.size, index => gap_finding(site, shed, index))
}

pub fn setback_finding(lot: Lot, shed: Shed, side: Side) -> Finding {
  spec needed = if side == :front { 600 } else if lot.has_street(side) { 300 } else { 100 }
  claim result.miss()
    == 10 * match side {
      :front => needed - shed.y
      :left => needed - shed.x
      :rear => shed.y + shed.depth + needed - lot.depth
      :right => shed.x + shed.width + needed - lot.width
    }

  Finding {
    rule: :setback(side),
    measured: zoning.wall_distance(lot, shed, side) * 10,
    limit: zoning.setback(lot, side) * 10,
  }
}

pub fn height_finding(lot: Lot, shed: Shed, level: Level) -> Finding {
  // Coming down by the miss is enough for every boundary, and any less isn't.
  spec lowered = mm_high(shed, level) - result.miss()
  claim every side: Side { lowered * 10 <= tenths_allowed(lot, shed, level, side) }
  claim any side: Side { lowered * 10 == tenths_allowed(lot, shed, level, side) }

  nearest = nearest_side(lot, shed, level)
  Finding {
    rule: :height(level, nearest),
    measured: shed.roof.height(level) * 10,
    limit: zoning.height_limit_mm(roof_distance_mm(lot, shed, level, nearest)),
  }
}

// How far a level is over the sloping limit that rises from one boundary, if it is. Where that has
// reached the cap, the boundary isn't to blame.
pub fn miss_beside(lot: Lot, shed: Shed, level: Level, side: Side) -> Int? {
  spec allowed = tenths_allowed(lot, shed, level, side)
  claim (result is not none) == (allowed < 40_000 and allowed < mm_high(shed, level) * 10)
  claim if result is some(miss) { (mm_high(shed, level) - miss) * 10 == allowed }

  limit = zoning.height_limit_mm(roof_distance_mm(lot, shed, level, side))
  miss = shed.roof.height(level) * 10 - limit
  if miss > 0 and limit < zoning.height_cap * 10 { miss } else { none }
}

// How far a level is over the cap, if it is. No move helps with that.
pub fn miss_at_cap(shed: Shed, level: Level) -> Int? {
  claim (result is not none) == (mm_high(shed, level) > 4000)
  claim if result is some(miss) { mm_high(shed, level) - miss == 4000 }

  over = shed.roof.height(level) - zoning.height_cap
  if over > 0 { over * 10 } else { none }
}

// The height limit in tenths of a millimetre, which takes no division.
spec fn tenths_allowed(lot: Lot, shed: Shed, level: Level, side: Side) -> Int {
  min(40_000, 24_000 + 4 * roof_distance_mm(lot, shed, level, side))
}

fn nearest_side(lot: Lot, shed: Shed, level: Level) -> Side {
  nearest = Side.all.min_by(side => roof_distance_mm(lot, shed, level, side))
  nearest else panic("a lot has four sides")
}

pub fn coverage_finding(site: Site, shed: Shed) -> Finding {
  // Uncovering that many square centimetres is enough, and one fewer isn't.
  spec kept = roofed_squares(site, shed) - result.miss()
  claim kept * 100 <= site.lot.width * site.lot.depth * 35 < (kept + 1) * 100

  proof promises.every_roof_counts_in_full(site, shed)
  Finding {
    rule: :coverage,
    measured: zoning.ground_covered(site, shed),
    limit: zoning.coverage_limit(site.lot),
  }
}

fn gap_finding(site: Site, shed: Shed, index: Int) -> Finding {
  require 0 <= index < site.buildings.size

  claim result.miss() == 10 * shortest_slide(shed, site.buildings[index])

  Finding {
    rule: :gap(index),
    measured: shed.walls().gap_to(site.buildings[index].walls()) * 10,
    limit: zoning.building_gap * 10,
  }
}
