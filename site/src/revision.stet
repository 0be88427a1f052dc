// One version of a plan, as it's saved and undone.
//
// A change can do more than it names: a new size can slide the shed, eaves can push the ridge up,
// and a turn can meet a fence. So that a slip leaves none of that behind, each of a row of changes
// of one kind is applied to the plan that the row began with. Any other change begins a new row.
import ./edit_promises { stays_where_measured }
import ./editing
import ./measures { Least, Measure, is_on, value_of }
import ./placing { slid_onto_lot, with_lot }
import ./plan { LotSide, Plan }
import ./reshaping { turns }

type Quarters = Int where 0 <= it < 4
type Row = lot_sizes | numbers(Measure) | turns(Quarters)

pub type Revision { pub readonly plan: Plan, row: Row?, row_start: Plan }
  // The changes on the way have left no trace.
  claim match @row {
    none => @plan == @row_start
    some(:lot_sizes) => @plan == with_lot(@row_start, @plan.site.lot)
    some(:numbers(measure)) => is_on(@row_start, measure)
      and is_on(@plan, measure)
      and measures.allows(@row_start, measure, value_of(@plan, measure))
      and @plan == editing.with_value(@row_start, measure, value_of(@plan, measure))
    some(:turns(quarters)) => @plan == turned_by(@row_start, quarters)
  }

pub fn Revision.new(plan: Plan) -> Revision {
  claim result.plan == plan and result.row is none

  Revision { plan, row: none, row_start: plan }
}

fn row_of(measure: Measure) -> Row {
  if measure is :lot_width | :lot_depth { :lot_sizes } else { :numbers(measure) }
}

// The plan that a number in this field is applied to.
fn Revision.start_for(self, measure: Measure) -> read Plan {
  if @row == some(row_of(measure)) { @row_start } else { @plan }
}

// What a field had when its row began can be typed back, even if it's outside the field's range.
pub fn Revision.allows(self, measure: Measure, value: Int) -> Bool {
  claim if is_on(@plan, measure) and measures.allows(@plan, measure, value) { result }

  measures.allows(@start_for(measure), measure, value)
}

pub fn Revision.with_value(self, measure: Measure, value: Int) -> Revision {
  require is_on(@plan, measure) and @allows(measure, value)
  claim never panics

  claim value_of(result.plan, measure) == value
  claim result.row == some(row_of(measure)) and result.row_start == @start_for(measure)
  claim if measure is :lot_width | :lot_depth {
    result.plan.site == editing.with_value(@plan, measure, value).site
      and result.plan.site.buildings == @plan.site.buildings
      and result.plan.needs == @plan.needs
  } else {
    result.plan == editing.with_value(@start_for(measure), measure, value)
  }

  (row, row_start) = (row_of(measure), @start_for(measure))
  plan = if row == :lot_sizes {
    with_lot(row_start, editing.with_value(@plan, measure, value).site.lot)
  } else {
    editing.with_value(row_start, measure, value)
  }

  Revision { plan, row, row_start }
}

// A need changes nothing but itself, so clearing one has nothing to take back, and needs no row.
pub fn Revision.with_blank(self, least: Least) -> Revision {
  claim measures.is_blank(result.plan, :least(least)) and result.row is none
  claim result.plan == editing.with_least(@plan, least, none)

  Revision(editing.with_least(@plan, least, none))
}

// A quarter turn clockwise.
pub fn Revision.turned(self) -> Revision {
  claim result.plan.site == @plan.site and result.plan.needs == @plan.needs
  claim result.plan.shed.roof.facing == @plan.shed.roof.facing.turned()
  claim result.plan.shed.width == @plan.shed.depth and result.plan.shed.depth == @plan.shed.width

  (quarters, row_start) = if @row is some(:turns(so_far)) {
    ((so_far + 1) % 4, @row_start)
  } else {
    (1, @plan)
  }

  Revision { plan: turned_by(row_start, quarters), row: some(:turns(quarters)), row_start }
}

fn turned_by(start: Plan, quarters: Quarters) -> Plan {
  if quarters == 0 { return start }
  shed = turns(start.shed)[quarters - 1]
  slid_onto_lot(Plan { ..start, shed }, :shed, shed.walls())
}

// Wherever she is in a row, a slip that she corrects at once costs her nothing.
pub proof fn a_corrected_number_changes_nothing(before: Revision, measure: Measure, slip: Int) {
  require is_on(before.plan, measure) and before.allows(measure, slip)
  require not measures.is_blank(before.plan, measure)

  spec slipped = before.with_value(measure, slip)
  spec was = value_of(before.plan, measure)
  claim slipped.allows(measure, was) and slipped.with_value(measure, was).plan == before.plan
}

// A number that's typed over leaves no trace, on what the field accepts or on the plan.
pub proof fn only_the_last_number_counts(
  before: Revision,
  measure: Measure,
  first: Int,
  last: Int,
) {
  require is_on(before.plan, measure) and before.allows(measure, first)

  spec between = before.with_value(measure, first)
  claim between.allows(measure, last) == before.allows(measure, last)
  claim if before.allows(measure, last) {
    between.with_value(measure, last).plan == before.with_value(measure, last).plan
  }
}

pub proof fn the_lots_sizes_share_a_row(before: Revision, width: LotSide, depth: LotSide) {
  spec lot = before.plan.site.lot
  spec slipped = before.with_value(:lot_width, width).with_value(:lot_depth, depth)
  claim slipped.with_value(:lot_width, lot.width).with_value(:lot_depth, lot.depth).plan
    == before.plan
}

// Going back to the start of a row never takes back what she typed in another field.
pub proof fn another_field_ends_the_row(
  before: Revision,
  measure: Measure,
  value: Int,
  other: Measure,
  next: Int,
) {
  require is_on(before.plan, measure) and before.allows(measure, value)
  require other != measure
    and not (measure is :lot_width | :lot_depth and other is :lot_width | :lot_depth)

  spec between = before.with_value(measure, value)
  claim if is_on(between.plan, other) and measures.allows(between.plan, other, next) {
    between.with_value(other, next).plan == editing.with_value(between.plan, other, next)
  }
}

// Even within a row, where it's applied to an earlier plan, a size moves nothing but the shed.
pub proof fn a_size_moves_no_building_or_patch(before: Revision, measure: Measure, size: Int) {
  require measure is :lot_width | :lot_depth | :width(_) | :depth(_)
  require is_on(before.plan, measure) and before.allows(measure, size)
  claim stays_where_measured(before.plan, before.with_value(measure, size).plan)
}

pub proof fn four_turns_change_nothing(before: Revision) {
  claim before.turned().turned().turned().turned().plan == before.plan
}
