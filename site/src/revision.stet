// One version of a plan, as it's saved and undone.
//
// Which boundaries are nearest to the shed depends on the lot's size, so a slip in that size could
// send it to the wrong one. Each of a row of new sizes is therefore applied to the plan that the
// row began with. Any other change begins a new row.
import ./editing { Measure, allows, is_on, value_of, with_lot }
import ./plan { Plan }

pub type Revision { pub readonly plan: Plan, row_start: Plan }
  // The sizes on the way have left no trace.
  claim @plan == with_lot(@row_start, @plan.site.lot)

pub fn Revision.new(plan: Plan) -> Revision {
  claim result.plan == plan and result.row_start == plan

  Revision { plan, row_start: plan }
}

pub fn Revision.with_value(self, measure: Measure, value: Int) -> Revision {
  require is_on(@plan, measure) and allows(@plan, measure, value)
  claim never panics

  spec alone = editing.with_value(@plan, measure, value)
  claim if measure is :lot_width | :lot_depth {
    result.row_start == @row_start
      and result.plan.site == alone.site
      and result.plan.site.buildings == @plan.site.buildings
      and result.plan.needs == @plan.needs
  } else {
    result.plan == alone and result.row_start == alone
  }

  changed = editing.with_value(@plan, measure, value)
  if measure is not :lot_width | :lot_depth { return Revision(changed) }
  Revision { plan: with_lot(@row_start, changed.site.lot), row_start: @row_start }
}

// Wherever she is in a row, a slip that she corrects at once costs her nothing.
pub proof fn a_corrected_number_changes_nothing(before: Revision, measure: Measure, slip: Int) {
  require is_on(before.plan, measure) and allows(before.plan, measure, slip)
  require not editing.is_blank(before.plan, measure)
  spec slipped = before.with_value(measure, slip)
  spec was = value_of(before.plan, measure)
  claim allows(slipped.plan, measure, was) and slipped.with_value(measure, was).plan == before.plan
}

// A number that's typed over leaves no trace, on what the field accepts or on the plan.
pub proof fn only_the_last_number_counts(before: Revision, measure: Measure, first: Int, last: Int) {
  require is_on(before.plan, measure) and allows(before.plan, measure, first)
  spec between = before.with_value(measure, first)
  claim allows(between.plan, measure, last) == allows(before.plan, measure, last)
  claim if allows(before.plan, measure, last) {
    between.with_value(measure, last).plan == before.with_value(measure, last).plan
  }
}
