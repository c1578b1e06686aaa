// What stopping work early can cost: prenatal leave may run out before a late birth.
import ./days { Day }
import ./planner { Plan }

// The days that have to be worked between the last of prenatal leave and the birth, in order.
pub fn days_worked_before_birth(plan: Plan) -> List<Day> {
  taken = plan.ledger.bookings.filter(it => it.kind == :prenatal).map(it => it.day)
  last = taken.max() else return []
  plan.ledger.answers.workweek.days_between(last + 1, plan.birth)
}
