// What stopping work early can cost: prenatal leave may run out before a late birth, or start too
// soon for a newer employee to qualify.
import ./answers { Answers, StopWork }
import ./days { Day }
import ./planner { Plan }

// The days that have to be worked between the last of prenatal leave and the birth, in order.
pub fn days_worked_before_birth(plan: Plan) -> List<Day> {
  taken = plan.ledger.bookings.filter(it => it.kind == :prenatal).map(it => it.day)
  last = taken.max() else return []
  plan.ledger.answers.workweek.days_between(last + 1, plan.birth)
}

pub data LaterStart { stop_work: StopWork, paid_days: Int }

// The earliest start that would give some prenatal leave to someone who's refused it, for the same
// birth. Returns none if it isn't refused, or if no start would help.
pub fn later_start(plan: Plan) -> LaterStart? {
  if plan.refusal(:prenatal) is none { return none }

  // A start that's no later has no more service, so it's refused too.
  for stop_work in reverse StopWork.all {
    // The return has no bearing on prenatal leave, so there's no need to search for it.
    other = Plan.longest(Answers { ..plan.ledger.answers, stop_work }, plan.birth)
    paid_days = other.ledger.days_used(:prenatal)
    if paid_days > 0 { return LaterStart { stop_work, paid_days } }
  }

  none
}
