// What the employer has to be told, and by when.
import json { Json }
import ./days { Day }
import ./planner { Plan }
import ./policy { Kind }
import ./schedule { runs }

pub const grace_days = 7

// A notice is due some days before its leave starts, or after it if `days_before` is negative. The
// one with no leave is counted from the return to work.
pub table Notice | leave: Kind? | days_before: Int | title: Str {
  prenatal       | :prenatal    | 30               | "Ask your manager for prenatal leave"
  recovery       | :recovery    | 21               | "Send HR a doctor's note for recovery leave"
  disability     | :disability  | -14              | "Claim your disability pay"
  bonding        | :bonding     | 28               | "Ask your manager for bonding leave"
  family         | :family      | 30               | "Apply to HR for family leave"
  vacation       | :vacation    | 14               | "Book your vacation days"
  going_back     | none         | 14               | "Confirm your first day back"
}

pub Notice is Json

// What a deadline was counted from.
pub type Basis = due_date | hire_date | birth_date | grace

// `covers` has the days that the notice is given for, in order.
pub data Deadline { key notice: Notice, day: Day, basis: Basis, covers: List<Day> }

// The notices that `plan` needs, soonest first. `expected` is the plan for the due date.
pub fn deadlines(expected: Plan, plan: Plan) -> List<Deadline> {
  claim every deadline in result {
    deadline.notice.is_for(deadline.covers, if deadline.day < plan.birth { expected } else { plan })
  }

  // The return is only ever confirmed for the plan's own day, and a notice that can wait until the
  // due date is only given for the days that are really taken.
  claim every deadline in result {
    if deadline.notice == :going_back or deadline.day >= plan.ledger.answers.due {
      deadline.notice.is_for(deadline.covers, plan)
    }
  }

  // Nobody is told to confirm their first day back once it has passed.
  claim every deadline in result {
    if deadline.notice == :going_back { deadline.day <= plan.back_at_work() }
  }

  (due, hired) = (plan.ledger.answers.due, plan.ledger.answers.hired)
  var found = List<Deadline>()
  for notice in Notice.all {
    invariant every it in found {
      it.notice.is_for(it.covers, if it.day < plan.birth { expected } else { plan })
    }

    actual = notice.day_in(plan) else continue

    // A return that the birth has moved has to be confirmed afresh.
    is_return_moved = notice == :going_back and plan.back_at_work() != expected.back_at_work()
    planned = if is_return_moved { none } else { notice.day_in(expected) }
    (day, basis) = settle(planned, actual, due, plan.birth, hired)

    // It's too late to confirm a return that has happened, but HR still needs the other notices.
    if notice == :going_back and day > plan.back_at_work() { continue }
    covers = notice.covers_in(if day < plan.birth { expected } else { plan })
    found.push(Deadline { notice, day, basis, covers })
  }

  found.sorted_by(deadline => deadline.day)
}

// These are all the days of its leave in this plan, or the day of the return, and no others.
spec fn Notice.is_for(self, days: [Day], plan: Plan) -> Bool {
  every day: Day {
    days.has(day) == match self {
      :prenatal => plan.ledger.has(day, :prenatal)
      :recovery => plan.ledger.has(day, :recovery)
      :disability => plan.ledger.has(day, :disability)
      :bonding => plan.ledger.has(day, :bonding)
      :family => plan.ledger.has(day, :family)
      :vacation => plan.ledger.has(day, :vacation)
      :going_back => day == plan.back_at_work()
    }
  }
}

fn Notice.day_in(self, plan: Plan) -> Day? {
  if plan.ledger.bookings.is_empty() { return none }
  kind = @leave else return plan.back_at_work() - @days_before
  (try runs(plan, kind).first()).first - @days_before
}

fn Notice.covers_in(self, plan: Plan) -> List<Day> {
  claim @is_for(result, plan)

  kind = @leave else return [plan.back_at_work()]
  plan.ledger.bookings.filter(it => it.kind == kind).map(it => it.day).sorted()
}

// Nobody knows the birth date beforehand, so a deadline that comes before both it and the due date
// goes by the due date.
fn settle(planned: Day?, actual: Day, due: Day, birth: Day, hired: Day) -> (Day, Basis) {
  // A birth never makes anyone late. A deadline is either one that they already had, or it's at
  // least a week away.
  claim result.0 >= birth + 7 or (planned is some(day) and result.0 == max(day, hired))

  // Nor is a deadline put off for longer than that needs.
  claim result.0
    == if planned is some(day) and day < birth and day < due and hired < birth and hired < due {
      max(day, hired)
    } else {
      max(actual, birth + 7)
    }

  if planned is some(day) and max(day, hired) < min(due, birth) {
    return if day < hired { (hired, :hire_date) } else { (day, :due_date) }
  }

  if actual < birth + grace_days { (birth + grace_days, :grace) } else { (actual, :birth_date) }
}
