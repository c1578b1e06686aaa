// What the employer has to be told, and by when.
import json { Json }
import ./days { Day }
import ./planner { Plan }
import ./policy { Kind }
import ./schedule { runs }

pub const grace_days = 7

// A notice is due some days before its leave starts, or after it if `days_before` is negative. The
// one with no leave is counted from the return to work.
pub table Notice | leave: Kind? | days_before: Int | title: Str {
  prenatal       | :prenatal    | 30               | "Ask your manager for prenatal leave"
  recovery       | :recovery    | 21               | "Send HR a doctor's note for recovery leave"
  disability     | :disability  | -14              | "Claim your disability pay"
  bonding        | :bonding     | 28               | "Ask your manager for bonding leave"
  family         | :family      | 30               | "Apply to HR for family leave"
  vacation       | :vacation    | 14               | "Book your vacation days"
  going_back     | none         | 14               | "Confirm your first day back"
}

pub Notice is Json

// What a deadline was counted from.
pub type Basis = due_date | hire_date | birth_date | grace

// `covers` has the days that the notice is given for, in order.
pub data Deadline { key notice: Notice, day: Day, basis: Basis, covers: List<Day> }

// The notices that `plan` needs, soonest first. `expected` is the plan for the due date.
pub fn deadlines(expected: Plan, plan: Plan) -> List<Deadline> {
  claim every deadline in result {
    deadline.notice.is_for(deadline.covers, if deadline.day < plan.birth { expected } else { plan })
  }

  // The return is only ever confirmed for the plan's own day, and a notice that can wait until the
  // due date is only given for the days that are really taken.
  claim every deadline in result {
    if deadline.notice == :going_back or deadline.day >= plan.ledger.answers.due {
      deadline.notice.is_for(deadline.covers, plan)
    }
  }

  // Nobody is told to confirm their first day back once it has passed.
  claim every deadline in result {
    if deadline.notice == :going_back { deadline.day <= plan.back_at_work() }
  }

  Notice.all.filter_map(notice => notice.deadline(expected, plan)).sorted_by(it => it.day)
}

// Returns none if the plan doesn't need this notice.
fn Notice.deadline(self, expected: Plan, plan: Plan) -> Deadline? {
  // A birth never makes anyone late. A deadline is either one that they already had, or it's at
  // least a week away, and it's put off for no longer than that needs.
  spec answers = plan.ledger.answers
  spec first_known = min(answers.due, plan.birth)
  claim if result is some(deadline)
      and @day_in(expected) returns planned
      and @day_in(plan) returns real {
    real is some(actual)
      and deadline.day
        == if planned is some(day)
            and day < first_known
            and answers.hired < first_known
            and (self != :going_back or plan.back_at_work() == expected.back_at_work()) {
              max(day, answers.hired)
            } else {
              max(actual, plan.birth + 7)
            }
  }

  actual = try @day_in(plan)
  if self == :going_back { return return_deadline(actual, expected, plan) }
  @by_due_date(expected, plan) else @by_birth(actual, plan)
}

fn return_deadline(actual: Day, expected: Plan, plan: Plan) -> Deadline? {
  // A return that the birth has moved has to be confirmed afresh.
  back = plan.back_at_work()
  if back == expected.back_at_work()
      and Notice.going_back.by_due_date(expected, plan) is some(kept) {
    return kept
  }

  // It's too late to confirm a return that has happened, though HR still needs any other notice.
  deadline = Notice.going_back.by_birth(actual, plan)
  if deadline.day > back { none } else { deadline }
}

// Nobody knows the birth date beforehand, so a deadline that comes before both it and the due date
// goes by the due date's plan. Returns none for any other.
fn Notice.by_due_date(self, expected: Plan, plan: Plan) -> Deadline? {
  (planned, hired) = (try @day_in(expected), plan.ledger.answers.hired)
  (day, basis) = if planned < hired { (hired, Basis.hire_date) } else { (planned, Basis.due_date) }
  if day >= min(plan.ledger.answers.due, plan.birth) { return none }
  Deadline { notice: self, day, basis, covers: @covers_in(expected) }
}

// `actual` is the handbook's day for this notice in `plan`.
fn Notice.by_birth(self, actual: Day, plan: Plan) -> Deadline {
  earliest = plan.birth + grace_days
  (day, basis) = if actual < earliest {
    (earliest, Basis.grace)
  } else {
    (actual, Basis.birth_date)
  }

  Deadline { notice: self, day, basis, covers: @covers_in(plan) }
}

// These are all the days of its leave in this plan, or the day of the return, and no others.
spec fn Notice.is_for(self, days: [Day], plan: Plan) -> Bool {
  every day: Day {
    days.has(day) == match self {
      :prenatal => plan.ledger.has(day, :prenatal)
      :recovery => plan.ledger.has(day, :recovery)
      :disability => plan.ledger.has(day, :disability)
      :bonding => plan.ledger.has(day, :bonding)
      :family => plan.ledger.has(day, :family)
      :vacation => plan.ledger.has(day, :vacation)
      :going_back => day == plan.back_at_work()
    }
  }
}

// The day that the handbook gives for this notice, or none if the plan has no need of it.
fn Notice.day_in(self, plan: Plan) -> Day? {
  if not plan.has_leave() { return none }
  kind = @leave else return plan.back_at_work() - @days_before
  (try runs(plan, kind).first()).first - @days_before
}

fn Notice.covers_in(self, plan: Plan) -> List<Day> {
  claim @is_for(result, plan)

  kind = @leave else return [plan.back_at_work()]
  plan.ledger.bookings.filter(it => it.kind == kind).map(it => it.day).sorted()
}
