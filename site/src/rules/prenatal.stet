// What stopping work early can cost: prenatal leave may run out before a late birth, or start too
// soon for a newer employee to qualify.
import ./answers { Answers, StopWork }
import ./days { Day }
import ./ledger { Ledger }
import ./planner { Plan }

// The days that have to be worked between the last of prenatal leave and the birth, in order.
pub fn days_worked_before_birth(plan: Plan) -> List<Day> {
  spec ledger = plan.ledger
  spec answers = plan.ledger.answers
  claim every day in result { day < plan.birth and answers.workweek.includes(day) }

  // Once prenatal leave has begun, each working day until the birth is either under it or named.
  claim if plan.has_prenatal_leave_if_due() {
    every first: Day {
      every day in first..plan.birth {
        if ledger.has(first, :prenatal) and answers.workweek.includes(day) {
          ledger.has(day, :prenatal) != result.has(day)
        }
      }
    }
  }

  // Nobody is sent back to work within five weeks of stopping. So even three weeks late, someone
  // who stops one or two weeks before the due date never is.
  claim if plan.has_prenatal_leave_if_due() and plan.birth <= answers.due + 21 {
    every day in result {
      (answers.stop_work == :four_weeks_before and day >= answers.due + 7)
        or (answers.stop_work == :three_weeks_before and day >= answers.due + 14)
    }
  }

  last = plan.ledger.last_day(:prenatal) else return []
  plan.ledger.answers.workweek.days_between(last + 1, plan.birth)
}

pub data LaterStart { stop_work: StopWork, paid_days: Int }

// The earliest of the later starts that would give some prenatal leave to someone who's refused it,
// for the same birth. Returns none if it isn't refused, or if no start would help.
pub fn later_start(plan: Plan) -> LaterStart? {
  spec chosen = plan.ledger.answers.stop_work
  claim if result is some(advice) {
    plan.refusal(:prenatal) is not none
      and is_later(advice.stop_work, chosen)
      and advice.paid_days > 0
      and advice.paid_days == days_due(plan, advice.stop_work)
  }

  // No start that would help is passed over.
  claim every other: StopWork {
    if plan.refusal(:prenatal) is not none
        and is_later(other, chosen)
        and days_due(plan, other) > 0 {
      result is some(advice) and not is_later(advice.stop_work, other)
    }
  }

  if plan.refusal(:prenatal) is none { return none }
  starts = StopWork.all.reversed()
  for i, stop_work in starts {
    invariant every other in starts[..i] {
      not is_later(other, chosen) or days_due(plan, other) == 0
    }

    if not is_later(stop_work, plan.ledger.answers.stop_work) { continue }

    // The return has no bearing on prenatal leave, so there's no need to search for it.
    longest = Plan.longest(Answers { ..plan.ledger.answers, stop_work }, plan.birth)
    paid_days = longest.ledger.days_used(:prenatal)
    prove paid_days == days_due(plan, stop_work)
    if paid_days > 0 { return LaterStart { stop_work, paid_days } }
  }

  none
}

fn is_later(start: StopWork, other: StopWork) -> Bool {
  (start.days_before_due else 0) < (other.days_before_due else 0)
}

// The days of prenatal leave that the policy gives this parent from another start.
spec fn days_due(plan: Plan, stop_work: StopWork) -> Int {
  answers = plan.ledger.answers
  days = stop_work.days_before_due else return 0
  start = answers.due - days
  if answers.role == :other_parent or answers.workweek.first_from(start) - answers.hired < 90 {
    return 0
  }

  answers.workweek.count_between(start, min(plan.birth, start + 5 * 7))
}

// Changing just that answer gives exactly the days that were promised, under any of the five
// choices.
pub proof fn advice_comes_true(plan: Plan) {
  spec answers = plan.ledger.answers
  claim if later_start(plan) returns some(advice)
      and Plan(Answers { ..answers, stop_work: advice.stop_work }, plan.birth) returns followed {
    followed.ledger.days_used(:prenatal) == advice.paid_days
  }
}

pub proof fn prenatal_leave_is_paid_in_full(ledger: Ledger, day: Day) {
  require ledger.has(day, :prenatal)
  claim ledger.bookings.sum(booking => booking.pay_on(day)) == ledger.answers.daily_pay()
}
