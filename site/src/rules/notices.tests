import ./answers { Answers, Shift }
import ./samples { AnyParent, ada }

// The handbook's periods, written out again so that they share no slip with the table of notices.
fn counted_back(notice: Notice, plan: Plan) -> Day? {
  (kind, days) = match notice {
    :prenatal => (Kind.prenatal, 30)
    :recovery => (Kind.recovery, 21)
    :disability => (Kind.disability, -14)
    :bonding => (Kind.bonding, 28)
    :family => (Kind.family, 30)
    :vacation => (Kind.vacation, 14)
    :going_back if plan.ledger.bookings.is_empty() => return none
    :going_back => return plan.back_at_work() - 14
  }

  (try plan.ledger.bookings.filter(it => it.kind == kind).map(it => it.day).min()) - days
}

fn expect_handbook_days(answers: Answers, shift: Shift) {
  (expected, plan) = (Plan(answers, answers.due), Plan(answers, answers.due + shift))
  found = deadlines(expected, plan)
  for notice in Notice.all {
    is_return_moved = notice == :going_back and plan.back_at_work() != expected.back_at_work()
    due: List<Day> = match (counted_back(notice, expected), counted_back(notice, plan)) {
      (_, none) => []
      (some(planned), _)
        if max(planned, answers.hired) < min(answers.due, plan.birth) and not is_return_moved => [
          max(planned, answers.hired),
        ]
      (_, some(actual)) => [max(actual, plan.birth + 7)]
    }

    expect found.filter(it => it.notice == notice).map(it => it.day)
      == due.filter(day => notice != :going_back or day <= plan.back_at_work())
  }
}

test "each leave that's taken has one deadline, on the handbook's day" (
  parent: AnyParent,
  shift: Shift,
) {
  expect_handbook_days(parent.answers(), shift)
}

test "a leave of a few days has the handbook's deadlines, whatever day the baby comes" {
  for vacation_days in 0..=7 {
    newcomer = Answers { ..ada(), role: :other_parent, hired: ada().due - 98, vacation_days }
    for shift in -21..=21 { expect_handbook_days(newcomer, shift) }
  }
}

test "deadlines are in order, and none is before the job begins" (parent: AnyParent, shift: Shift) {
  answers = parent.answers()
  days = deadlines(Plan(answers, answers.due), Plan(answers, answers.due + shift)).map(it => it.day)
  expect days == days.sorted() and days.all(day => day >= answers.hired)
}
