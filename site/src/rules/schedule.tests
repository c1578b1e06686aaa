import ./answers { Shift }
import ./samples { AnyParent, ada, day }

test "the totals count a day once, however many kinds of leave cover it" {
  expect totals(Plan(ada(), ada().due)) == Totals {
    first_day: day("2027-05-24"),
    back_at_work: day("2027-11-10"),
    days_off: 10 + 100 + 12,
    pay: 22 * 30_000 + 25 * 18_000 + 40 * 24_000,
    pay_lost: 35 * 30_000 + 25 * 12_000 + 40 * 6_000,
  }
}

test "the stages say just what the ledger does" (parent: AnyParent, shift: Shift) {
  answers = parent.answers()
  plan = Plan(answers, answers.due + shift)
  expect stages(plan).sum(stage => stage.days * stage.kinds.size) == plan.ledger.bookings.size
  for stage in stages(plan) {
    days = answers.workweek.days_between(stage.first, stage.last + 1)
    expect days.size == stage.days
    for date in days {
      expect plan.ledger.pay_on(date) == stage.daily_pay
      expect Kind.all.filter(kind => plan.ledger.has(date, kind)) == stage.kinds
    }
  }
}

test "a kind's runs cover its days and no others" (parent: AnyParent, shift: Shift) {
  answers = parent.answers()
  plan = Plan(answers, answers.due + shift)
  for kind in Kind.all {
    covered =
      runs(plan, kind).flat_map(run => answers.workweek.days_between(run.first, run.last + 1))
    expect covered == plan.ledger.bookings.filter(it => it.kind == kind).map(it => it.day).sorted()
    expect runs(plan, kind).sum(run => run.days) == covered.size
  }
}
