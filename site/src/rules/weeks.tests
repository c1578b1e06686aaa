import ./answers { Shift }
import ./samples { AnyParent }

test "the weeks add up to the totals, and none pays more than normal" (
  parent: AnyParent,
  shift: Shift,
) {
  answers = parent.answers()
  plan = Plan(answers, answers.due + shift)
  weeks = weeks_of(plan)
  expect weeks.sum(week => week.days_off) == schedule.totals(plan).days_off
  expect weeks.sum(week => week.normal_pay - week.pay) == schedule.totals(plan).pay_lost
  expect weeks.all(week => week.days_off > 0 and week.pay * 52 <= answers.salary * 100)
}
