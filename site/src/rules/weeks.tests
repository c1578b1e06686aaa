import ./answers { Shift }
import ./samples { AnyParent, is_past_prenatal_leave }

test "the weeks add up to the totals, and none pays more than normal" (
  parent: AnyParent,
  shift: Shift,
) {
  answers = parent.answers()
  plan = Plan(answers, answers.due + shift)
  weeks = weeks_of(plan)
  expect weeks.sum(week => week.days_off) == schedule.totals(plan).days_off
  expect weeks.sum(week => week.normal_pay - week.pay) == schedule.totals(plan).pay_lost
  expect weeks.all(week => week.pay * 52 <= answers.salary * 100)
  for week in weeks {
    worked = answers.workweek.days_between(week.monday, week.monday + 7)
    expect (week.days_off == 0)
      == worked.all(day => is_past_prenatal_leave(answers, plan.birth, day))
  }
}
