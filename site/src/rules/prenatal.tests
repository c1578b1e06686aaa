import ./answers { Answers, Shift, StopWork }
import ./samples { AnyParent, ada, tuesday_and_thursday, weekdays }
import ./schedule

fn expect_every_worked_day(answers: Answers, shift: Shift) {
  plan = Plan(answers, answers.due + shift)
  off = schedule.days_off(plan).map(it => it.day)
  since_stopping = answers.workweek.days_between(off.first() else plan.birth, plan.birth)
  expect days_worked_before_birth(plan) == since_stopping.filter(day => not off.has(day))
}

test "every day that's worked between stopping and the birth is named" (
  parent: AnyParent,
  shift: Shift,
) {
  expect_every_worked_day(parent.answers(), shift)
}

test "that holds for each start and each late birth" {
  (stop_work, workweek) = (each(StopWork.all), each(weekdays, tuesday_and_thursday))
  for shift in 0..=21 {
    expect_every_worked_day(Answers { ..ada(), stop_work, workweek }, shift)
  }
}
