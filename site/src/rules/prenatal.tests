import ./answers { Answers, Priority, Shift, StopWork }
import ./samples { AnyParent, ada, tuesday_and_thursday, weekdays }
import ./schedule

fn expect_every_worked_day(answers: Answers, shift: Shift) {
  plan = Plan(answers, answers.due + shift)
  off = schedule.days_off(plan).map(it => it.day)
  since_stopping = answers.workweek.days_between(off.first() else plan.birth, plan.birth)
  expect days_worked_before_birth(plan) == since_stopping.filter(day => not off.has(day))
}

test "every day that's worked between stopping and the birth is named" (
  parent: AnyParent,
  shift: Shift,
) {
  expect_every_worked_day(parent.answers(), shift)
}

test "the days worked before the birth are named for each start and each late birth" {
  (stop_work, workweek) = (each(StopWork.all), each(weekdays, tuesday_and_thursday))
  for shift in 0..=21 {
    expect_every_worked_day(Answers { ..ada(), stop_work, workweek }, shift)
  }
}

// The first working day of each start, and its days of leave, counted by hand from the handbook.
fn by_hand(answers: Answers, birth: Day, weeks: Int) -> (Day, Int) {
  from = answers.due - 7 * weeks
  days = answers.workweek.days_between(from, from + 35)
  (days[0], days.count(day => day < birth))
}

fn expect_right_advice(answers: Answers, shift: Shift) {
  birth = answers.due + shift
  starts: List<(StopWork, Int)> = [
    (:four_weeks_before, 4), (:three_weeks_before, 3), (:two_weeks_before, 2),
    (:one_week_before, 1),
  ]
  var is_refused = false, expected: LaterStart? = none
  for (stop_work, weeks) in starts {
    (first, paid_days) = by_hand(answers, birth, weeks)
    qualifies = first - answers.hired >= 90
    if is_refused and qualifies and paid_days > 0 and expected is none {
      expected = LaterStart { stop_work, paid_days }
    }

    if stop_work == answers.stop_work {
      is_refused = answers.role != :other_parent and not qualifies
    }
  }

  expect later_start(Plan(answers, birth)) == expected
  advice = expected else return
  followed = Plan(Answers { ..answers, stop_work: advice.stop_work }, birth)
  expect schedule.days_off(followed).filter(off => off.day < birth).map(off => off.pay)
    == List.filled(advice.paid_days, answers.daily_pay())
}

type NewService = Int where 85 <= it <= 120
type NearDue = Int where -30 <= it <= 21

test "the advice to stop later names the earliest start that helps, and its paid days" (
  parent: AnyParent,
  service: NewService,
  shift: NearDue,
) {
  expect_right_advice(parent.answers(), shift)
  expect_right_advice(Answers { ..parent.answers(), hired: parent.answers().due - service }, shift)
}

test "the advice to stop later is right for each day of service, with an early or a late birth" {
  set_time_limit(120s)
  parent = Answers {
    ..ada(),
    stop_work: each(StopWork.all),
    workweek: each(weekdays, tuesday_and_thursday),
    priority: each(Priority.time, :return_date(ada().due - 30)),
  }

  for service in 95..=119 {
    for shift in [-21, -20, -7, -6, 0, 21] {
      expect_right_advice(Answers { ..parent, hired: parent.due - service }, shift)
    }
  }
}
