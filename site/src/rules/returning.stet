// Plans for a parent who sets their own return. Each is the longest plan, stopped on that day, and
// these are methods of that longest plan.
part of planner

// The longest plan only has vacation on days that nothing else covers, so those get it first. Its
// refusals carry over, and leave that's merely cut out gets none.
fn Plan.stopped_at(self, back: Day, priority: Priority) -> Plan {
  var plan = Plan { birth: @birth, ledger: @ledger.before(back, priority), refusals: @refusals }
  plan.top_up_pay()
  plan
}

// Nobody is back during recovery leave, before the birth or before their job begins.
fn Plan.earliest_return(self) -> Day {
  answers = @ledger.answers
  week = answers.workweek
  if week.first_from(@birth) < answers.hired { return week.first_from(answers.hired) }
  week.first_from(@birth + 7 * recovery_weeks(answers.role))
}

fn Plan.return_nearest(self, date: CalendarDay) -> Day {
  min(max(@ledger.answers.workweek.first_from(date), @earliest_return()), @back_at_work())
}

// A later return never costs less, so this can halve its way there. If none fits, it's the
// earliest.
fn Plan.latest_return_within(self, budget: Budget) -> Day {
  var best = @earliest_return(), too_late = @back_at_work() + 1
  while best + 1 < too_late {
    middle = best + (too_late - best) / 2
    cost = @stopped_at(middle, :budget(budget)).pay_lost()
    if whole_dollars(cost) <= budget { best = middle } else { too_late = middle }
  }

  best
}
