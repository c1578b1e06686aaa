// Plans for a parent who sets their own return. Each is the longest plan, cut short on that day.
part of planner

fn Plan.cut_near(self, date: ReturnDay) -> Plan {
  proved require @is_longest()
  claim if result.back_at_work() returns day { result.is_cut_at(self, day) }
  claim result.is_made_from(self, :return_date(date))
  claim if result.back_at_work() returns day {
    day == @return_nearest(date) and day >= @first_possible_return()
  }

  asked = @ledger.answers.workweek.first_from(date)
  (earliest, latest) = (@earliest_return(), @back_at_work())
  back = asked.clamp(earliest, latest)
  plan = @cut_at(back, :return_date(date))
  prove if plan.back_at_work() returns day { day == back }
  plan
}

// A later return never costs less, so this can halve its way to the latest that fits.
fn Plan.cut_within(self, budget: Budget) -> Plan {
  proved require @is_longest()
  claim if result.back_at_work() returns day { result.is_cut_at(self, day) }
  claim result.is_made_from(self, :budget(budget))
  claim if result.back_at_work() returns day { result.is_latest_within(budget, self, day) }

  earliest = @earliest_return()
  var back = earliest, too_late = @back_at_work() + 1
  var best = @cut_at(back, :budget(budget))
  prove not @ledger.is_off(too_late - 1)
  while back + 1 < too_late {
    decreases max(0, too_late - back)
    invariant earliest <= back and @works_no_day_before(too_late - 1)
    invariant best.is_made_from(self, :budget(budget))
    invariant best.is_cut_at(self, back)
    invariant back == earliest or best.ledger.lost_between(@birth, back) < 100 * budget + 50
    invariant @costs_at_least(100 * budget + 50, too_late)

    middle = back + (too_late - back) / 2
    day = @ledger.answers.workweek.first_from(middle)
    plan = @cut_at(day, :budget(budget))
    if whole_dollars(plan.pay_lost()) <= budget {
      back = day
      best = plan
    } else {
      too_late = middle
    }
  }

  prove if best.back_at_work() returns day { day == back }
  best
}

// Nobody is back during recovery leave, before the birth or before their job begins.
fn Plan.earliest_return(self) -> Day {
  proved require @has_recovery_leave_if_due()
  claim result == @first_possible_return() and @ledger.answers.workweek.includes(result)
  claim result >= max(@medical_end(), @ledger.answers.hired) and @works_no_day_before(result)

  answers = @ledger.answers
  week = answers.workweek
  if week.first_from(@birth) < answers.hired { return week.first_from(answers.hired) }
  week.first_from(@birth + 7 * recovery_weeks(answers.role))
}

// The longest plan only has vacation on days that nothing else covers, so those get it first. Its
// refusals carry over, and leave that's merely cut out gets none.
fn Plan.cut_at(self, back: CalendarDay, priority: Priority) -> Plan {
  proved require @is_longest() and priority.sets_return()
  proved require @ledger.answers.workweek.includes(back) and @works_no_day_before(back)
  proved require back >= max(@medical_end(), @ledger.answers.hired)
  claim result.is_made_from(self, priority)
  claim result.is_cut_at(self, back)

  var plan = Plan { birth: @birth, ledger: @ledger.before(back, priority), refusals: @refusals }
  prove every day: Day {
    plan.ledger.is_off(day) == (day < back and @ledger.is_off(day))
  }

  prove plan.tops_up_nothing() and plan.saves_vacation_for_the_baby()
  plan.top_up_pay()
  prove plan.ledger.follows_until(back, @ledger)
  proof cutting_gives_up_least(plan, self, back)
  proof cutting_keeps_medical_leave(plan, self, back)
  proof cutting_shortens_bonding_leave(plan, self, back)
  proof cutting_shortens_family_leave(plan, self, back)
  plan
}

// These hold whichever day the plan was cut on.
spec fn Plan.is_made_from(self, longest: Plan, priority: Priority) -> Bool {
  @birth == longest.birth
    and @ledger.answers == Answers { ..longest.ledger.answers, priority }
    and @keeps_fixed_promises()
}

spec fn Plan.is_cut_at(self, longest: Plan, back: Day) -> Bool {
  @is_back_on(back) and @follows(longest, back) and @keeps_promises_until(back)
}
