// The proofs about a plan that's cut short by a return date or a budget.
part of planner

// If any return date's plan fits a budget, then the budget's own plan fits, and is back no sooner.
pub proof fn no_date_beats_a_budget(
  by_date: Plan,
  by_budget: Plan,
  date: ReturnDay,
  budget: Budget,
) {
  spec answers = by_budget.ledger.answers
  spec dated = Answers { ..answers, priority: :return_date(date) }
  spec birth = by_budget.birth

  require answers.priority == :budget(budget)
  require Plan(answers, birth) returns _ and identical(by_budget, Plan(answers, birth))
  require Plan(dated, birth) returns _ and identical(by_date, Plan(dated, birth))
  require by_date.back_at_work() returns _ and by_budget.back_at_work() returns _
  require by_date.pay_lost() returns _ and by_budget.pay_lost() returns _
  require by_date.pay_lost() < 100 * budget + 50

  claim by_budget.pay_lost() < 100 * budget + 50
  claim by_budget.back_at_work() >= by_date.back_at_work()

  spec asked = by_date.back_at_work()
  spec given = by_budget.back_at_work()
  spec longest = Plan.longest(answers, birth)
  prove by_date.follows(longest, asked) and by_budget.follows(longest, given)
  prove by_budget.is_latest_within(budget, longest, given)
  prove by_date.is_back_on(asked) and by_budget.is_back_on(given)
  prove longest.works_no_day_before(asked) and longest.works_no_day_before(given)
}

proof fn cutting_gives_up_least(plan: Plan, longest: Plan, back: CalendarDay) {
  require plan.birth == longest.birth and plan.ledger.follows_until(back, longest.ledger)
  require plan.birth <= back and plan.saves_vacation_for_the_baby()
  require plan.ledger.tops_up_worst_days_from(plan.birth)
  claim longest.costs_at_least(plan.ledger.lost_between(plan.birth, back), back)

  prove every other: Ledger {
    every later: Day {
      if later >= back and other.follows_until(later, longest.ledger) {
        other.lost_between(plan.birth, later) >= plan.ledger.lost_between(plan.birth, back)
      }
    }
  } by {
    nothing_is_lost_at_work(plan.ledger, plan.birth, back, later)
    topping_up_is_best(plan.ledger, other, longest.ledger, plan.birth, back, later)
  }
}

proof fn block_is_cut(
  plan: Plan,
  longest: Plan,
  back: CalendarDay,
  from: Day,
  until: Day,
  kind: Kind,
) {
  require kind != :vacation and plan.ledger.follows_until(back, longest.ledger)
  claim if longest.ledger.has_exactly(from, until, kind) {
    plan.ledger.has_exactly(from, min(until, back), kind)
  }

  claim if longest.ledger.has_none(kind) { plan.ledger.has_none(kind) }

  // Its days are plain from the cut, and its charge follows from its days.
  if longest.ledger.has_exactly(from, until, kind) {
    charged_for_each_day(plan.ledger, from, min(until, back), kind)
  }

  if longest.ledger.has_none(kind) { charged_for_each_day(plan.ledger, from, from, kind) }
}

proof fn cutting_keeps_medical_leave(plan: Plan, longest: Plan, back: CalendarDay) {
  require plan.birth == longest.birth and plan.ledger.follows_until(back, longest.ledger)
  require back >= longest.medical_end()
  claim if longest.has_prenatal_leave_if_due() { plan.has_prenatal_leave_if_due() }
  claim if longest.has_recovery_leave_if_due() { plan.has_recovery_leave_if_due() }
  claim if longest.has_disability_pay_if_due() { plan.has_disability_pay_if_due() }

  spec start = plan.ledger.answers.due - (plan.ledger.answers.stop_work.days_before_due else 0)
  block_is_cut(plan, longest, back, start, min(plan.birth, start + 5 * 7), :prenatal)
  block_is_cut(plan, longest, back, plan.birth, plan.recovery_end(), :recovery)
  block_is_cut(plan, longest, back, plan.birth + 7, plan.recovery_end(), :disability)
}

proof fn cutting_shortens_bonding_leave(plan: Plan, longest: Plan, back: CalendarDay) {
  require plan.birth == longest.birth and plan.ledger.follows_until(back, longest.ledger)
  require back >= longest.medical_end() and longest.tops_up_nothing()
  require longest.ledger.answers.workweek.includes(back)
  require longest.has_bonding_leave_if_due(none) and longest.has_vacation_until_bonding(none)
  claim plan.has_bonding_leave_if_due(back)
  claim plan.has_vacation_until_bonding(back)

  spec start = longest.bonding_start()
  spec weeks = bonding_weeks(longest.ledger.answers)
  block_is_cut(plan, longest, back, start, start + 7 * weeks, :bonding)
}

proof fn cutting_shortens_family_leave(plan: Plan, longest: Plan, back: CalendarDay) {
  require plan.birth == longest.birth and plan.ledger.follows_until(back, longest.ledger)
  require longest.ledger.answers.priority == :time and longest.has_family_leave_if_due(none)
  require longest.charges_family_leave_for_each_day_off()
  claim plan.has_family_leave_if_due(back) and plan.charges_family_leave_for_each_day_off()

  block_is_cut(plan, longest, back, plan.birth, plan.birth + 20 * 7, :family)
}
