// Two harms that no plan may do, worded from the parent's side. The exact promises rule them out,
// so they're proved from those here, and the planner's steps needn't mention them.
part of planner

pub proof fn no_plan_does_harm(answers: Answers, birth: Birthday) {
  claim if Plan(answers, birth) returns plan { plan.rests_for_six_weeks() }
  claim if Plan(answers, birth) returns plan and not answers.priority.sets_return() {
    plan.bonds_if_qualified_at_birth(none)
  }

  claim if Plan(answers, birth) returns plan
      and answers.priority.sets_return()
      and plan.back_at_work() returns back {
    plan.bonds_if_qualified_at_birth(back)
  }

  if Plan(answers, birth) returns plan {
    if not answers.priority.sets_return() {
      // With no return to cut it short, bonding leave is taken whole.
      bonding_follows(plan, none)
    } else if plan.back_at_work() returns back {
      bonding_follows(plan, back)
    }
  }
}

// No employee is expected at work in the six weeks after giving birth.
pub spec fn Plan.rests_for_six_weeks(self) -> Bool {
  answers = @ledger.answers
  answers.role == :other_parent or @birth < answers.hired or every day in @birth..@birth + 42 {
    if answers.workweek.includes(day) { @ledger.has(day, :recovery) }
  }
}

// Someone who already qualifies for bonding leave at the birth always gets it, unless they set a
// return that leaves no day for it.
pub spec fn Plan.bonds_if_qualified_at_birth(self, back: Day?) -> Bool {
  if back is some(day) and day == @first_possible_return() { return true }
  start = @ledger.answers.workweek.first_from(@birth)
  start - @ledger.answers.hired < 180
    or any day: Day { day >= start and @ledger.has(day, :bonding) }
}

proof fn bonding_follows(plan: Plan, back: CalendarDay?) {
  require plan.has_bonding_leave_if_due(back)
  require if back is some(day) { day >= plan.first_possible_return() }
  claim plan.bonds_if_qualified_at_birth(back)

  spec week = plan.ledger.answers.workweek
  spec first = week.first_from(plan.birth)
  spec recovered = week.first_from(plan.recovery_end())
  spec start = plan.bonding_start()
  if first >= plan.ledger.answers.hired + 180 {
    skip_free_days(week, plan.recovery_end(), start)
    prove back == recovered or plan.ledger.has(recovered, :bonding)
  }
}
