// What a different birth date does to a plan.
import fields
import ./answers { Answers, Birthday, Cents, Shift, earliest_shift }
import ./days { Day }
import ./misses { miss_of }
import ./planner { Plan, Refusal }
import ./policy { Kind }
import ./prenatal { days_worked_before_birth }
import ./schedule

// The refusals in `after` of leave that `before` takes, or that only its return cuts out.
pub fn losses(before: Plan, after: Plan) -> List<Refusal> {
  answers = before.ledger.answers
  uncut = if answers.priority.sets_return() { Plan.longest(answers, before.birth) } else { before }
  taken = Kind.all.filter(kind => uncut.ledger.days_used(kind) > 0)
  taken.filter_map(kind => after.refusal(kind))
}

// A return date or a budget hides no loss or gain that "Time" would show, and adds none.
pub proof fn return_changes_no_loss(answers: Answers, birth: Birthday, other: Birthday) {
  require answers.priority.sets_return()
  claim if Plan(answers, birth) returns before
      and Plan(answers, other) returns after
      and after.back_at_work() returns _
      and Plan.longest(answers, birth) returns longest_before
      and Plan.longest(answers, other) returns longest_after {
    losses(before, after) == losses(longest_before, longest_after)
  }

  if Plan(answers, birth) returns before and Plan(answers, other) returns after {
    cutting_hides_no_loss(before, after)
  }
}

proof fn cutting_hides_no_loss(before: Plan, after: Plan) {
  require before.ledger.answers.priority.sets_return()
  claim if Plan.longest(before.ledger.answers, before.birth) returns longest {
    losses(before, after) == losses(longest, after)
  }
}

// A kind of leave is lost if the baby is this early, or any earlier.
pub data Cutoff { key kind: Kind, shift: Shift }

// The cutoffs for the due date's plan, with the nearest first.
pub fn cutoffs(expected: Plan) -> List<Cutoff> {
  answers = expected.ledger.answers
  shifts = List.filled_by(-earliest_shift, i => earliest_shift + i)
  var found = List<Cutoff>()

  // The return has no bearing on what's refused, so there's no need to search for it.
  for loss in losses(expected, Plan.longest(answers, answers.due + earliest_shift)) {
    // A later birth never has less service, so the dates that lose it all come first.
    losing = shifts.partition_point(
      shift => Plan.longest(answers, answers.due + shift).refusal(loss.kind) is not none
    )
    found.push(Cutoff { kind: loss.kind, shift: shifts[losing - 1] })
  }

  found.sorted_by(cutoff => -cutoff.shift)
}

pub data Scenario {
  shift: Shift,
  back_at_work: Day,
  days_off: Int,
  pay_lost: Cents,
  // Whether the return date or the budget can't be met.
  is_missed: Bool,
  does_prenatal_run_out: Bool,
  lost: List<Kind>,
  gained: List<Kind>,
}

pub Scenario is fields.Fields

pub fn scenario(expected: Plan, shift: Shift) -> Scenario {
  plan = Plan(expected.ledger.answers, expected.birth + shift)
  totals = schedule.totals(plan)
  Scenario {
    shift,
    back_at_work: totals.back_at_work,
    days_off: totals.days_off,
    pay_lost: totals.pay_lost,
    is_missed: miss_of(plan) is not none,
    does_prenatal_run_out: not days_worked_before_birth(plan).is_empty(),
    lost: losses(expected, plan).map(refusal => refusal.kind),
    gained: losses(plan, expected).map(refusal => refusal.kind),
  }
}
