// What keeping vacation costs someone who needs it to reach bonding leave.
import ./answers { Answers, VacationDays }
import ./planner { Plan }
import ./policy { qualifying_day }

// The most days that could be kept by a plan that has bonding leave. Returns none unless this plan
// is refused it, and keeping fewer would give it some.
pub fn most_to_keep_for_bonding(plan: Plan) -> VacationDays? {
  answers = plan.ledger.answers
  refused = try plan.refusal(:bonding)
  gap = answers.workweek.days_between(refused.day, qualifying_day(answers, :bonding))
  enough = List.filled_by(max(0, answers.vacation_days - gap.size + 1), kept => kept)

  // A budget may need more than the gap does, and a return date may cut the leave out regardless.
  saving = enough.partition_point(
    kept => Plan(Answers { ..answers, vacation_kept: kept }, plan.birth).ledger.days_used(:bonding)
      > 0
  )
  VacationDays.of(saving - 1)
}
