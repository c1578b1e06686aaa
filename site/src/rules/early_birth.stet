// What a different birth date does to eligibility.
import ./planner { Plan, Refusal }
import ./policy { Kind }

// The refusals in `after` of leave that `before` takes.
pub fn losses(before: Plan, after: Plan) -> List<Refusal> {
  Kind.all.filter(kind => before.ledger.days_used(kind) > 0).filter_map(kind => after.refusal(kind))
}
