// How a partner's leave fits around the plan, and when nobody is at home any longer.
import ./days { Day, Span }
import ./planner { Plan }

// A partner takes some weeks from the birth, and some more from the day that you're back. If the
// first lot isn't over by then, the second follows it.
pub fn partner_leave(plan: Plan) -> List<Span> {
  answers = plan.ledger.answers
  if answers.partner == :nobody { return [] }
  at_birth = Span { from: plan.birth, until: plan.birth + 7 * answers.partner_weeks_at_birth }
  handover = max(at_birth.until, plan.back_at_work())
  afterward = Span { from: handover, until: handover + 7 * answers.partner_weeks_after }
  [at_birth, afterward].filter(span => span.from < span.until)
}

// Your first day at work with no partner on leave.
pub fn childcare_start(plan: Plan) -> Day {
  partner_is_back = partner_leave(plan).last()?.until else plan.birth
  plan.ledger.answers.workweek.first_from(max(partner_is_back, plan.back_at_work()))
}
