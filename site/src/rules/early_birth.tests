import ./answers { Answers, Priority }
import ./samples { AnyParent }

test "leave is lost on exactly the birth dates that its cutoff says" (
  parent: AnyParent,
  shift: Shift,
) {
  answers = parent.answers()
  expected = Plan(answers, answers.due)
  warned = cutoffs(expected).filter(cutoff => shift <= cutoff.shift).map(cutoff => cutoff.kind)
  expect scenario(expected, shift).lost == warned.sorted_by(kind => Int(kind))
}

test "no leave goes without a warning, and none that's kept is called lost" (
  parent: AnyParent,
  shift: Shift,
) {
  answers = parent.answers()
  (expected, plan) = (Plan(answers, answers.due), Plan(answers, answers.due + shift))
  expect scenario(expected, shift).lost == only_in(expected, plan)
  expect scenario(expected, shift).gained == only_in(plan, expected)
}

// A baby who comes before prenatal leave starts makes it needless, which isn't a loss. Nor is
// leave lost if it's only cut out by the return.
fn only_in(plan: Plan, other: Plan) -> List<Kind> {
  answers = other.ledger.answers
  priority = if answers.priority.sets_return() { Priority.time } else { answers.priority }
  uncut = Plan(Answers { ..answers, priority }, other.birth)
  Kind.all.filter(
    kind => kind != :prenatal
      and plan.ledger.days_used(kind) > 0
      and uncut.ledger.days_used(kind) == 0
  )
}
