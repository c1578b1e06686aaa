import ./answers { Answers, Priority, Role }
import ./samples { AnyParent, ada }

test "leave is lost on exactly the birth dates that its cutoff says" (
  parent: AnyParent,
  shift: Shift,
) {
  answers = parent.answers()
  expected = Plan(answers, answers.due)
  warned = cutoffs(expected).filter(cutoff => shift <= cutoff.shift).map(cutoff => cutoff.kind)
  expect scenario(expected, shift).lost == warned.sorted_by(kind => Int(kind))
}

test "no leave goes without a warning, and none that's kept is called lost" (
  parent: AnyParent,
  shift: Shift,
) {
  answers = parent.answers()
  (expected, plan) = (Plan(answers, answers.due), Plan(answers, answers.due + shift))
  expect scenario(expected, shift).lost == only_in(expected, plan)
  expect scenario(expected, shift).gained == only_in(plan, expected)
}

// A baby who comes before prenatal leave starts makes it needless, which isn't a loss. Leave that's
// only cut out by the return is neither lost nor gained, whichever plan it's cut from.
fn only_in(plan: Plan, other: Plan) -> List<Kind> {
  Kind.all.filter(
    kind => kind != :prenatal and could_take(plan, kind) and not could_take(other, kind)
  )
}

fn could_take(plan: Plan, kind: Kind) -> Bool {
  answers = plan.ledger.answers
  priority = if answers.priority.sets_return() { Priority.time } else { answers.priority }
  Plan(Answers { ..answers, priority }, plan.birth).ledger.days_used(kind) > 0
}

fn warnings(answers: Answers) -> (List<Cutoff>, List<(List<Kind>, List<Kind>)>) {
  expected = Plan(answers, answers.due)
  rows = [-56, -7, 7, 21].map(shift => scenario(expected, shift))
  (cutoffs(expected), rows.map(row => (row.lost, row.gained)))
}

test "a return date or a budget has the losses, gains and cutoffs of Time" {
  set_time_limit(120s)

  // These are just either side of the service for family, bonding and disability, or just hired.
  service = each(367, 362, 182, 177, 143, 133, 85, 80, 3)
  parent = Answers {
    ..ada(),
    role: each(Role.gives_birth, :other_parent),
    hired: ada().due - service,
    vacation_days: each(0, 3),
  }

  under_time = warnings(parent)
  for weeks in [0, 1, 6, 7, 20] {
    for priority in [Priority.return_date(parent.due + 7 * weeks), :budget(750 * weeks)] {
      expect warnings(Answers { ..parent, priority }) == under_time
    }
  }
}
