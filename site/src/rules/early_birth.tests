import ./samples { AnyParent }

test "leave is lost on exactly the birth dates that its cutoff says" (
  parent: AnyParent,
  shift: Shift,
) {
  answers = parent.answers()
  expected = Plan(answers, answers.due)
  warned = cutoffs(expected).filter(cutoff => shift <= cutoff.shift).map(cutoff => cutoff.kind)
  expect scenario(expected, shift).lost == warned.sorted_by(kind => Int(kind))
}
