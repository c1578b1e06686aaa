import ./rules/notices
import ./rules/samples { AnyParent }

test "no line needs folding or escaping, and no two events share an id" (parent: AnyParent) {
  plan = Plan(parent.answers(), parent.answers().due)
  file = write(plan, notices.deadlines(plan, plan), Clock.now())
  lines = file.lines()
  expect lines.all(line => line.size <= 75)
  expect not lines.any(line => line.starts_with("SUMMARY") and (line.has(',') or line.has(';')))
  ids = lines.filter(line => line.starts_with("UID"))
  expect ids.all(id => ids.count(other => other == id) == 1)
}
