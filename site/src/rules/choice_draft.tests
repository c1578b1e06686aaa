import ./answers { Answers, latest_shift, max_salary, max_vacation_days }
import ./days { Workweek }
import ./planner { Plan }
import ./samples { ada, day, weekdays }

test "a priority comes back from the choices as it went in" (priority: Priority) {
  choices = ChoiceDraft(priority)
  expect choices.priority(choices.selected) == priority
}

// A choice that couldn't be read back would take the saved answers with them.
test "any choices can be saved and read back" (choices: ChoiceDraft) {
  expect json.try_decode<ChoiceDraft>(json.encode(choices)) == choices
}

fn budget_from(budget: Str) -> Priority? {
  ChoiceDraft { selected: :budget, budget }.priority(:budget)
}

expect budget_from("0") == Priority.budget(0)
expect budget_from(each("10000000", " $10,000,000 ")) == Priority.budget(10_000_000)
expect budget_from(each("", "-1", "10k", "99.50", "99,50", "10,000,001")) is none

test "even the latest and dearest plans fill a field with a value that's accepted" {
  due = day("2099-12-31")
  mondays = Workweek { is_worked: [true, false, false, false, false, false, false] }
  parent = Answers {
    ..ada(),
    due,
    role: :has_cesarean,
    workweek: each(mondays, weekdays),
    salary: max_salary,
    vacation_days: max_vacation_days,
  }

  var choices = ChoiceDraft(:time)
  choices.select(each(Choice.all), schedule.totals(Plan(parent, due + latest_shift)))
  expect choices.problem(choices.selected) is none
}
