// Sets the birth and the other answers in any order, with mistakes, in two tabs, and compares the
// page with a plain record of what was entered.
import random
import test_tabs { BrowserTab, css, open_tab, role }
import ../rules/answers { Answers, Priority, Shift }
import ../rules/days { Day, date_of }
import ../rules/planner { Plan }
import ../rules/samples { ada }
import ../words
import ./filling { budget_field }
import ./reading { dates_in, is_marked, outcome }

// A value of none is a blank field.
type Step =
  | due(Day?)
  | salary(Int?)
  | budget(Int?)
  | choose_time
  | type_birth(Day?)
  | slide(Shift)
  | start_over

type Visit {
  due: Day? = ada().due,
  salary: Int? = 78_000,
  is_on_budget: Bool = false,
  budget: Int? = none,
  typed_birth: Day? = none,
  // This is none while the birth is a typed one.
  distance: Int? = 0,
}

fn date_text(day: Day?) -> Text { day.map(it => "{date_of(it)}") else "" }
fn number_text(number: Int?) -> Text { number.map(it => "{it}") else "" }

fn Visit.make(edit self, tab: BrowserTab, step: Step) {
  match step {
    :due(day) => {
      @due = day
      tab.type("Due date", date_text(day))
    }
    :salary(dollars) => {
      @salary = dollars
      tab.type("Yearly pay ($)", number_text(dollars))
    }
    :budget(dollars) => {
      (@is_on_budget, @budget) = (true, dollars)
      tab.click(role(:radio, "A budget"))
      tab.type(budget_field, number_text(dollars))
    }
    :choose_time => {
      @is_on_budget = false
      tab.click(role(:radio, "Time"))
    }
    :type_birth(day) => {
      (@typed_birth, @distance) = (day, none)
      tab.type("Birth date", date_text(day))
    }
    :slide(days) => {
      @distance = days

      // A slider that's already there wouldn't move.
      for value in [days - 1, days] { tab.type("Days from the due date", "{value}") }
    }
    :start_over => {
      self = Visit {}
      tab.click("Start over")
      tab.click("Erase")
    }
  }
}

fn Visit.birth(self) -> Day? {
  if @distance is some(days) { (try @due) + days } else { @typed_birth }
}

fn Visit.is_birth_wrong(self) -> Bool {
  if @distance is not none { return false }
  birth = @typed_birth else return true
  @due is some(due) and not (due - 20 * 7 <= birth <= due + 3 * 7)
}

fn Visit.expect_shown(self, tab: BrowserTab) {
  if @distance is none or @due is not none { expect tab.value("Birth date") == date_text(@birth()) }

  fields = [
    ("Due date", @due is none),
    ("Yearly pay ($)", @salary is none),
    (budget_field, @is_on_budget and @budget is none),
    ("Birth date", @is_birth_wrong()),
  ]
  for (field, is_wrong) in fields {
    expect (tab.attribute(field, "aria-invalid") == "true") == is_wrong
  }

  mistakes = fields.count(((_, is_wrong)) => is_wrong)
  expect tab.count(css(".problem")) == mistakes
  expect is_marked(tab) == (mistakes > 0) and tab.is_disabled("Add to calendar") == (mistakes > 0)
  if mistakes == 0 { @expect_plan(tab) }
}

fn Visit.expect_plan(self, tab: BrowserTab) {
  (some(due), some(salary), some(birth)) = (@due, @salary, @birth()) else panic("a field is blank")
  priority = if @is_on_budget and @budget is some(dollars) {
    Priority.budget(dollars)
  } else {
    :time
  }

  plan = Plan(Answers { ..ada(), due, salary, priority }, birth)
  expect tab.texts(css("output")) == [words.shift(birth - due)]
  expect dates_in(tab.texts(css(".birth")).join(""), 2027) == [birth]
  expect dates_in(outcome(tab), 2027) == [plan.back_at_work()]
  expect outcome(tab).contains("| {words.dollars(plan.pay_lost())} |")
}

test "the plan is for just what was entered, or else it's dimmed and a field is marked"
    with test_tabs {
  set_time_limit(120s)
  june_7 = ada().due

  // Each of the births is too far from at least one of the due dates.
  steps: List<Step> = [
    :due(june_7), :due(june_7 + 7), :due(june_7 + 35), :due(june_7 + 182), :due(none),
    :type_birth(june_7 - 10), :type_birth(june_7 + 5), :type_birth(june_7 + 28), :type_birth(none),
    :salary(none), :salary(39_000), :salary(78_000), :budget(none), :budget(9000), :choose_time,
    :slide(-9), :slide(0), :start_over,
  ]
  var visit = Visit {}, order = steps + steps, dice = random.new(each(1..=4))
  dice.shuffle(edit order)

  tabs = [open_tab("/"), open_tab("/")]
  for step in order {
    visit.make(tabs[dice.below(2)], step)
    if dice.below(5) == 0 { tabs[dice.below(2)].reload() }
    for tab in tabs { visit.expect_shown(tab) }
  }
}
