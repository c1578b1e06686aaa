// The five choices, whose fields may be empty or wrong, and how one of them becomes a priority.
import json { Json }
import time
import ./answers { Budget, Priority, ReturnDay, max_budget, whole_dollars }
import ./days { date_of }
import ./form_draft { read_dollars }
import ./schedule { Totals }

pub type Choice = pay | balance | time | return_date | budget
pub Choice is Json

pub data ChoiceDraft is Json { selected: Choice, return_date: time.Date? = none, budget: Text = "" }

pub fn ChoiceDraft.new(priority: Priority) -> ChoiceDraft {
  match priority {
    :pay => ChoiceDraft { selected: :pay }
    :balance => ChoiceDraft { selected: :balance }
    :time => ChoiceDraft { selected: :time }
    :return_date(day) => ChoiceDraft { selected: :return_date, return_date: date_of(day) }
    :budget(dollars) => ChoiceDraft { selected: :budget, budget: dollars.with_commas() }
  }
}

// Returns none while that choice's field is empty or wrong.
pub fn ChoiceDraft.priority(self, choice: Choice) -> Priority? {
  match choice {
    :pay => Priority.pay
    :balance => Priority.balance
    :time => Priority.time
    :return_date => Priority.return_date(try ReturnDay.of((try @return_date).day_number()))
    :budget => Priority.budget(try Budget.of(try read_dollars(@budget)))
  }
}

pub fn ChoiceDraft.is_refused(self) -> Bool { @priority(@selected) is none }

// A field only counts while its choice is selected.
pub fn ChoiceDraft.problem(self, choice: Choice) -> Text? {
  if choice != @selected or @priority(choice) is not none { return none }
  if choice == :return_date { return "Enter a return date between 1950 and 2101." }
  "Enter whole dollars, from $0 to ${max_budget.with_commas()}."
}

// An empty field is filled from the plan on show.
pub fn ChoiceDraft.select(edit self, choice: Choice, on_show: Totals) {
  @selected = choice
  if choice == :return_date and @return_date is none {
    @return_date = date_of(on_show.back_at_work)
  }

  if choice == :budget and @budget.is_blank() {
    @budget = whole_dollars(on_show.pay_lost).with_commas()
  }
}
