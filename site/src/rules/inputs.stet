// How the form, the choices and the birth date together become what a plan is made from.
import json { Json }
import time
import ./answers { Answers, Priority, Shift }
import ./choices { Choices }
import ./days { Day, date_of }
import ./entries { Entries, Field }

// The slider and the buttons set a distance from the due date. A typed date may be blank or wrong.
pub type Birth = from_due(Shift) | typed(time.Date?)
pub Birth is Json

// Returns none for a date that's missing, or too far from the due date.
fn Birth.shift_from(self, due: Day) -> Shift? {
  match self {
    :from_due(shift) => shift
    :typed(date) => Shift.of((try date).day_number() - due)
  }
}

pub data Inputs { answers: Answers, shift: Shift }

// All that has been entered, with any mistakes.
pub data Entered { form: Entries, choices: Choices, birth: Birth }

fn Entered.priority(self) -> Priority? { @choices.priority(@choices.selected) }

pub fn Entered.is_form_refused(self) -> Bool { @form.answers(:time) is none }

pub fn Entered.is_choice_refused(self) -> Bool { @priority() is none }

// A mistake in the due date isn't held against the birth date too.
pub fn Entered.is_birth_refused(self) -> Bool {
  claim result == match (@birth, @form.due_day()) {
    (:typed(none), _) => true
    (:typed(some(date)), some(due)) => not (due - 20 * 7 <= date.day_number() <= due + 3 * 7)
    else => false
  }

  due = @form.due_day() else return @birth is :typed(none)
  @birth.shift_from(due) is none
}

pub fn Entered.needs_fixing(self) -> Bool {
  // A plan is dimmed just while some field is marked.
  spec is_form_unmarked = every field: Field {
    if @form.problem(field) returns problem { problem is none }
  }

  claim if every field: Field { @form.problem(field) returns _ } {
    result
      == (not is_form_unmarked
        or @choices.problem(@choices.selected) is not none
        or @is_birth_refused())
  }

  @is_form_refused() or @is_choice_refused() or @is_birth_refused()
}

// The days from the form's due date to the birth, if both dates can be used.
pub fn Entered.shift(self) -> Shift? { @birth.shift_from(try @form.due_day()) }

// What the birth date's field holds. `last_due` stands in while the form has no due date.
pub fn Entered.birth_date(self, last_due: Day) -> time.Date? {
  match @birth {
    :from_due(shift) => date_of((@form.due_day() else last_due) + shift)
    :typed(date) => date
  }
}

// What to plan for. Whatever is missing or wrong stays as it was in `last`.
pub fn Entered.inputs(self, last: Inputs) -> Inputs {
  // A plan that isn't dimmed is for the answers and the birth date on show, whatever came before.
  claim if not @needs_fixing() {
    @priority() == result.answers.priority
      and @form.answers(result.answers.priority) == result.answers
      and match @birth {
        :from_due(shift) => result.shift == shift
        :typed(date) => date is some(day) and day.day_number() == result.answers.due + result.shift
      }
  }

  // A birth date that's refused doesn't move the plan's, even if the due date changes.
  claim if @is_birth_refused() {
    result.answers.due + result.shift == last.answers.due + last.shift
  }

  complete = if @priority() is some(priority) {
    @form.answers(priority) else Answers { ..last.answers, priority }
  } else {
    last.answers
  }

  if not @is_birth_refused() and @birth.shift_from(complete.due) is some(shift) {
    return Inputs { answers: complete, shift }
  }

  if complete.due == last.answers.due { Inputs { ..last, answers: complete } } else { last }
}
