// How what's been entered becomes what a plan is made from. A type with "Draft" in its name may
// hold mistakes, and `Answers` and `Accepted` never do.
import json { Json }
import locale
import time
import ./answers { Answers, Priority, Shift, earliest_shift, latest_shift }
import ./choice_draft { ChoiceDraft }
import ./days { Day, date_of }
import ./form_draft { FormDraft, FormField }

// The slider and the buttons set a distance from the due date. A typed date may be blank or wrong.
pub type BirthDraft = from_due(Shift) | typed(time.Date?)
pub BirthDraft is Json

// Returns none for a date that's missing, or too far from the due date.
fn BirthDraft.shift_from(self, due: Day) -> Shift? {
  match self {
    :from_due(shift) => shift
    :typed(date) => Shift.of((try date).day_number() - due)
  }
}

// Complete answers and a birth that fits them, which is all that a plan needs.
pub data Accepted { answers: Answers, shift: Shift }

// All that has been entered, with any mistakes.
pub data Draft {
  form: FormDraft,
  choice: ChoiceDraft,
  birth: BirthDraft,
  // What the plan stays on, for whatever is missing or wrong.
  fallback: Accepted,
  // This is true until the form or the choice has been touched.
  is_example: Bool,
}

pub fn Draft.set_form(edit self, form: FormDraft) {
  @form = form
  @is_example = false
}

pub fn Draft.change_choice(edit self, make_change: pure fn(edit ChoiceDraft)) {
  make_change(edit @choice)
  @is_example = false
}

fn Draft.priority(self) -> Priority? { @choice.priority(@choice.selected) }

// A mistake in the due date isn't held against the birth date too.
pub fn Draft.is_birth_refused(self) -> Bool {
  claim result == match (@birth, @form.due_day()) {
    (:typed(none), _) => true
    (:typed(some(date)), some(due)) => not (due - 20 * 7 <= date.day_number() <= due + 3 * 7)
    else => false
  }

  due = @form.due_day() else return @birth is :typed(none)
  @birth.shift_from(due) is none
}

pub fn Draft.birth_problem(self) -> Text? {
  if not @is_birth_refused() { return none }
  due = @form.due_day() else return "Enter a birth date."
  (earliest, latest) = (date_of(due + earliest_shift), date_of(due + latest_shift))
  "Enter a birth date from {locale.date(earliest)} to {locale.date(latest)}."
}

pub fn Draft.needs_fixing(self) -> Bool {
  // A plan is dimmed just while some field is marked.
  spec is_form_unmarked = every field: FormField {
    if @form.problem(field) returns problem { problem is none }
  }

  claim if every field: FormField { @form.problem(field) returns _ } {
    result
      == (not is_form_unmarked
        or @choice.problem(@choice.selected) is not none
        or @is_birth_refused())
  }

  @form.is_refused() or @choice.is_refused() or @is_birth_refused()
}

// The days from the form's due date to the birth, if both dates can be used.
pub fn Draft.usable_shift(self) -> Shift? { @birth.shift_from(try @form.due_day()) }

// What the birth date's field holds.
pub fn Draft.birth_date(self) -> time.Date? {
  match @birth {
    :from_due(shift) => date_of((@form.due_day() else @fallback.answers.due) + shift)
    :typed(date) => date
  }
}

// What to plan for.
pub fn Draft.accepted(self) -> Accepted {
  // A plan that isn't dimmed is for the answers and the birth date on show, whatever came before.
  claim if not @needs_fixing() {
    @priority() == result.answers.priority
      and @form.answers(result.answers.priority) == result.answers
      and match @birth {
        :from_due(shift) => result.shift == shift
        :typed(date) => date is some(day) and day.day_number() == result.answers.due + result.shift
      }
  }

  // A birth date that's refused doesn't move the plan's, even if the due date changes.
  claim if @is_birth_refused() {
    result.answers.due + result.shift == @fallback.answers.due + @fallback.shift
  }

  answers = @usable_answers()
  if not @is_birth_refused() and @birth.shift_from(answers.due) is some(shift) {
    return Accepted { answers, shift }
  }

  // With no birth to go by, the plan's stays on its last day. That's kept as a distance from the
  // due date, so answers that have a new due date have to wait too.
  if answers.due != @fallback.answers.due { return @fallback }
  Accepted { answers, shift: @fallback.shift }
}

// A choice that's refused holds up the form, but a form that's refused doesn't hold up the choice.
fn Draft.usable_answers(self) -> Answers {
  priority = @priority() else return @fallback.answers
  @form.answers(priority) else Answers { ..@fallback.answers, priority }
}
