// All that the page knows. The plans are worked out afresh from it, and are never stored.
import json { Json }
import locale
import storage
import time
import ./rules/answers { Answers, Shift, example }
import ./rules/choice_draft { Choice, ChoiceDraft }
import ./rules/days { Day }
import ./rules/early_birth
import ./rules/form_draft { FormDraft }
import ./rules/drafts { BirthDraft, Draft, Accepted }
import ./rules/notices { Deadline, Notice }
import ./rules/planner { Plan }
import ./rules/schedule
import ./rules/ticks { Ticks }

data Saved {
  // The last complete answers, or none until someone changes the example.
  answers: Answers? = none,
  // The form as it was left, with any mistakes and hidden fields.
  form: FormDraft? = none,
  // So are the choices. The answers have the last one that was complete.
  choices: ChoiceDraft? = none,
  // So is the birth. If it's none, as in an older save, it goes by `shift`.
  birth: BirthDraft? = none,
  // The days from the due date to the birth, in the last complete plan.
  shift: Shift = 0,
  ticks: Ticks = Ticks(),
  // An older save has its ticks here, without their days.
  undated_ticks: List<Notice> = [],
}

Saved is Json { undated_ticks as "notices_given" }

fn Saved.is_example(self) -> Bool { @answers is none and @form is none and @choices is none }

fn Saved.draft(self, first_answers: Answers) -> Draft {
  answers = @answers else first_answers
  Draft {
    form: @form else FormDraft(answers),
    choice: @choices else ChoiceDraft(answers.priority),
    birth: @birth else :from_due(@shift),
  }
}

// The example moves on each week and a typed birth doesn't, so `shift` alone may be out of date.
fn Saved.accepted(self, first_answers: Answers) -> Accepted {
  @draft(first_answers).accepted(Accepted { answers: @answers else first_answers, shift: @shift })
}

// An older save's ticks count as given for the plan that was saved with them.
fn Saved.dated_ticks(self, first_answers: Answers) -> Ticks {
  if @undated_ticks.is_empty() { return @ticks }
  answers = @answers else first_answers
  (planned, actual) = (Plan(answers, answers.due), Plan(answers, answers.due + @shift))
  Ticks.given_for(@undated_ticks, notices.deadlines(planned, actual))
}

live saved = storage.slot("leave-plan", Saved {}, on.outside_change: refill_form())

pub var today = read_today()

// This is fixed as the page opens, so that it doesn't move away from the form at midnight.
var first_answers = example(read_today())

// The form is filled from `draft` again whenever this changes.
pub var form_version = 0
pub live draft = @saved.value.draft(@first_answers)

// While any field has a problem, the plan doesn't match what's been typed.
pub live is_form_refused = @draft.form.is_refused()
pub live is_choice_refused = @draft.choice.is_refused()
pub live is_birth_refused = @draft.is_birth_refused()
pub live is_out_of_date = @draft.needs_fixing()

// What the plan was made from when the focus entered a field. Each key is acted on at once, so a
// refused 70 has already been taken as 7, and this is what's put back.
var before_edit: Accepted? = none

// The last complete answers and birth. The plan stays on these while a field has a problem.
live accepted = @saved.value.accepted(@first_answers)
pub live accepted_answers = @accepted.answers
pub live accepted_shift = @accepted.shift
pub live is_example = @saved.value.is_example()

// The plan for the due date, and the one for the birth date that's been chosen.
pub live expected = Plan(@accepted_answers, @accepted_answers.due)
pub live plan = Plan(@accepted_answers, @accepted_answers.due + @accepted_shift)
pub live cutoffs = early_birth.cutoffs(@expected)

pub live deadlines = notices.deadlines(@expected, @plan)
pub live ticked = @saved.value.dated_ticks(@first_answers)
pub live open_deadlines = @deadlines.filter(it => @ticked.standing(it) != :done)

// Every change goes through this, so that older ticks get their days before the plan moves.
fn save(make_change: pure fn(edit Saved)) {
  example_answers = @first_answers
  @saved.change(it => {
    it.ticks = it.dated_ticks(example_answers)
    it.undated_ticks = []
    make_change(edit it)
  })
}

// The example moves from one week to the next by itself, so its ticks can't wait for a change.
task date_older_ticks {
  run while not @saved.value.undated_ticks.is_empty()

  save(_ => {})
}

// A tab may be left open for days, and its countdowns have to keep up.
task follow_clock {
  loop {
    await sleep(5m)
    @today = read_today()
  }
}

pub fn begin_edit() { @before_edit = @accepted }

pub fn end_edit() { @before_edit = none }

// A touch can make a choice without moving the focus, and a later mistake mustn't undo it.
fn keep_choice() {
  if @before_edit is not none { begin_edit() }
}

// Saves a change to what's been entered, and what to plan for if a later one is a mistake.
fn save_entry(make_change: pure fn(edit Saved)) {
  (first, before) = (copy @first_answers, copy @before_edit)
  save(it => {
    last = before else it.accepted(first)
    make_change(edit it)
    next = it.draft(first).accepted(last)
    if not it.is_example() { it.answers = copy next.answers }
    it.shift = next.shift
  })
}

pub fn enter_form(form: FormDraft) { save_entry(it => it.form = copy form) }

pub fn choose(choice: Choice) {
  totals = schedule.totals(@plan)
  change_choices(it => it.select(choice, totals))
  keep_choice()
}

pub fn enter_return_date(date: time.Date?) { change_choices(it => it.return_date = date) }

pub fn enter_budget(text: Str) { change_choices(it => it.budget = text) }

fn change_choices(make_change: pure fn(edit ChoiceDraft)) {
  first = @first_answers
  save_entry(it => {
    var changed = it.draft(first).choice
    make_change(edit changed)
    it.choices = changed
  })
}

pub fn enter_birth(date: time.Date?) { save_entry(it => it.birth = :typed(date)) }

pub fn move_birth(days: Shift) {
  save_entry(it => it.birth = :from_due(days))
  keep_choice()
}

pub fn mark_notice(deadline: Deadline, is_ticked: Bool) {
  save(it => it.ticks.mark(deadline, is_ticked))
}

pub fn start_over() {
  @saved.set(Saved {})
  refill_form()
}

fn refill_form() {
  @form_version += 1
  @before_edit = none
}

fn read_today() -> Day {
  (locale.local_date(Clock.now()) else panic("the clock gives a date")).day_number()
}
