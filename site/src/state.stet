// All that the page knows. The plans are worked out afresh from it, and are never stored.
import json { Json }
import locale
import storage
import time
import ./rules/answers { Answers, Shift, example }
import ./rules/choices { Choice, Choices }
import ./rules/days { Day }
import ./rules/early_birth
import ./rules/entries { Entries }
import ./rules/inputs { Birth, Entered, Inputs }
import ./rules/notices { Deadline, Notice }
import ./rules/planner { Plan }
import ./rules/schedule
import ./rules/ticks { Ticks }

data Saved is Json {
  // The last complete answers, or none until someone changes the example.
  answers: Answers? = none,
  // The form as it was left, with any mistakes and hidden fields.
  form: Entries? = none,
  // So are the choices. The answers have the last one that was complete.
  choices: Choices? = none,
  // So is the birth. If it's none, as in an older save, it goes by `shift`.
  birth: Birth? = none,
  // The days from the due date to the birth, in the last complete plan.
  shift: Shift = 0,
  ticks: Ticks = Ticks(),
  // An older save has its ticks here, without their days.
  notices_given: List<Notice> = [],
}

fn Saved.is_example(self) -> Bool { @answers is none and @form is none and @choices is none }

fn Saved.entered(self, first_answers: Answers) -> Entered {
  answers = @answers else first_answers
  Entered {
    form: @form else Entries(answers),
    choices: @choices else Choices(answers.priority),
    birth: @birth else :from_due(@shift),
  }
}

// The example moves on each week and a typed birth doesn't, so `shift` alone may be out of date.
fn Saved.inputs(self, first_answers: Answers) -> Inputs {
  @entered(first_answers).inputs(Inputs { answers: @answers else first_answers, shift: @shift })
}

// An older save's ticks count as given for the plan that was saved with them.
fn Saved.dated_ticks(self, first_answers: Answers) -> Ticks {
  if @notices_given.is_empty() { return @ticks }
  answers = @answers else first_answers
  (planned, actual) = (Plan(answers, answers.due), Plan(answers, answers.due + @shift))
  Ticks.given_for(@notices_given, notices.deadlines(planned, actual))
}

live saved = storage.slot("leave-plan", Saved {}, on.outside_change: refill_form())

pub var today = read_today()

// This is fixed as the page opens, so that it doesn't move away from the form at midnight.
var first_answers = example(read_today())

// The form is filled from `entered` again whenever this changes.
pub var form_version = 0
pub live entered = @saved.value.entered(@first_answers)

// While any field has a problem, the plan doesn't match what's been typed.
pub live is_form_refused = @entered.is_form_refused()
pub live is_choice_refused = @entered.is_choice_refused()
pub live is_birth_refused = @entered.is_birth_refused()
pub live is_out_of_date = @entered.needs_fixing()

// What the plan was made from when the focus entered a field. Each key is acted on at once, so a
// refused 70 has already been taken as 7, and this is what's put back.
var before_edit: Inputs? = none

// The last complete answers and birth. The plan stays on these while a field has a problem.
live planned_for = @saved.value.inputs(@first_answers)
pub live given = @planned_for.answers
pub live shift = @planned_for.shift
pub live is_example = @saved.value.is_example()

// The plan for the due date, and the one for the birth date that's been chosen.
pub live expected = Plan(@given, @given.due)
pub live plan = Plan(@given, @given.due + @shift)
pub live cutoffs = early_birth.cutoffs(@expected)

pub live deadlines = notices.deadlines(@expected, @plan)
pub live ticked = @saved.value.dated_ticks(@first_answers)
pub live open_deadlines = @deadlines.filter(it => @ticked.standing(it) != :done)

// Every change goes through this, so that older ticks get their days before the plan moves.
fn save(make_change: pure fn(edit Saved)) {
  shown = @first_answers
  @saved.change(it => {
    it.ticks = it.dated_ticks(shown)
    it.notices_given = []
    make_change(edit it)
  })
}

// The example moves from one week to the next by itself, so its ticks can't wait for a change.
task date_older_ticks {
  run while not @saved.value.notices_given.is_empty()

  save(_ => {})
}

// A tab may be left open for days, and its countdowns have to keep up.
task follow_clock {
  loop {
    await sleep(5m)
    @today = read_today()
  }
}

pub fn begin_edit() { @before_edit = @planned_for }

pub fn end_edit() { @before_edit = none }

// A touch can make a choice without moving the focus, and a later mistake mustn't undo it.
fn keep_choice() {
  if @before_edit is not none { begin_edit() }
}

// Saves a change to what's been entered, and what to plan for if a later one is a mistake.
fn save_entry(make_change: pure fn(edit Saved)) {
  (first, before) = (copy @first_answers, copy @before_edit)
  save(it => {
    last = before else it.inputs(first)
    make_change(edit it)
    next = it.entered(first).inputs(last)
    if not it.is_example() { it.answers = copy next.answers }
    it.shift = next.shift
  })
}

pub fn enter(form: Entries) { save_entry(it => it.form = copy form) }

pub fn choose(choice: Choice) {
  shown = schedule.totals(@plan)
  change_choices(it => it.select(choice, shown))
  keep_choice()
}

pub fn enter_return_date(date: time.Date?) { change_choices(it => it.return_date = date) }

pub fn enter_budget(text: Str) { change_choices(it => it.budget = text) }

fn change_choices(make_change: pure fn(edit Choices)) {
  first = @first_answers
  save_entry(it => {
    var changed = it.entered(first).choices
    make_change(edit changed)
    it.choices = changed
  })
}

pub fn enter_birth(date: time.Date?) { save_entry(it => it.birth = :typed(date)) }

pub fn move_birth(days: Shift) {
  save_entry(it => it.birth = :from_due(days))
  keep_choice()
}

pub fn mark_notice(deadline: Deadline, is_given: Bool) {
  save(it => it.ticks.mark(deadline, is_given))
}

pub fn start_over() {
  @saved.set(Saved {})
  refill_form()
}

fn refill_form() {
  @form_version += 1
  @before_edit = none
}

fn read_today() -> Day {
  (locale.local_date(Clock.now()) else panic("the clock gives a date")).day_number()
}
