// All that the page knows. The plans are worked out afresh from it, and are never stored.
import json { Json }
import locale
import storage
import time
import ./rules/answers { Answers, Shift, example }
import ./rules/choices { Choice, Choices }
import ./rules/days { Day }
import ./rules/early_birth
import ./rules/entries { Entries }
import ./rules/notices { Deadline, Notice }
import ./rules/planner { Plan }
import ./rules/schedule
import ./rules/ticks { Ticks }

data Saved is Json {
  // The last complete answers, or none until someone changes the example.
  answers: Answers? = none,
  // The form as it was left, with any mistakes and hidden fields.
  form: Entries? = none,
  // So are the choices. The answers have the last one that was complete.
  choices: Choices? = none,
  shift: Shift = 0,
  ticks: Ticks = Ticks(),
  // An older save has its ticks here, without their days.
  notices_given: List<Notice> = [],
}

// An older save's ticks count as given for the plan that was saved with them.
fn Saved.dated_ticks(self, first_answers: Answers) -> Ticks {
  if @notices_given.is_empty() { return @ticks }
  answers = @answers else first_answers
  (planned, actual) = (Plan(answers, answers.due), Plan(answers, answers.due + @shift))
  Ticks.given_for(@notices_given, notices.deadlines(planned, actual))
}

live saved = storage.slot("leave-plan", Saved {}, on.outside_change: refill_form())

pub var today = read_today()

// This is fixed as the page opens, so that it doesn't move away from the form at midnight.
var first_answers = example(read_today())

// The form is filled from `saved_form` again whenever this changes.
pub var form_version = 0
pub live saved_form = @saved.value.form else Entries(@given)
pub live saved_choices = @saved.value.choices else Choices(@given.priority)
live chosen = @saved_choices.priority(@saved_choices.selected)

// While any field has a problem, the plan doesn't match what's been typed.
pub live is_form_refused = @saved_form.answers(@given.priority) is none
pub live is_choice_refused = @chosen is none
pub var is_birth_refused = false
pub live is_out_of_date = @is_form_refused or @is_choice_refused or @is_birth_refused

// What the plan was made from when the focus entered a field. Each key is acted on at once, so a
// refused 70 has already been taken as 7, and this is what's put back.
data Inputs { answers: Answers, shift: Shift }

var before_edit: Inputs? = none

// The last complete answers. The plan stays on these while a field has a problem.
pub live given = @saved.value.answers else @first_answers
pub live is_example = @saved.value.answers is none

pub live shift = @saved.value.shift

// The plan for the due date, and the one for the birth date that's been chosen.
pub live expected = Plan(@given, @given.due)
pub live plan = Plan(@given, @given.due + @shift)
pub live cutoffs = early_birth.cutoffs(@expected)

pub live deadlines = notices.deadlines(@expected, @plan)
pub live ticked = @saved.value.dated_ticks(@first_answers)
pub live open_deadlines = @deadlines.filter(it => @ticked.standing(it) != :done)

// Every change goes through this, so that older ticks get their days before the plan moves.
fn save(make_change: pure fn(edit Saved)) {
  shown = @first_answers
  @saved.change(it => {
    it.ticks = it.dated_ticks(shown)
    it.notices_given = []
    make_change(edit it)
  })
}

// The example moves from one week to the next by itself, so its ticks can't wait for a change.
task date_older_ticks {
  run while not @saved.value.notices_given.is_empty()

  save(_ => {})
}

// A tab may be left open for days, and its countdowns have to keep up.
task follow_clock {
  loop {
    await sleep(5m)
    @today = read_today()
  }
}

pub fn begin_edit() { @before_edit = Inputs { answers: @given, shift: @shift } }

pub fn end_edit() { @before_edit = none }

// A touch can make a choice without moving the focus, and a later mistake mustn't undo it.
fn keep_choice() {
  if @before_edit is not none { begin_edit() }
}

pub fn enter(form: Entries) {
  typed = if @chosen is some(priority) { form.answers(priority) } else { none }
  complete = typed else @before_edit?.answers else @given

  // A new due date moves the birth, which replaces a birth date that was refused.
  if complete.due != @given.due { @is_birth_refused = false }
  save(it => {
    it.answers = copy complete
    it.form = copy form
  })
}

pub fn choose(choice: Choice) {
  shown = schedule.totals(@plan)
  change_choices(it => it.select(choice, shown))
  keep_choice()
}

pub fn enter_return_date(date: time.Date?) { change_choices(it => it.return_date = date) }

pub fn enter_budget(text: Str) { change_choices(it => it.budget = text) }

fn change_choices(make_change: pure fn(edit Choices)) {
  (shown, before) = (copy @given, @before_edit?.answers)
  save(it => {
    last = it.answers else shown
    var changed = it.choices else Choices(last.priority)
    make_change(edit changed)
    it.answers = if changed.priority(changed.selected) is some(priority) {
      // The form may have changed while a wrong date or budget held up the plan.
      (it.form else Entries(last)).answers(priority) else Answers { ..last, priority }
    } else {
      before else last
    }

    it.choices = changed
  })
}

// `days` is none for a birth date that's missing, or too far from the due date.
pub fn enter_birth(days: Shift?) {
  kept = days else @before_edit?.shift else @shift
  save(it => it.shift = kept)
  @is_birth_refused = days is none
}

pub fn move_birth(days: Shift) {
  enter_birth(days)
  keep_choice()
}

pub fn mark_notice(deadline: Deadline, is_given: Bool) {
  save(it => it.ticks.mark(deadline, is_given))
}

pub fn start_over() {
  @saved.set(Saved {})
  refill_form()
}

fn refill_form() {
  @form_version += 1
  @before_edit = none
  @is_birth_refused = false
}

fn read_today() -> Day {
  (locale.local_date(Clock.now()) else panic("the clock gives a date")).day_number()
}
