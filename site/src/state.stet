// All that the page knows. The plans are worked out afresh from it, and are never stored.
import locale
import storage
import time
import ./editing
import ./rules/answers { Shift }
import ./rules/choice_draft { Choice }
import ./rules/days { Day }
import ./rules/drafts { Draft }
import ./rules/form_draft { FormDraft }
import ./rules/moved_birth
import ./rules/notices { Deadline }
import ./rules/older_saves
import ./rules/planner { Plan }
import ./rules/saved { Saved }
import ./rules/schedule

live slot = storage.slot("leave-plan", Saved {}, on.outside_change: refill_form())

pub var today = read_today()

// This is fixed as the page opens, so that it doesn't move away from the form at midnight.
var example = answers.example(read_today())

// The form is filled from `draft` again whenever this changes.
pub var form_version = 0
pub live draft = @slot.value.draft(@example)
pub live is_example = @draft.is_example

// While any field has a problem, the plan doesn't match what's been typed.
pub live is_form_refused = @draft.form.is_refused()
pub live is_choice_refused = @draft.choice.is_refused()
pub live is_birth_refused = @draft.is_birth_refused()
pub live is_out_of_date = @draft.needs_fixing()

// The example moves on each week and a typed birth doesn't, so this isn't just what was stored.
pub live accepted = @draft.accepted()

// These are apart, so that moving the birth doesn't make the due date's plan again.
pub live accepted_answers = @accepted.answers
pub live accepted_shift = @accepted.shift

// The plan for the due date, and the one for the birth date that's been chosen.
pub live expected = Plan(@accepted_answers, @accepted_answers.due)
pub live plan = Plan(@accepted_answers, @accepted_answers.due + @accepted_shift)
pub live cutoffs = moved_birth.cutoffs(@expected)

pub live deadlines = notices.deadlines(@expected, @plan)
pub live ticked = older_saves.dated_ticks(@slot.value, @draft.fallback)
pub live open_deadlines = @deadlines.filter(it => @ticked.standing(it) != :done)

// The example moves from one week to the next by itself, so its ticks can't wait for a change.
task date_older_ticks {
  run while not @slot.value.undated_ticks.is_empty()

  save((_, _) => {})
}

// A tab may be left open for days, and its countdowns have to keep up.
task follow_clock {
  loop {
    await sleep(5m)
    @today = read_today()
  }
}

pub fn enter_form(form: FormDraft) { enter(it => it.set_form(form)) }

pub fn choose(selected: Choice) {
  totals = schedule.totals(@plan)
  enter(it => it.change_choice(choice => choice.select(selected, totals)))
  editing.keep(@accepted)
}

pub fn enter_return_date(date: time.Date?) {
  enter(it => it.change_choice(choice => choice.return_date = date))
}

pub fn enter_budget(text: Str) {
  enter(it => it.change_choice(choice => choice.budget = text))
}

pub fn enter_birth(date: time.Date?) { enter(it => it.birth = :typed(date)) }

pub fn move_birth(days: Shift) {
  enter(it => it.birth = :from_due(days))
  editing.keep(@accepted)
}

pub fn mark_notice(deadline: Deadline, is_ticked: Bool) {
  save((it, _) => it.ticks.mark(deadline, is_ticked))
}

pub fn start_over() {
  @slot.set(Saved {})
  refill_form()
}

fn enter(make_change: pure fn(edit Draft)) {
  before_edit = copy editing.before
  save((it, newest) => {
    var changed = Draft { ..newest, fallback: before_edit else newest.accepted() }
    make_change(edit changed)
    it.store(changed)
  })
}

// Every change goes through this, so that older ticks get their days before the plan moves. It
// passes on the newest save and its draft, which this tab may not have heard of yet.
fn save(make_change: pure fn(edit Saved, Draft)) {
  example_answers = @example
  @slot.change(it => {
    newest = it.draft(example_answers)
    older_saves.upgrade(edit it, newest.fallback)
    make_change(edit it, newest)
  })
}

fn refill_form() {
  @form_version += 1
  editing.end()
}

fn read_today() -> Day {
  (locale.local_date(Clock.now()) else panic("the clock gives a date")).day_number()
}
