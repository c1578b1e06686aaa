// Moves the birth away from the due date, and says what that changes.
import ../rules/answers { Shift, latest_shift }
import ../rules/keeping { most_to_keep_for_bonding }
import ../rules/moved_birth { losses }
import ../rules/planner { Plan }
import ../rules/prenatal { later_start }
import ../rules/schedule
import ../state
import ../words
import ./controls { DateInput, Editable, Problem }

// The slider covers the likelier dates, and an earlier one can be typed.
const earliest_on_slider = -56

pub view BirthControl() {
  // The plan may be held up on a different due date from the form's.
  live shift = state.draft.usable_shift() else state.accepted_shift

  <div class="birth-control">
    <div>
      <h3>"If the baby arrives…"</h3>
      <output>{words.shift(@shift)}</output>
    </div>
    <input
      type="range"
      id="birth-slider"
      aria-label="Days from the due date"
      aria-valuetext={words.shift(@shift)}
      min={earliest_on_slider}
      max={latest_shift}
      value={@shift}
      on.input={state.move_birth(value)}
    />
    <Editable>
      <DateInput
        aria-label="Birth date"
        aria-invalid={state.is_birth_refused}
        date={state.draft.birth_date()}
        on.enter={state.enter_birth(value)}
      />
    </Editable>
    <button class="ghost" disabled={state.draft.usable_shift() == 0} on.click={state.move_birth(0)}>
      "Use due date"
    </button>
  </div>
  <Problem class="danger" text={state.draft.birth_problem()}/>
}

pub view WhatChanges(expected: Plan, plan: Plan) {
  <div class="changes" role="status">
    if plan.birth != expected.birth {
      <p>{compare(expected, plan)}</p>
    } else if state.cutoffs.first() is some(nearest) {
      <p class="alert warning">
        <span>{words.cutoff(nearest, state.accepted_answers)}</span>
        <button class="link" on.click={show_cutoff(nearest.shift)}>"Show me"</button>
      </p>
    }
    for loss in losses(expected, plan) key loss.kind {
      reason = words.refusal(loss, plan.ledger.answers)
      <p class="alert danger">
        <span><strong>"You lose {words.kind(loss.kind)}. "</strong> {reason}</span>
      </p>
    }
    if later_start(plan) is some(start) {
      <p class="alert danger stopping-later">{words.stopping_later(start)}</p>
    }
    if words.running_out(plan) is some(warning) {
      <p class="alert warning running-out">{warning}</p>
    }
    if most_to_keep_for_bonding(plan) is some(most) {
      <p class="alert danger keeping">{words.keeping(most)}</p>
    }
    for gain in losses(plan, expected) key gain.kind {
      <p class="alert success"><strong>"You now qualify for {words.kind(gain.kind)}."</strong></p>
    }
  </div>
}

// The button goes once it's pressed, so the focus moves to the slider that it has set.
fn show_cutoff(shift: Shift) {
  state.move_birth(shift)
  Window.focus("birth-slider")
}

fn compare(expected: Plan, plan: Plan) -> Text {
  (before, after) = (schedule.totals(expected), schedule.totals(plan))
  back = sooner_or_later(after.back_at_work - before.back_at_work)
  cost = more_or_less(after.pay_lost - before.pay_lost)
  "Against the due date's plan, which is outlined, you're back {back} and give up {cost}."
}

fn sooner_or_later(days: Int) -> Text {
  if days == 0 { return "on the same day" }
  "{words.calendar_length(days.abs())} {if days < 0 { "sooner" } else { "later" }}"
}

fn more_or_less(cents: Int) -> Text {
  if cents == 0 { return "the same pay" }
  "{words.dollars(cents.abs())} {if cents < 0 { "less" } else { "more" }}"
}
