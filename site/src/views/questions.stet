// The questions about the baby, the job and the partner. The plan follows each answer at once.
import locale
import time
import ../rules/answers { StopWork }
import ../rules/form_draft { FormDraft }
import ../rules/policy { bonding_weeks_each, bonding_weeks_per_couple }
import ../state
import ../words
import ./controls { Editable, Problem }

pub view Questions() {
  var typed = state.draft.form

  <Editable>
    <form
      class="questions sheet"
      aria-label="Your answers"
      on.input={state.enter_form(@typed)}
      on.change={state.enter_form(@typed)}
    >
      if state.is_example {
        <p class="example-note">
          "These answers are an example. Make them yours, and the plan follows."
        </p>
      }
      <BabyQuestions typed={edit @typed}/>
      <JobQuestions typed={edit @typed}/>
      <PartnerQuestions typed={edit @typed}/>
      <button type="button" class="primary to-plan" on.click={Window.scroll_to("plan")}>
        "See my plan"
      </button>
    </form>
  </Editable>
}

view BabyQuestions(edit typed: FormDraft) {
  <fieldset>
    <legend>"Your baby"</legend>
    <DateField label="Due date" date={edit @typed.due} problem={@typed.problem(:due)}/>
    <label class="whole-row">
      "Who is giving birth?"
      <select value={edit @typed.role}>
        <option value="gives_birth">"I am"</option>
        <option value="has_cesarean">"I am, by cesarean"</option>
        <option value="other_parent">"Someone else is"</option>
      </select>
    </label>
    if @typed.role != :other_parent {
      <label class="whole-row">
        "When would you like to stop work?"
        <select value={edit @typed.stop_work}>
          for stop_work in StopWork.all.reversed() {
            <option value={stop_work.name}>{words.stop_work(stop_work)}</option>
          }
        </select>
      </label>
    }
  </fieldset>
}

view JobQuestions(edit typed: FormDraft) {
  <fieldset>
    <legend>"Your job"</legend>
    <DateField label="Hire date" date={edit @typed.hired} problem={@typed.problem(:hired)}/>
    <div class="field whole-row" role="group" aria-labelledby="working-days">
      <span id="working-days">"Working days"</span>
      <div class="weekdays">
        for weekday in 0..7 {
          <label>
            <input
              type="checkbox"
              aria-label={locale.weekday_name(weekday + 1)}
              checked={edit @typed.is_worked[weekday]}
            />
            {locale.weekday_name(weekday + 1, short: true)}
          </label>
        }
      </div>
      <Problem text={@typed.problem(:workweek)}/>
    </div>
    <NumberField
      label="Yearly pay ($)"
      text={edit @typed.salary}
      problem={@typed.problem(:salary)}
    />
    <NumberField
      label="Vacation days saved"
      text={edit @typed.vacation_days}
      problem={@typed.problem(:vacation_days)}
    />
    <div class="whole-row">
      <NumberField
        label="Vacation days to keep"
        text={edit @typed.vacation_kept}
        problem={@typed.problem(:vacation_kept)}
      />
    </div>
  </fieldset>
}

view PartnerQuestions(edit typed: FormDraft) {
  <fieldset>
    <legend>"Your partner"</legend>
    <div class="field whole-row">
      <select aria-label="Where your partner works" value={edit @typed.partner}>
        <option value="nobody">"No partner is taking leave"</option>
        <option value="works_elsewhere">"My partner works elsewhere"</option>
        <option value="colleague">"My partner works here too"</option>
      </select>
      if @typed.partner == :colleague {
        <small class="muted">"You share {bonding_weeks_per_couple} weeks of bonding leave."</small>
      }
    </div>
    if @typed.partner != :nobody {
      <NumberField
        label="Weeks off at birth"
        text={edit @typed.partner_weeks_at_birth}
        problem={@typed.problem(:partner_weeks_at_birth)}
      />
      <NumberField
        label="Weeks after yours"
        text={edit @typed.partner_weeks_after}
        problem={@typed.problem(:partner_weeks_after)}
      />
    }
    if @typed.partner == :colleague { <BondingQuestion typed={edit @typed}/> }
  </fieldset>
}

view BondingQuestion(edit typed: FormDraft) {
  <div class="field whole-row">
    <NumberField
      label="Weeks that are bonding leave"
      text={edit @typed.partner_bonding_weeks}
      problem={@typed.problem(:partner_bonding_weeks)}
      aria-describedby="bonding-hint"
    />
    <small class="muted" id="bonding-hint">
      "Left blank, all your partner's weeks count, up to {bonding_weeks_each}. Their own eligibility and allowances aren't checked."
    </small>
  </div>
}

view DateField(label: Str, edit date: time.Date?, problem: Text?) {
  <div class="field whole-row">
    <label>
      {label} <input type="date" value={edit @date} aria-invalid={problem is not none}/>
    </label>
    <Problem text={problem}/>
  </div>
}

view NumberField(label: Str, edit text: Text, problem: Text?, ...input) {
  <div class="field">
    <label>
      {label} <input inputmode="numeric" value={edit @text} aria-invalid={problem is not none} .../>
    </label>
    <Problem text={problem}/>
  </div>
}
