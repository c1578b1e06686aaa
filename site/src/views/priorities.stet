// Time, pay, a return date or a budget: the five plans side by side, to choose from.
import ../rules/answers { Answers, Priority }
import ../rules/choice_draft { Choice }
import ../rules/planner { Plan }
import ../rules/schedule
import ../state
import ../words
import ./controls { DateInput, Editable, Problem }

table wording(choice: Choice) -> (Str, Str) {
  :pay         => ("Pay", "Vacation tops up the worst-paid days.")
  :balance     => ("A bit of both", "Vacation fills unpaid days, then adds time.")
  :time        => ("Time", "Take every week you can, paid or not.")
  :return_date => ("A return date", "Give up the least pay to be back that day.")
  :budget      => ("A budget", "Stay home for as long as it allows.")
}

pub view Priorities() {
  <fieldset class="priorities">
    <legend>"What matters more?"</legend>
    for choice in Choice.all {
      problem = state.draft.choice.problem(choice)
      <div class="choice">
        <Option choice={choice}/>
        match choice {
          :pay | :balance | :time => {}
          :return_date => <LimitField label="Return date">
            <DateInput
              aria-invalid={problem is not none}
              date={state.draft.choice.return_date}
              on.enter={state.enter_return_date(value)}
            />
          </LimitField>
          :budget => <LimitField label="Most pay to give up ($)">
            <input
              inputmode="numeric"
              aria-invalid={problem is not none}
              value={state.draft.choice.budget}
              on.input={state.enter_budget(value)}
            />
          </LimitField>
        }
        <Problem class="danger" text={problem}/>
      </div>
    }
  </fieldset>
}

view Option(choice: Choice) {
  live priority = state.draft.choice.priority(choice)

  (title, summary) = wording(choice)

  <label class="option">
    <input
      type="radio"
      name="priority"
      aria-label={title}
      aria-describedby="outcome-{choice.name}"
      checked={state.draft.choice.selected == choice}
      on.change={state.choose(choice)}
    />
    <strong>{title}</strong>
    <small>{summary}</small>
    <span id="outcome-{choice.name}">
      if @priority is some(priority) { <Outcome priority={priority}/> }
    </span>
  </label>
}

view Outcome(priority: Priority) {
  live totals = if priority == state.accepted_answers.priority {
    schedule.totals(state.plan)
  } else {
    schedule.totals(Plan(Answers { ..state.accepted_answers, priority }, state.plan.birth))
  }

  <span class="outcome">
    <span>{words.length(@totals.days_off, state.accepted_answers.workweek)}</span>
    <span>"costs {words.dollars(@totals.pay_lost)}"</span>
  </span>
}

view LimitField(label: Str, children: view()) {
  <Editable><label class="limit">{label} children()</label></Editable>
}
