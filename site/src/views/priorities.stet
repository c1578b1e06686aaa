// Time or pay: the three plans side by side, to choose from.
import ../rules/answers { Answers, Priority }
import ../rules/planner { Plan }
import ../rules/schedule
import ../state
import ../words

table wording(priority: Priority) -> (Str, Str) {
  :pay            => ("Pay", "Vacation tops up the worst-paid days.")
  :balance        => ("A bit of both", "Vacation fills unpaid days, then adds time.")
  :time           => ("Time", "Take every week you can, paid or not.")
  :return_date(_) => ("A return date", "Be back on the day you need.")
  :budget(_) => ("A budget", "Stay home as long as it lasts.")
}

pub view Priorities() {
  <fieldset class="priorities">
    <legend>"What matters more?"</legend>
    for i, priority in [Priority.pay, :balance, :time] key i { <Choice priority={priority}/> }
  </fieldset>
}

view Choice(priority: Priority) {
  live totals = schedule.totals(Plan(Answers { ..state.given, priority }, state.plan.birth))

  (title, summary) = wording(priority)
  id = title.replace(" ", "-")

  <label>
    <input
      type="radio"
      name="priority"
      aria-label={title}
      aria-describedby="outcome-{id}"
      checked={state.given.priority == priority}
      on.change={state.choose(priority)}
    />
    <strong>{title}</strong>
    <small>{summary}</small>
    <span class="outcome" id="outcome-{id}">
      <span>{words.length(@totals.days_off, state.given.workweek)}</span>
      <span>"costs {words.dollars(@totals.pay_lost)}"</span>
    </span>
  </label>
}
