// The plan in one headline and a few figures.
import ../rules/answers { Answers }
import ../rules/days { Day }
import ../rules/household
import ../rules/planner { Plan }
import ../rules/schedule
import ../words

pub view Overview(plan: Plan, next_deadline: Day?, today: Day) {
  live totals = schedule.totals(plan)

  answers = plan.ledger.answers

  <section class="overview" id="plan" aria-label="Your plan">
    if @totals.first_day is some(first_day) {
      <hgroup aria-live="polite">
        <h2>"{words.length(@totals.days_off, answers.workweek)} off"</h2>
        <p>
          "Your leave starts on " <strong>{words.full_date(first_day)}</strong>
          ", and you're back on " <strong>{words.full_date(@totals.back_at_work)}</strong> "."
        </p>
      </hgroup>
      <dl class="figures">
        <div><dt>"Pay while away"</dt><dd>{words.dollars(@totals.pay)}</dd></div>
        <div><dt>"Pay you give up"</dt><dd>{words.dollars(@totals.pay_lost)}</dd></div>
        <div>
          <dt>"Childcare from"</dt>
          <dd>{words.short_date(household.childcare_start(plan), answers)}</dd>
        </div>
        <NextDeadline deadline={next_deadline} today={today} answers={answers}/>
      </dl>
    } else {
      <hgroup aria-live="polite">
        <h2>"No leave applies"</h2>
        <p>"Nothing in the handbook covers you for a birth on {words.date(plan.birth)}."</p>
      </hgroup>
    }
    <p class="vacation-left muted">
      "You'll have "
      <strong>{plan.ledger.vacation_left().with_noun("vacation day", "vacation days")}</strong>
      " left."
    </p>
  </section>
}

view NextDeadline(deadline: Day?, today: Day, answers: Answers) {
  is_overdue = deadline is some(due) and due < today

  <div class.danger={is_overdue}>
    <dt>
      if is_overdue { "Notice overdue" } else { "Next deadline" }
    </dt>
    <dd>
      if deadline is some(day) { {words.short_date(day, answers)} } else { "All done" }
    </dd>
  </div>
}
