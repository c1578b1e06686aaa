// The plan in one headline and a few figures.
import ../rules/answers { Answers }
import ../rules/days { Day }
import ../rules/household
import ../rules/misses { miss_of }
import ../rules/planner { Plan }
import ../rules/prenatal { days_worked_before_birth }
import ../rules/schedule
import ../words

pub view Overview(plan: Plan, next_deadline: Day?, today: Day) {
  live totals = schedule.totals(plan)
  live does_leave_apply = plan.does_leave_apply()
  live is_interrupted = not days_worked_before_birth(plan).is_empty()

  answers = plan.ledger.answers

  <section class="overview" id="plan" aria-label="Your plan">
    if @does_leave_apply {
      <Headline totals={@totals} answers={answers} is_interrupted={@is_interrupted}/>
      <dl class="figures">
        <div><dt>"Pay while away"</dt><dd>{words.dollars(@totals.pay)}</dd></div>
        <div><dt>"Pay you give up"</dt><dd>{words.dollars(@totals.pay_lost)}</dd></div>
        <div>
          <dt>"Childcare from"</dt>
          <dd>{words.short_date(household.childcare_start(plan), answers)}</dd>
        </div>
        <NextDeadline deadline={next_deadline} today={today} plan={plan}/>
      </dl>
    } else {
      <hgroup aria-live="polite">
        <h2>"No leave applies"</h2>
        <p>"Nothing in the handbook covers you for a birth on {words.date(plan.birth)}."</p>
      </hgroup>
    }
    <p class="vacation-left muted">
      "You'll have "
      <strong>{plan.ledger.vacation_left().with_noun("vacation day", "vacation days")}</strong>
      " left."
    </p>
    if answers.priority.sets_return() { <HowItFits plan={plan}/> }
  </section>
}

// An interruption is explained below the slider, which would move if this grew by a line.
view Headline(totals: schedule.Totals, answers: Answers, is_interrupted: Bool) {
  back = words.full_date(totals.back_at_work)

  <hgroup aria-live="polite">
    if totals.first_day is some(first_day) {
      <h2>"{words.length(totals.days_off, answers.workweek)} off"</h2>
      <p>
        "Your leave starts on " <strong>{words.full_date(first_day)}</strong>
        if is_interrupted { ", and you're back for good on " } else { ", and you're back on " }
        <strong>{back}</strong> "."
      </p>
    } else {
      <h2>"No days off"</h2>
      <p>
        "Your {words.limit(answers)} leaves you no days off, so you're at work on "
        <strong>{back}</strong> "."
      </p>
    }
  </hgroup>
}

// This is there whether or not the limit is met, so that the slider below stays put.
view HowItFits(plan: Plan) {
  live miss = miss_of(plan)

  given_up = plan.bonding_given_up()

  <p class="fit alert" class.warning={@miss is not none} role="status">
    <span>
      if @miss is some(miss) {
        {words.miss(miss)}
      } else {
        "This plan meets your {words.limit(plan.ledger.answers)}."
      }
      if given_up > 0 {
        " You give up {given_up.with_noun("day", "days")} of bonding leave."
      }
    </span>
  </p>
}

view NextDeadline(deadline: Day?, today: Day, plan: Plan) {
  is_overdue = deadline is some(due) and due < today

  <div class.danger={is_overdue}>
    <dt>
      if is_overdue { "Notice overdue" } else { "Next deadline" }
    </dt>
    <dd>
      if deadline is some(day) {
        {words.short_date(day, plan.ledger.answers)}
      } else if not plan.has_leave() {
        "None"
      } else {
        "All done"
      }
    </dd>
  </div>
}
