// The recommended order of the leave, with the reason for each stage, and then a partner's dates.
import ../rules/household
import ../rules/planner { Plan }
import ../rules/schedule { Stage, stages }
import ../words
import ./kind_tag { KindTag }

pub view Sequence(plan: Plan) {
  answers = plan.ledger.answers

  if not plan.has_leave() { <p class="empty">"There's no leave to put in order."</p> }
  <ol class="sequence">
    for stage in stages(plan) {
      <li class="stage">
        <div class="when">
          <strong>{words.date_range(stage.first, stage.last, answers)}</strong>
          <small>{words.length(stage.days, answers.workweek)}</small>
        </div>
        <div class="what">
          <div class="kind-tags">
            for kind in stage.kinds { <KindTag kind={kind}/> }
          </div>
          <small>{explain(stage, plan)}</small>
        </div>
        <div class="pay">
          if stage.daily_pay == 0 {
            <strong>"Unpaid"</strong>
          } else {
            <strong>"{words.percent(stage.daily_pay, answers.daily_pay())}% pay"</strong>
            <small>"{words.dollars(stage.daily_pay)} a day"</small>
          }
        </div>
      </li>
    }
  </ol>
  <PartnerLeave plan={plan}/>
}

view PartnerLeave(plan: Plan) {
  stretches = household.partner_leave(plan).map(span => words.stretch(span, plan.ledger.answers))

  if stretches.is_empty() { return }

  <section class="partner-leave">
    <h3>"Your partner's leave"</h3>
    <p>"Your partner is home {stretches.join(", and ")}."</p>
  </section>
}

fn explain(stage: Stage, plan: Plan) -> Text {
  if stage.is_bridge(plan) {
    return "Vacation keeps you home until you qualify for bonding leave."
  }

  is_return_set = plan.ledger.answers.priority.sets_return()
  match stage.kinds.filter(kind => kind != :family) {
    [:prenatal] => words.running_out(plan) else "Time to rest. It ends when the baby arrives."
    [:recovery] if plan.ledger.days_used(:disability) > 0 => "Disability pay has a waiting week."
    [:recovery] => "This time is yours to recover in, though you don't qualify for disability pay."
    [:recovery, :disability] => "Disability pay covers part of your wages while you recover."
    [:bonding] => "Paid time with your baby, taken in one block."
    [] if is_return_set => "Family leave keeps your job safe."
    [] => "The rest of your family leave keeps your job safe."
    [:vacation] if is_return_set and stage.kinds.has(:family) =>
      "Vacation pays for these days of family leave."
    [:vacation] if is_return_set =>
      "Vacation covers the days before your return that nothing else does."
    [:vacation] if stage.kinds.has(:family) =>
      "Vacation adds time at full pay, and uses family leave too."
    [:vacation] => "Vacation goes last, where each day of it is one more day at home."
    else => "Vacation lifts these days to full pay. Each one costs a whole vacation day."
  }
}
