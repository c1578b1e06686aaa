// For each kind of leave: the day it was tested on, the answer, and how much of it the plan uses.
import ../rules/keeping { most_to_keep_for_bonding }
import ../rules/planner { Plan }
import ../rules/policy { Kind, allowance, kinds_for }
import ../rules/prenatal { later_start }
import ../rules/schedule { runs }
import ../words
import ./kind_tag { KindTag }

pub view Eligibility(plan: Plan) {
  <p class="lead">
    "Each kind of leave is tested on the day it would start. A day under two kinds uses a day of each."
  </p>
  <ul class="tiles">
    for kind in kinds_for(plan.ledger.answers.role) { <Verdict plan={plan} kind={kind}/> }
  </ul>
}

view Verdict(plan: Plan, kind: Kind) {
  answers = plan.ledger.answers

  <li class="verdict kind-{kind.name}">
    if runs(plan, kind).first() is some(run) {
      <header><KindTag kind={kind}/><span class="badge success">"Eligible"</span></header>
      <p>
        "It starts on {words.short_date(run.first, answers)}, when you have "
        "{(run.first - answers.hired).with_noun("day", "days")} of service. "
        if kind.service_days == 0 { "There's no minimum." } else { "It needs {kind.service_days}." }
      </p>
      if kind == :prenatal and words.running_out(plan) is some(warning) {
        <p class="running-out">{warning}</p>
      }
      <Usage
        used={plan.ledger.days_used(kind)}
        allowed={allowance(answers, kind)}
        kept={if kind == :vacation { answers.vacation_kept } else { 0 }}
      />
    } else if plan.refusal(kind) is some(refusal) {
      <header><KindTag kind={kind}/><span class="badge danger">"Not eligible"</span></header>
      <p>{words.refusal(refusal, answers)}</p>
      if kind == :prenatal and later_start(plan) is some(start) {
        <p class="stopping-later">{words.stopping_later(start)}</p>
      }
      if kind == :bonding and most_to_keep_for_bonding(plan) is some(most) {
        <p class="keeping">{words.keeping(most)}</p>
      }
    } else {
      <header><KindTag kind={kind}/><span class="badge">"Not used"</span></header>
      <p>{why_unused(plan, kind)}</p>
    }
  </li>
}

view Usage(used: Int, allowed: Int, kept: Int) {
  <div class="usage">
    <div class="gauge"><div style.width="{words.percent(used, allowed)}%"></div></div>
    <small>
      "{used} of {allowed.with_noun("day", "days")} used"
      if kept > 0 { ", and {kept} more kept" }
    </small>
  </div>
}

fn why_unused(plan: Plan, kind: Kind) -> Str {
  match kind {
    :prenatal if plan.ledger.answers.stop_work == :at_birth =>
      "You've chosen to work until the baby arrives."
    :prenatal => "The baby arrives before your first day of it."
    :vacation if plan.ledger.days_left(:vacation) > 0 =>
      "No day before your return would gain from it."
    :vacation if plan.ledger.answers.vacation_kept > 0 => "You're keeping all that you've saved."
    :vacation => "You have none saved."
    :bonding | :family => "You qualify, but you're back at work before it would start."
    :recovery | :disability => "This plan has no days for it to cover."
  }
}
