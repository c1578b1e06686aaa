// The policy in words. Its numbers come from the rules, so the two can't drift apart.
import ../rules/answers { max_vacation_days }
import ../rules/notices { Notice, grace_days }
import ../rules/policy { Kind, recovery_weeks }
import ../words
import ./kind_tag { KindTag }

pub view Handbook() {
  <p class="lead">"This is the whole of the {policy.employer} parental leave policy."</p>
  <ul class="tiles">
    for kind in Kind.all { <Entry kind={kind}/> }
  </ul>
  <h3>"How they fit together"</h3>
  <ul class="principles">
    <li>
      "Eligibility is tested on the first working day that a leave would cover. Qualifying later doesn't count. Service is the calendar days since your hire date, including any on leave."
    </li>
    <li>
      "A week of leave is as many days as you work in a week. Public holidays count like any other day."
    </li>
    <li>"A day under two or more kinds of leave uses a whole day of each."</li>
    <li>
      "Together they never pay more than your normal day, which is your yearly pay spread over 52 weeks of working days."
    </li>
    <li>
      "You can come back before your leave is used up, though not during recovery leave. Bonding and family leave then stop, and the rest of them is given up. Vacation that you haven't used stays saved."
    </li>
    <li>
      "If your partner works here, their recovery and other leave don't use up your shared bonding leave. Unless you say how many of their weeks are bonding leave, they all count, up to {policy.bonding_weeks_each}. This page doesn't check their own eligibility or allowances."
    </li>
    <li>
      "Deadlines before both the due date and the birth go by the due date. The rest go by the birth, and are never less than {grace_days} days after it. Confirm your return {words.notice_period(:going_back)}, unless that deadline is put back until after your return. If the birth moves your return, that deadline goes by the birth too."
    </li>
  </ul>
}

view Entry(kind: Kind) {
  <li class="entry">
    <div><KindTag kind={kind}/></div>
    <p>{describe(kind)}</p>
    <dl>
      <dt>"Pay"</dt>
      <dd>
        if kind.pay_percent == 0 { "None of its own" } else { "{kind.pay_percent}%" }
      </dd>
      <dt>"Needs"</dt>
      <dd>{requirements(kind)}</dd>
      for notice in Notice.all.filter(it => it.leave == kind) {
        <dt>"Notice"</dt>
        <dd>{words.notice_period(notice)}</dd>
      }
    </dl>
  </li>
}

fn describe(kind: Kind) -> Text {
  match kind {
    :prenatal => "For a parent who gives birth. It starts 1, 2, 3 or 4 weeks before the due date and ends at the birth, or after {policy.prenatal_weeks} weeks if that comes first. If it runs out, you work until the baby arrives."
    :recovery => "For a parent who gives birth. It's {recovery_weeks(:gives_birth)} weeks from the birth, or {recovery_weeks(:has_cesarean)} after a cesarean."
    :disability =>
      "It runs alongside recovery leave, after a {policy.disability_wait_weeks}-week wait."
    :bonding => "It's {policy.bonding_weeks_each} weeks in one block, straight after the birth or recovery. Only vacation may come between. Two parents who work here share {policy.bonding_weeks_per_couple} weeks, and your partner's bonding weeks are counted first."
    :family => "It protects your job for {policy.family_weeks} weeks from the birth, and runs alongside any other leave in that time."
    :vacation => "You can save up to {max_vacation_days} days. Take a day by itself, or use it to top up another leave's pay. Any that you keep are still yours when you're back."
  }
}

fn requirements(kind: Kind) -> Text {
  if kind.service_days == 0 { return "No minimum service" }
  service = "{kind.service_days} days of service"
  if kind.min_days_a_week == 1 { return service }
  "{service}, and {kind.min_days_a_week} working days a week"
}
