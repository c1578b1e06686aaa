// A lane for each kind of leave, so that overlaps show, above a chart of what they pay together.
import locale
import ../rules/days { Span, date_of }
import ../rules/household
import ../rules/planner { Plan }
import ../rules/policy { Kind, kinds_for }
import ../rules/prenatal { days_worked_before_birth }
import ../rules/schedule { Stage, runs, stages }
import ../words
import ./axis { Axis }

// `expected` is the plan for the due date, which is outlined if the birth is on another day.
pub view Timeline(expected: Plan, plan: Plan) {
  live scale = Axis.around(plan).joined(Axis.around(expected))

  <div class="timeline">
    <Guides scale={@scale} plan={plan}/>
    for kind in kinds_for(plan.ledger.answers.role) {
      <KindLane scale={@scale} expected={expected} plan={plan} kind={kind}/>
    }
    if not household.partner_leave(plan).is_empty() { <PartnerLane scale={@scale} plan={plan}/> }
    <Lane title="Your pay" class="pay-lane">
      <span class="normal">"Normal pay"</span>
      for stage in stages(plan) { <PayColumn scale={@scale} plan={plan} stage={stage}/> }
      <WorkedColumn scale={@scale} plan={plan}/>
    </Lane>
  </div>
}

view Guides(scale: Axis, plan: Plan) {
  <div class="guides" aria-hidden="true">
    for first in scale.months() {
      <span class="month" style.left="{scale.position(first)}%">
        {locale.date(date_of(first), :short_month)}
      </span>
    }
    <span class="birth" style.left="{scale.position(plan.birth)}%">
      <b>"Birth, {words.short_date(plan.birth, plan.ledger.answers)}"</b>
    </span>
  </div>
}

view Lane(title: Str, children: view(), ...div) {
  <div class="lane" role="group" aria-label="{title} on the timeline" ...>
    <span class="title">{title}</span>
    <div class="track">children()</div>
  </div>
}

view KindLane(scale: Axis, expected: Plan, plan: Plan, kind: Kind) {
  live taken = runs(plan, kind)

  week = plan.ledger.answers.workweek

  <Lane title={kind.title} class="kind-{kind.name}">
    if expected.birth != plan.birth {
      for run in runs(expected, kind) {
        <Outline scale={scale} span={week.absence(run.first, run.last)}/>
      }
    }
    for i, run in @taken key i {
      <Bar
        scale={scale}
        span={week.absence(run.first, run.last)}
        length={words.length(run.days, week)}
        dates={words.date_range(run.first, run.last, plan.ledger.answers)}
      />
    }
    if @taken.is_empty() {
      <span class="nothing">
        if plan.refusal(kind) is none { "Not used" } else { "Not eligible" }
      </span>
    }
  </Lane>
}

view PartnerLane(scale: Axis, plan: Plan) {
  <Lane title="Partner home" class="kind-other">
    for i, span in household.partner_leave(plan) key i {
      <Bar
        scale={scale}
        span={span}
        length={words.calendar_length(span.until - span.from)}
        dates={words.date_range(span.from, span.until - 1, plan.ledger.answers)}
      />
    }
  </Lane>
}

view Bar(scale: Axis, span: Span, length: Str, dates: Str) {
  <div
    class="bar"
    role="img"
    tabindex="0"
    aria-label="{dates}: {length}"
    data-tip="{dates}: {length}"
    style.left="{scale.position(span.from)}%"
    style.width="{scale.width(span)}%"
  >
    <span>{length}</span>
  </div>
}

view Outline(scale: Axis, span: Span) {
  <div
    class="outline"
    style.left="{scale.position(span.from)}%"
    style.width="{scale.width(span)}%"
  ></div>
}

// The top of the lane is normal pay, and each kind of leave has its share of the column.
view PayColumn(scale: Axis, plan: Plan, stage: Stage) {
  normal = plan.ledger.answers.daily_pay()
  span = plan.ledger.answers.workweek.absence(stage.first, stage.last)
  share = words.percent(stage.daily_pay, normal)
  dates = words.date_range(stage.first, stage.last, plan.ledger.answers)

  <Column scale={scale} span={span} description="{dates}: {share}% of normal pay">
    for booking in stage.shares(plan) key booking.kind {
      <div
        class="share kind-{booking.kind.name}"
        style.height="{words.percent(booking.pay, normal)}%"
      ></div>
    }
    <span class.unpaid={stage.daily_pay == 0}>"{share}%"</span>
  </Column>
}

// Left empty, the days at work before a late birth would look like unpaid leave.
view WorkedColumn(scale: Axis, plan: Plan) {
  worked = days_worked_before_birth(plan)
  (some(first), some(last)) = (worked.first(), worked.last()) else return
  span = plan.ledger.answers.workweek.absence(first, last)
  description = "{words.date_range(first, last, plan.ledger.answers)}: at work, on normal pay"

  <Column scale={scale} span={span} description={description} class="worked kind-other">
    <div class="share" style.height="100%"></div>
    <span>"Work"</span>
  </Column>
}

view Column(scale: Axis, span: Span, description: Str, children: view(), ...div) {
  <div
    class="column"
    role="img"
    aria-label={description}
    data-tip={description}
    style.left="{scale.position(span.from)}%"
    style.width="{scale.width(span)}%"
    ...
  >
    children()
  </div>
}
