// How dates, lengths of time, money and the handbook's decisions are written.
import locale
import ./rules/answers { Answers, Cents, StopWork, whole_dollars }
import ./rules/days { Day, Span, Workweek, date_of }
import ./rules/misses { Miss }
import ./rules/moved_birth { Cutoff }
import ./rules/notices { Notice }
import ./rules/planner { Plan, Refusal }
import ./rules/policy { Kind, prenatal_weeks }
import ./rules/prenatal { LaterStart, days_worked_before_birth }

// Jun 7, with its year if that isn't the due date's. A plan can be more than a year long.
pub fn short_date(day: Day, answers: Answers) -> Text {
  if date_of(day).year != date_of(answers.due).year { return date(day) }
  locale.date(date_of(day), :month_and_day)
}

// Jun 7, 2027
pub fn date(day: Day) -> Text { locale.date(date_of(day)) }

// Mon, Jun 7, 2027
pub fn full_date(day: Day) -> Text { "{locale.date(date_of(day), :short_weekday)}, {date(day)}" }

pub fn date_range(first: Day, last: Day, answers: Answers) -> Text {
  if first == last { return short_date(first, answers) }
  "{short_date(first, answers)} – {short_date(last, answers)}"
}

// from Jun 7 to Jun 20, for 2 weeks
pub fn stretch(span: Span, answers: Answers) -> Text {
  (first, last) = (short_date(span.from, answers), short_date(span.until - 1, answers))
  "from {first} to {last}, for {calendar_length(span.until - span.from)}"
}

// A number of working days, in this person's own weeks.
pub fn length(days: Int, week: Workweek) -> Text { weeks_and_days(days, week.days_a_week()) }

pub fn calendar_length(days: Int) -> Text { weeks_and_days(days, 7) }

fn weeks_and_days(days: Int, days_a_week: Int) -> Text {
  (weeks, rest) = (days / days_a_week, days % days_a_week)
  if weeks == 0 { return rest.with_noun("day", "days") }
  if rest == 0 { return weeks.with_noun("week", "weeks") }
  "{weeks.with_noun("week", "weeks")}, {rest.with_noun("day", "days")}"
}

// To the nearest dollar.
pub fn dollars(cents: Cents) -> Text { "${whole_dollars(cents).with_commas()}" }

// To the nearest percent.
pub fn percent(part: Cents, whole: Cents) -> Int {
  if whole == 0 { 0 } else { (part * 100 + whole / 2) / whole }
}

pub fn shift(days: Int) -> Text {
  if days == 0 { return "On the due date" }
  "{calendar_length(days.abs())} {if days < 0 { "early" } else { "late" }}"
}

pub fn stop_work(choice: StopWork) -> Text {
  days = choice.days_before_due else return "When the baby arrives"
  "{calendar_length(days)} before the due date"
}

// A kind of leave's name, for the middle of a sentence.
pub fn kind(leave: Kind) -> Text { leave.title.lower_ascii() }

pub fn refusal(refused: Refusal, answers: Answers) -> Text {
  (start, service) = (short_date(refused.day, answers), refused.day - answers.hired)
  match refused.reason {
    :not_giving_birth => "It's only for a parent who gives birth."
    :too_few_days_a_week => "It needs {refused.kind.min_days_a_week} working days a week, and you work {answers.workweek.days_a_week()}."
    :too_new if service < 0 => "It would start on {start}, before your job does."
    :too_new => "It would start on {start}, when you have {service} of the {refused.kind.service_days} days of service that it needs."
  }
}

pub fn cutoff(risk: Cutoff, answers: Answers) -> Text {
  when = "{short_date(answers.due + risk.shift, answers)} ({shift(risk.shift)})"
  "A birth on or before {when} would lose you {kind(risk.kind)}."
}

pub fn keeping(most: Int) -> Text {
  fewer = if most == 0 { "none" } else { "at most {most.with_noun("day", "days")}" }
  "The vacation that you're keeping loses you bonding leave. Keeping {fewer} would save it."
}

pub fn stopping_later(start: LaterStart) -> Text {
  paid = start.paid_days.with_noun("paid day", "paid days")
  "You'd stop work too soon to qualify for prenatal leave. Stopping {stop_work(start.stop_work)} would give you {paid}."
}

// Returns none unless prenatal leave ends with working days still to come before the birth.
pub fn running_out(plan: Plan) -> Text? {
  worked = days_worked_before_birth(plan)
  dates = date_range(try worked.first(), try worked.last(), plan.ledger.answers)
  "Prenatal leave runs out after {prenatal_weeks} weeks, so you're back at work for {working_days(worked.size)} before the birth ({dates})."
}

pub fn miss(missed: Miss) -> Text {
  match missed {
    :later(days, :recovery) =>
      "Recovery keeps you off, so you're back {working_days(days)} later than you asked."
    :later(days, :birth) =>
      "Your date is before the birth, so you're back {working_days(days)} later than you asked."
    :later(days, :hire_date) => "Your job only begins {working_days(days)} later than you asked."
    :sooner(days) => "Leave runs out, so you're back {working_days(days)} sooner than you asked."
    :over(amount) => "Even the earliest return is ${amount.with_commas()} over your budget."
  }
}

fn working_days(days: Int) -> Text { days.with_noun("working day", "working days") }

// What sets the return, for someone who has chosen a return date or a budget.
pub fn limit(answers: Answers) -> Str {
  if answers.priority is :budget(_) { "budget" } else { "return date" }
}

pub fn notice_period(notice: Notice) -> Text {
  side = if notice.days_before < 0 { "after" } else { "before" }
  moment = if notice.leave is none { "you're back" } else { "it starts" }
  "{notice.days_before.abs()} days {side} {moment}"
}
