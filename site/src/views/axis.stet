// Where dates fall along the timeline.
import ../rules/days { Day, Span, date_of }
import ../rules/household
import ../rules/planner { Plan }
import ../rules/schedule

const margin_days = 7
const max_month_labels = 9

pub data Axis { from: Day, until: Day } where from < until

pub fn Axis.around(plan: Plan) -> Axis {
  start = min(schedule.totals(plan).first_day else plan.birth, plan.birth)
  Axis { from: start - margin_days, until: household.childcare_start(plan) + margin_days }
}

pub fn Axis.joined(self, other: Axis) -> Axis {
  Axis { from: min(@from, other.from), until: max(@until, other.until) }
}

// These two are percentages of the whole axis.
pub fn Axis.position(self, day: Day) -> F64 { 100.0 * F64(day - @from) / F64(@until - @from) }

pub fn Axis.width(self, span: Span) -> F64 { @position(span.until) - @position(span.from) }

// The first days of the months to label. A long axis skips some, so that the rest have room.
pub fn Axis.months(self) -> List<Day> {
  var firsts = List<Day>()
  for day in @from..@until - margin_days {
    if date_of(day).day == 1 { firsts.push(day) }
  }

  firsts.chunks(max(1, firsts.size.ceil_div(max_month_labels))).map(group => group[0])
}
