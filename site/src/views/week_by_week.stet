// A row for each week: which days are off, under what, and what the week pays.
import extra/data_table { column }
import ../rules/answers { Answers }
import ../rules/days { Day, date_of }
import ../rules/planner { Plan }
import ../rules/weeks { Attendance, Week, weeks_of }
import ../words
import ./kind_tag { KindTag }

pub view WeekByWeek(plan: Plan) {
  live columns = [
    column("monday", "Week of"),
    column("calendar", "Monday to Sunday", sortable: false, has_data: false),
    column("kinds", "Leave", sortable: false, has_data: false),
    column("days_off", "Days off", numeric: true),
    column("pay", "Pay", numeric: true),
  ]

  // One page holds even the longest plan.
  var query = data_table.Query { page_size: 100 }
  live table = data_table.table(
    weeks_of(plan),
    week => "{week.monday}",
    @columns,
    @query,
    on.query: @query = value,
  )

  answers = plan.ledger.answers

  <p class="lead">
    "A normal week pays {words.dollars(answers.daily_pay() * answers.workweek.days_a_week())}. "
    "Pay here includes any days that you work."
  </p>
  <data_table.Table
    table={@table}
    label="Weeks of pay and absence"
    class="in-pane"
    empty="There are no weeks of leave."
  >
    view cell(week, field) {
      <WeekCell week={week} field={field} answers={answers}/>
    }
  </data_table.Table>
}

view WeekCell(week: Week, field: Str, answers: Answers) {
  match field {
    "monday" => <strong>{words.short_date(week.monday, answers)}</strong>
    "calendar" => <div class="days">
      for i, attendance in week.days key i {
        <DayBox day={week.monday + i} attendance={attendance} answers={answers}/>
      }
    </div>
    "kinds" => <div class="kind-tags">
      for kind in week.kinds() { <KindTag kind={kind}/> }
      if week.days_off == 0 { <span class="muted">"At work"</span> }
    </div>
    "days_off" => "{week.days_off}"
    else => <span class="pay">
      <strong>{words.dollars(week.pay)}</strong> " "
      <small>"{words.percent(week.pay, week.normal_pay)}%"</small>
    </span>
  }
}

// A day off has a stripe for each kind of leave that it uses.
view DayBox(day: Day, attendance: Attendance, answers: Answers) {
  description = "{words.short_date(day, answers)}: {describe(attendance)}"

  <span
    class="day"
    class.at-work={attendance == :at_work}
    role="img"
    aria-label={description}
    data-tip={description}
  >
    if attendance is :away(kinds) {
      for kind in kinds { <i class="kind-{kind.name}"></i> }
    }
    <b>"{date_of(day).day}"</b>
  </span>
}

fn describe(attendance: Attendance) -> Text {
  match attendance {
    :free => "not a working day"
    :at_work => "at work"
    :away(kinds) => kinds.map(words.kind).join(", ")
  }
}
