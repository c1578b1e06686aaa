// Parents and dates that the other tests share.
import time
import ./answers { Answers, BondingWeeks, Partner, Priority, Role, Salary, StopWork, VacationDays }
import ./days { Day, Weekday, Workweek }

pub fn day(text: Str) -> Day {
  (time.Date.parse(text) else panic("not a date")).day_number()
}

pub const weekdays = Workweek { is_worked: [true, true, true, true, true, false, false] }

pub const tuesday_and_thursday = Workweek {
  is_worked: [false, true, false, true, false, false, false],
}

// Ada earns $300 a day. She's due on a Monday, 372 days after she was hired.
pub fn ada() -> Answers {
  Answers {
    due: day("2027-06-07"),
    role: :gives_birth,
    stop_work: :two_weeks_before,
    hired: day("2026-05-31"),
    workweek: weekdays,
    salary: 78_000,
    vacation_days: 12,
    partner: :works_elsewhere,
    partner_weeks_at_birth: 2,
    partner_weeks_after: 4,
    priority: :time,
  }
}

type Service = Int where 0 <= it <= 450
type FewWeeks = Int where 0 <= it <= 9
type WeeksFromDue = Int where -4 <= it <= 30
type PercentOfPay = Int where 0 <= it <= 30

// A priority whose date or budget is near enough to the leave to fall inside it.
pub type Wish = pay | balance | time | back_after(WeeksFromDue, Weekday) | spend(PercentOfPay)

// A generated parent, who was hired recently enough for the handbook's thresholds to matter.
pub data AnyParent {
  due_weekday: Weekday,
  service: Service,
  role: Role,
  stop_work: StopWork,
  workweek: Workweek,
  salary: Salary,
  vacation_days: VacationDays,
  vacation_kept: VacationDays?,
  partner: Partner,
  partner_weeks: (FewWeeks, FewWeeks),
  partner_bonding_weeks: BondingWeeks?,
  wish: Wish,
}

pub fn AnyParent.answers(self) -> Answers {
  due = day("2027-06-07") + @due_weekday
  in_all = @partner_weeks.0 + @partner_weeks.1
  Answers {
    due,
    role: @role,
    stop_work: @stop_work,
    hired: due - @service,
    workweek: @workweek,
    salary: @salary,
    vacation_days: @vacation_days,
    vacation_kept: (@vacation_kept else 0) % (@vacation_days + 1),
    partner: @partner,
    partner_weeks_at_birth: @partner_weeks.0,
    partner_weeks_after: @partner_weeks.1,
    partner_bonding_weeks: @partner_bonding_weeks.map(weeks => min(weeks, in_all)),
    priority: match @wish {
      :pay => Priority.pay
      :balance => :balance
      :time => :time
      :back_after(weeks, days) => :return_date(due + 7 * weeks + days)
      :spend(percent) => :budget(@salary * percent / 100)
    },
  }
}

// Whether a day comes after all five weeks of prenatal leave, but before the birth.
pub fn is_past_prenatal_leave(answers: Answers, birth: Day, date: Day) -> Bool {
  match answers.stop_work {
    :three_weeks_before => answers.due + 14 <= date < birth
    :four_weeks_before => answers.due + 7 <= date < birth
    :at_birth | :one_week_before | :two_weeks_before => false
  }
}
