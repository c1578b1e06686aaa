// What a parent has told us. The types rule out any answers that can't be planned for.
import json { Json }
import ./days { Day, Workweek, monday_of }
import ./policy { bonding_weeks_each }

pub const max_salary = 10_000_000
pub const max_budget = 10_000_000
pub const max_vacation_days = 60
pub const max_partner_weeks = 52

// A day in the years 1950 to 2099, which leaves out a year that's only half typed.
const first_likely_day = -7305
const last_likely_day = 47_481
pub type LikelyDay = Int where first_likely_day <= it <= last_likely_day
pub type Salary = Int where 1 <= it <= max_salary
pub type VacationDays = Int where 0 <= it <= max_vacation_days
pub type PartnerWeeks = Int where 0 <= it <= max_partner_weeks
pub type BondingWeeks = Int where 0 <= it <= bonding_weeks_each
pub type Budget = Int where 0 <= it <= max_budget
pub type Cents = Int

// Money is shown to the nearest dollar, and that's what a budget is compared with.
pub fn whole_dollars(cents: Cents) -> Int {
  claim if cents >= 0 { 100 * result - 50 <= cents < 100 * result + 50 }

  (cents + 50) / 100
}

// How many days after the due date a baby is born. It's negative for an early birth.
pub const earliest_shift = -140
pub const latest_shift = 21
pub type Shift = Int where earliest_shift <= it <= latest_shift

pub type Birthday = Int
  where first_likely_day + earliest_shift <= it <= last_likely_day + latest_shift

// A return can be asked for until the end of 2101, which is after the longest leave from 2099.
pub type ReturnDay = Int where first_likely_day <= it <= last_likely_day + 2 * 365

pub type Role = gives_birth | has_cesarean | other_parent
pub type Partner = nobody | works_elsewhere | colleague
pub type Priority = pay | balance | time | return_date(ReturnDay) | budget(Budget)

// Whether the parent's own limit decides the return. Otherwise it comes when the leave is used up.
pub fn Priority.sets_return(self) -> Bool { self is :return_date(_) | :budget(_) }

// When someone who gives birth would like to stop work, from the latest to the earliest.
pub table StopWork   | days_before_due: Int? {
  at_birth           | none
  one_week_before    | 7
  two_weeks_before   | 14
  three_weeks_before | 21
  four_weeks_before  | 28
}

// The claims about prenatal leave go by that table, so this ties it to the policy.
claim StopWork.at_birth.days_before_due is none
  and StopWork.one_week_before.days_before_due == 7
  and StopWork.two_weeks_before.days_before_due == 2 * 7
  and StopWork.three_weeks_before.days_before_due == 3 * 7
  and StopWork.four_weeks_before.days_before_due == 4 * 7

pub Role is Json
pub Partner is Json
pub Priority is Json
pub StopWork is Json

pub data Answers is Json {
  due: LikelyDay,
  role: Role,
  stop_work: StopWork,
  hired: LikelyDay,
  workweek: Workweek,
  salary: Salary,
  vacation_days: VacationDays,
  // How many of those days no plan may spend.
  vacation_kept: VacationDays = 0,
  partner: Partner,
  partner_weeks_at_birth: PartnerWeeks,
  partner_weeks_after: PartnerWeeks,
  // How many of those weeks are bonding leave, or none if that hasn't been said.
  partner_bonding_weeks: BondingWeeks? = none,
  priority: Priority,
}
  where hired <= due
    and vacation_kept <= vacation_days
    and (partner_bonding_weeks else 0) <= partner_weeks_at_birth + partner_weeks_after

// Normal pay for one working day, rounded down to the cent. A year has 52 weeks.
pub fn Answers.daily_pay(self) -> Cents {
  spec days_a_year = 52 * @workweek.days_a_week()
  claim 0 <= result <= @salary * 100
  claim result * days_a_year <= @salary * 100 < (result + 1) * days_a_year

  @salary * 100 / (52 * @workweek.days_a_week())
}

// The answers that a first visit starts from. This parent's first anniversary at work is a week
// before the due date, so an early birth has something to change.
pub fn example(today: Day) -> Answers {
  due = monday_of(today) + 14 * 7
  Answers {
    due,
    role: :gives_birth,
    stop_work: :two_weeks_before,
    hired: due - 372,
    workweek: Workweek { is_worked: [true, true, true, true, true, false, false] },
    salary: 78_000,
    vacation_days: 12,
    vacation_kept: 0,
    partner: :works_elsewhere,
    partner_weeks_at_birth: 2,
    partner_weeks_after: 4,
    priority: :time,
  }
}
