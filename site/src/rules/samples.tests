// Parents and dates that the other tests share.
import time
import ./answers { Answers }
import ./days { Day, Workweek }

pub fn day(text: Str) -> Day {
  (time.Date.parse(text) else panic("not a date")).day_number()
}

pub const weekdays = Workweek { is_worked: [true, true, true, true, true, false, false] }

pub const tuesday_and_thursday = Workweek {
  is_worked: [false, true, false, true, false, false, false],
}

// Ada earns $300 a day. She's due on a Monday, 372 days after she was hired.
pub fn ada() -> Answers {
  Answers {
    due: day("2027-06-07"),
    role: :gives_birth,
    stop_work: :two_weeks_before,
    hired: day("2026-05-31"),
    workweek: weekdays,
    salary: 78_000,
    vacation_days: 12,
    partner: :works_elsewhere,
    partner_weeks_at_birth: 2,
    partner_weeks_after: 4,
    priority: :time,
  }
}
