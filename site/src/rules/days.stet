// Dates and working weeks. The rules count in whole days, so that a date is just a number.
import json { Json }
import time

// The number of days since January 1, 1970.
pub type Day = Int

// A day in the years 0 to 9999, to which weeks can be added without overflow.
pub type CalendarDay = time.DayNumber

// Monday is 0, and Sunday is 6.
pub type Weekday = Int where 0 <= it < 7

pub fn date_of(day: Day) -> time.Date { time.Date.from_day_number(day) }

pub fn weekday_of(day: Day) -> Weekday {
  // Day 0 was a Thursday.
  (day.floor_mod(7) + 3) % 7
}

pub fn monday_of(day: Day) -> Day { day - weekday_of(day) }

// The days from `from`, up to but not including `until`.
pub data Span { key from: Day, until: Day }

// The days that someone works each week, from Monday to Sunday.
pub data Workweek is Json { is_worked: [Bool; 7] } where is_worked.has(true)

pub fn Workweek.days_a_week(self) -> Int {
  claim 1 <= result <= 7

  @is_worked.count(is_worked => is_worked)
}

pub fn Workweek.includes(self, day: Day) -> Bool { @is_worked[weekday_of(day)] }

// The claims about plans go by `includes`, so this ties it to the calendar.
pub proof fn working_days_follow_the_calendar(week: Workweek, weeks: Int, weekday: Weekday) {
  require -10_000 <= weeks <= 10_000

  // Day 20,976 is Monday, June 7, 2027.
  claim week.includes(20_976 + 7 * weeks + weekday) == week.is_worked[weekday]
}

// The first working day that's on or after `day`.
pub fn Workweek.first_from(self, day: CalendarDay) -> Day {
  claim never panics
  claim day <= result < day + 7 and @includes(result)
  claim every skipped in day..result { not @includes(skipped) }

  for candidate in day..day + 6 {
    if @includes(candidate) { return candidate }
  }

  // Every week has a working day, and the loop has tried all the others.
  prove every weekday in 0..7 { not @is_worked[weekday] or @includes(day + 6) } by {
    prove @includes(day + (weekday + 7 - weekday_of(day)) % 7) == @is_worked[weekday]
  }

  day + 6
}

// The working days from `from`, up to but not including `until`.
pub fn Workweek.days_between(self, from: Day, until: Day) -> List<Day> {
  claim result.size == @count_between(from, until)
  claim every day in result { from <= day < until and @includes(day) }
  claim every day in from..until { result.has(day) == @includes(day) }

  var found = List<Day>()
  for day in from..until {
    invariant found.size == @count_between(from, day)
    invariant every earlier in found { from <= earlier < day and @includes(earlier) }
    invariant every earlier in from..day { found.has(earlier) == @includes(earlier) }

    if @includes(day) { found.push(day) }
  }

  found
}

// The time away that a run of working days gives, which includes any weekend at its end.
pub fn Workweek.absence(self, first: Day, last: Day) -> Span {
  Span { from: first, until: @first_from(last + 1) }
}

pub spec fn Workweek.count_between(self, from: Day, until: Day) -> Int {
  claim result >= 0
  decreases until - from

  if until <= from { return 0 }
  @count_between(from, until - 1) + if @includes(until - 1) { 1 } else { 0 }
}

// Whole weeks hold the same number of working days, whichever day they start on.
pub proof fn whole_weeks(week: Workweek, from: CalendarDay, weeks: Int) {
  require 0 <= weeks <= 60
  claim week.count_between(from, from + 7 * weeks) == weeks * week.days_a_week()
  decreases weeks

  if weeks > 0 { whole_weeks(week, from, weeks - 1) }
}

pub proof fn counts_add_up(week: Workweek, from: Day, middle: Day, until: Day) {
  require from <= middle <= until
  claim week.count_between(from, until)
    == week.count_between(from, middle) + week.count_between(middle, until)
  decreases until - middle

  if middle < until { counts_add_up(week, from, middle, until - 1) }
}

// An allowance of whole weeks, used on each working day, runs out just as those weeks end.
pub proof fn weeks_run_out(week: Workweek, from: CalendarDay, weeks: Int) {
  require 0 <= weeks <= 60

  spec end = from + 7 * weeks
  spec allowed = weeks * week.days_a_week()
  claim week.count_between(from, end) == allowed
  claim every day: Day {
    if day <= end { week.count_between(from, day) <= allowed }
  }

  claim every day: Day {
    if day >= end { week.count_between(from, day) >= allowed }
  }

  claim every day in from..end {
    if week.includes(day) { week.count_between(from, day) < allowed }
  }

  whole_weeks(week, from, weeks)

  prove every day in from..end {
    if week.includes(day) { week.count_between(from, day) < allowed }
  } by {
    counts_add_up(week, from, day + 1, end)
  }
}

pub spec fn Workweek.is_free(self, from: Day, until: Day) -> Bool {
  from <= until and every day in from..until { not @includes(day) }
}

// A count is the same if it starts after some days that aren't worked.
pub proof fn skip_free_days(week: Workweek, from: Day, next: Day) {
  require week.is_free(from, next)
  claim every until: Day {
    week.count_between(from, until) == week.count_between(next, until)
  }

  prove every until: Day {
    week.count_between(from, until) == week.count_between(next, until)
  } by {
    if from <= until { free_days_count_none(week, from, min(next, until)) }
  }
}

proof fn free_days_count_none(week: Workweek, from: Day, until: Day) {
  require week.is_free(from, until)
  claim week.count_between(from, until) == 0
  decreases until - from

  if from < until { free_days_count_none(week, from, until - 1) }
}

pub proof fn counts_grow(week: Workweek, from: Day) {
  claim every later: Day {
    every day in from..later {
      week.count_between(from, day) <= week.count_between(from, later)
    }
  }
}
