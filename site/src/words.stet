// How dates, lengths of time and money are written.
import locale
import ./rules/answers { Cents }
import ./rules/days { Day, Workweek, date_of }

// Jun 7
pub fn short_date(day: Day) -> Text { locale.date(date_of(day), :month_and_day) }

// Jun 7, 2027
pub fn date(day: Day) -> Text { locale.date(date_of(day)) }

// Mon, Jun 7, 2027
pub fn full_date(day: Day) -> Text { "{locale.date(date_of(day), :short_weekday)}, {date(day)}" }

pub fn date_range(first: Day, last: Day) -> Text {
  if first == last { short_date(first) } else { "{short_date(first)} – {short_date(last)}" }
}

// A number of working days, in this person's own weeks.
pub fn length(days: Int, week: Workweek) -> Text { weeks_and_days(days, week.days_a_week()) }

pub fn calendar_length(days: Int) -> Text { weeks_and_days(days, 7) }

fn weeks_and_days(days: Int, days_a_week: Int) -> Text {
  (weeks, rest) = (days / days_a_week, days % days_a_week)
  if weeks == 0 { return rest.with_noun("day", "days") }
  if rest == 0 { return weeks.with_noun("week", "weeks") }
  "{weeks.with_noun("week", "weeks")}, {rest.with_noun("day", "days")}"
}

// To the nearest dollar.
pub fn dollars(cents: Cents) -> Text { "${((cents + 50) / 100).with_commas()}" }

// To the nearest percent.
pub fn percent(part: Cents, whole: Cents) -> Int {
  if whole == 0 { 0 } else { (part * 100 + whole / 2) / whole }
}
