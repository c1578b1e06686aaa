// All that the page knows. The plans are worked out afresh from it, and are never stored.
import locale
import ./rules/answers { example }
import ./rules/days { Day }
import ./rules/planner { Plan }

pub var today = read_today()

pub live given = example(@today)
pub live plan = Plan(@given, @given.due)

fn read_today() -> Day {
  (locale.local_date(Clock.now()) else panic("the clock gives a date")).day_number()
}
