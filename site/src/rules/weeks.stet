// A plan as dated weeks of pay and absence, each from Monday to Sunday.
import fields
import ./answers { Answers, Cents }
import ./days { Day, monday_of }
import ./planner { Plan }
import ./policy { Kind }
import ./schedule

pub type Attendance = free | at_work | away(List<Kind>)

// `pay` includes the wages for any days of the week that are worked.
pub data Week {
  monday: Day,
  days: List<Attendance> = [],
  days_off: Int = 0,
  pay: Cents = 0,
  normal_pay: Cents = 0,
}

pub Week is fields.Fields

// Every week from the first day off to the last, with any that are worked before a late birth.
pub fn weeks_of(plan: Plan) -> List<Week> {
  days_off = schedule.days_off(plan)
  (some(first), some(last)) = (days_off.first()?.day, days_off.last()?.day) else return []
  var found = List<Week>()
  for monday in monday_of(first)..last + 1 by 7 {
    found.push(week_from(monday, plan.ledger.answers, days_off))
  }

  found
}

fn week_from(monday: Day, answers: Answers, days_off: [schedule.DayOff]) -> Week {
  var week = Week { monday }
  for day in monday..monday + 7 {
    if day < answers.hired or not answers.workweek.includes(day) {
      week.days.push(:free)
      continue
    }

    week.normal_pay += answers.daily_pay()
    if days_off.first_where(off => off.day == day) is some(off) {
      week.days.push(:away(off.kinds))
      week.days_off += 1
      week.pay += off.pay
    } else {
      week.days.push(:at_work)
      week.pay += answers.daily_pay()
    }
  }

  week
}

pub fn Week.kinds(self) -> List<Kind> {
  Kind.all.filter(kind => @days.any(day => day is :away(kinds) and kinds.has(kind)))
}
