// Why a plan doesn't meet its return date or its budget, and by how much.
import ./answers { whole_dollars }
import ./planner { Plan }

// What keeps someone from being back as soon as they asked.
pub type Obstacle = recovery | birth | hire_date

// The days are working days.
pub type Miss = later(days: Int, obstacle: Obstacle) | sooner(days: Int) | over(dollars: Int)

// Returns none if the plan meets its date or budget, or has neither.
pub fn miss_of(plan: Plan) -> Miss? {
  spec answers = plan.ledger.answers
  claim (result is none) == match answers.priority {
    :pay | :balance | :time => true
    :return_date(date) => plan.back_at_work() == answers.workweek.first_from(date)
    :budget(dollars) => plan.pay_lost() < 100 * dollars + 50
  }

  week = plan.ledger.answers.workweek
  match plan.ledger.answers.priority {
    :pay | :balance | :time => {}
    :return_date(date) => {
      (asked, back) = (week.first_from(date), plan.back_at_work())
      if asked < back {
        return :later(week.days_between(asked, back).size, obstacle(plan))
      }

      if back < asked { return :sooner(week.days_between(back, asked).size) }
    }
    :budget(dollars) => {
      cost = whole_dollars(plan.pay_lost())
      if cost > dollars { return :over(cost - dollars) }
    }
  }

  none
}

fn obstacle(plan: Plan) -> Obstacle {
  if plan.ledger.days_used(:recovery) > 0 { return :recovery }
  if plan.birth < plan.ledger.answers.hired { :hire_date } else { :birth }
}
