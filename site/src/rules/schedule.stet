// Reads a plan's bookings as the days, stages and totals that a parent wants to see.
import ./answers { Cents }
import ./days { Day }
import ./ledger { Booking }
import ./planner { Plan }
import ./policy { Kind }

// A working day away, with every kind of leave that covers it, in the handbook's order.
pub data DayOff { day: Day, kinds: List<Kind> = [], pay: Cents = 0 }

pub fn days_off(plan: Plan) -> List<DayOff> {
  // The page's figures are made from these, so the ledger's rules have to reach them.
  claim every off in result { off.pay == plan.ledger.pay_on(off.day) }
  claim every off in result { off.pay <= plan.ledger.answers.daily_pay() }
  claim every booking in plan.ledger.bookings {
    any off in result { off.day == booking.day and off.kinds.has(booking.kind) }
  }

  claim every off in result {
    not off.kinds.is_empty() and every kind in off.kinds { plan.ledger.has(off.day, kind) }
  }

  claim every later in 0..result.size {
    every earlier in 0..later { result[earlier].day != result[later].day }
  }

  var days = Map<Day, DayOff>()
  bookings = plan.ledger.bookings.sorted_by(it => (it.day, Int(it.kind)))
  for i, booking in bookings {
    invariant every day, off in days { off.day == day }
    invariant every day, off in days {
      not off.kinds.is_empty() and every kind in off.kinds { plan.ledger.has(day, kind) }
    }

    invariant every done in bookings[..i] {
      days.get(done.day) is some(off) and off.kinds.has(done.kind)
    }

    invariant every day: Day {
      (days.get(day)?.pay else 0) == bookings[..i].sum(it => it.pay_on(day))
    }

    edit day_off = days.get_or_insert(booking.day, DayOff { day: booking.day })
    day_off.kinds.push(booking.kind)
    day_off.pay += booking.pay
  }

  days.values()
}

pub data Totals { first_day: Day?, back_at_work: Day, days_off: Int, pay: Cents, pay_lost: Cents }

pub fn totals(plan: Plan) -> Totals {
  days = days_off(plan)
  pay = days.sum(day_off => day_off.pay)
  Totals {
    first_day: days.first()?.day,
    back_at_work: plan.back_at_work(),
    days_off: days.size,
    pay,
    pay_lost: plan.pay_lost(),
  }
}

// Working days in a row that are under the same kinds of leave, and so have the same pay.
pub data Stage { key first: Day, last: Day, days: Int, kinds: List<Kind>, daily_pay: Cents }

pub fn stages(plan: Plan) -> List<Stage> {
  var found = List<Stage>()
  for off in days_off(plan) {
    if found.last()?.kinds == off.kinds {
      edit stage = found[found.size - 1]
      stage.last = off.day
      stage.days += 1
    } else {
      found.push(Stage {
        first: off.day,
        last: off.day,
        days: 1,
        kinds: off.kinds,
        daily_pay: off.pay,
      })
    }
  }

  found
}

// Whether this is vacation that's there to reach the day when bonding leave can start.
pub fn Stage.is_bridge(self, plan: Plan) -> Bool {
  start = plan.ledger.answers.workweek.first_from(@last + 1)
  @kinds == [:vacation] and plan.ledger.has(start, :bonding)
}

// What each kind of leave adds to a day's pay in this stage, leaving out those that add nothing.
pub fn Stage.shares(self, plan: Plan) -> List<Booking> {
  plan.ledger.bookings.filter(it => it.day == @first and it.pay > 0)
}

// Working days in a row that are under one kind of leave, whatever else covers them.
pub data Run { key first: Day, last: Day, days: Int }

pub fn runs(plan: Plan, kind: Kind) -> List<Run> {
  week = plan.ledger.answers.workweek
  var found = List<Run>()
  for booking in plan.ledger.bookings.filter(it => it.kind == kind).sorted_by(it => it.day) {
    if found.last() is some(previous) and week.first_from(previous.last + 1) == booking.day {
      found[found.size - 1] = Run { ..previous, last: booking.day, days: previous.days + 1 }
    } else {
      found.push(Run { first: booking.day, last: booking.day, days: 1 })
    }
  }

  found
}
