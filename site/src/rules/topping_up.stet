// The proof that topping up a ledger's worst-paid days gives up the least.
part of ledger

// This has the days off and the leave that `longest` has before `back`, and none from then on. It
// may use its vacation in any way that does that.
pub spec fn Ledger.follows_until(self, back: Day, longest: Ledger) -> Bool {
  @answers == Answers { ..longest.answers, priority: @answers.priority }
    and (every day: Day { @is_off(day) == (day < back and longest.is_off(day)) })
    and (every kind: Kind {
      every day: Day {
        kind == :vacation or @has(day, kind) == (day < back and longest.has(day, kind))
      }
    })
}

pub spec fn Ledger.is_topped_up(self, day: Day) -> Bool {
  @has(day, :vacation) and any kind: Kind { kind != :vacation and @has(day, kind) }
}

pub spec fn Ledger.is_worse_paid(self, day: Day, other: Day) -> Bool {
  @base_pay(day) < @base_pay(other) or (@base_pay(day) == @base_pay(other) and day < other)
}

// No top-up is wasted. A day is only left short if no vacation is left to spend, and then each day
// that's topped up is worse paid, or is paid the same and comes earlier.
pub spec fn Ledger.tops_up_worst_days_from(self, from: Day) -> Bool {
  (every day: Day {
    if @is_topped_up(day) { @base_pay(day) < @answers.daily_pay() }
  })
    and every short: Day {
      if short >= from and @lost_on(short) > 0 {
        @days_left(:vacation) == 0 and every day: Day {
          if @is_topped_up(day) { @is_worse_paid(day, short) }
        }
      }
    }
}

// Whoever is back no sooner gives up no less, however they use their vacation.
//
// Put a price on a vacation day: the most that `best` loses on any day. Counting that price, no day
// costs `best` more than it costs `other`. And unless the price is 0, `best` pays for the most
// days.
pub proof fn topping_up_is_best(
  best: Ledger,
  other: Ledger,
  longest: Ledger,
  from: Day,
  back: Day,
  later: Day,
) {
  require from <= back <= later
  require best.follows_until(back, longest) and other.follows_until(later, longest)
  require best.tops_up_worst_days_from(from)
  require every day: Day { day >= from or not best.has(day, :vacation) }
  claim best.lost_between(from, later) <= other.lost_between(from, later)

  spec price = best.worst_loss(from, later)
  prove best.answers.daily_pay() == other.answers.daily_pay()
  prove every day in from..back { best.base_pay(day) == other.base_pay(day) }
  prove every day in from..later {
    if best.has(day, :vacation) { price <= best.answers.daily_pay() - best.base_pay(day) }
  } by {
    cases best.is_topped_up(day)
  }

  prove every day in from..later {
    best.priced_loss(day, price) <= other.priced_loss(day, price)
  }

  priced_losses_add_up(best, other, from, later, price)
  all_are_used_between(best, :vacation, from, later)
  prove price == 0 or other.days_used(:vacation) <= best.days_used(:vacation)
}

spec fn Ledger.worst_loss(self, from: Day, until: Day) -> Cents {
  claim result >= 0 and every day in from..until { @lost_on(day) <= result }
  claim result == 0 or any day in from..until { @lost_on(day) == result }
  decreases until - from

  if until <= from { 0 } else { max(@worst_loss(from, until - 1), @lost_on(until - 1)) }
}

spec fn Ledger.priced_loss(self, day: Day, price: Cents) -> Cents {
  if @has(day, :vacation) { price } else { @lost_on(day) }
}

proof fn priced_losses_add_up(best: Ledger, other: Ledger, from: Day, until: Day, price: Cents) {
  require from <= until
  require every day in from..until {
    best.priced_loss(day, price) <= other.priced_loss(day, price)
  }

  claim best.lost_between(from, until) + price * best.used_between(:vacation, from, until)
    <= other.lost_between(from, until) + price * other.used_between(:vacation, from, until)
  decreases until - from

  if from < until {
    priced_losses_add_up(best, other, from, until - 1, price)
    one_more_day(best, :vacation, from, until - 1)
    one_more_day(other, :vacation, from, until - 1)
  }
}
