// What a ledger gives up, and the proof that topping up its worst-paid days gives up the least.
part of ledger

// What a day is paid by all but vacation.
pub spec fn Ledger.base_pay(self, day: Day) -> Cents {
  benefits = @benefit(day, :prenatal) + @benefit(day, :disability) + @benefit(day, :bonding)
  min(benefits, @answers.daily_pay())
}

spec fn Ledger.benefit(self, day: Day, kind: Kind) -> Cents {
  if @has(day, kind) { daily_benefit(@answers, kind) } else { 0 }
}

pub spec fn Ledger.lost_on(self, day: Day) -> Cents {
  claim result >= 0

  if @is_off(day) and not @has(day, :vacation) { @answers.daily_pay() - @base_pay(day) } else { 0 }
}

pub spec fn Ledger.lost_between(self, from: Day, until: Day) -> Cents {
  claim result >= 0
  decreases until - from

  if until <= from { 0 } else { @lost_between(from, until - 1) + @lost_on(until - 1) }
}

// This has the days off and the leave that `longest` has before `back`, and none from then on. It
// may use its vacation in any way that does that.
pub spec fn Ledger.follows_until(self, back: Day, longest: Ledger) -> Bool {
  @answers == Answers { ..longest.answers, priority: @answers.priority }
    and (every day: Day { @is_off(day) == (day < back and longest.is_off(day)) })
    and (every kind: Kind {
      every day: Day {
        kind == :vacation or @has(day, kind) == (day < back and longest.has(day, kind))
      }
    })
}

pub spec fn Ledger.is_topped_up(self, day: Day) -> Bool {
  @has(day, :vacation) and any kind: Kind { kind != :vacation and @has(day, kind) }
}

pub spec fn Ledger.is_worse_paid(self, day: Day, other: Day) -> Bool {
  @base_pay(day) < @base_pay(other) or (@base_pay(day) == @base_pay(other) and day < other)
}

// No top-up is wasted. A day is only left short if no vacation is left to spend, and then each day
// that's topped up is worse paid, or is paid the same and comes earlier.
pub spec fn Ledger.tops_up_worst_days_from(self, from: Day) -> Bool {
  (every day: Day {
    if @is_topped_up(day) { @base_pay(day) < @answers.daily_pay() }
  })
    and every short: Day {
      if short >= from and @lost_on(short) > 0 {
        @days_left(:vacation) == 0 and every day: Day {
          if @is_topped_up(day) { @is_worse_paid(day, short) }
        }
      }
    }
}

// Whoever is back no sooner gives up no less, however they use their vacation.
//
// Put a price on a vacation day: the most that `best` loses on any day. Counting that price, no day
// costs `best` more than it costs `other`. And unless the price is 0, `best` pays for the most
// days.
pub proof fn topping_up_is_best(
  best: Ledger,
  other: Ledger,
  longest: Ledger,
  from: Day,
  back: Day,
  later: Day,
) {
  require from <= back <= later
  require best.follows_until(back, longest) and other.follows_until(later, longest)
  require best.tops_up_worst_days_from(from)
  require every day: Day { day >= from or not best.has(day, :vacation) }
  claim best.lost_between(from, later) <= other.lost_between(from, later)

  spec price = best.worst_loss(from, later)
  prove best.answers.daily_pay() == other.answers.daily_pay()
  prove every day in from..back { best.base_pay(day) == other.base_pay(day) }
  prove every day in from..later {
    if best.has(day, :vacation) { price <= best.answers.daily_pay() - best.base_pay(day) }
  } by {
    cases best.is_topped_up(day)
  }

  prove every day in from..later {
    best.priced_loss(day, price) <= other.priced_loss(day, price)
  }

  priced_losses_add_up(best, other, from, later, price)
  all_are_used_between(best, :vacation, from, later)
  prove price == 0 or other.days_used(:vacation) <= best.days_used(:vacation)
}

spec fn Ledger.worst_loss(self, from: Day, until: Day) -> Cents {
  claim result >= 0 and every day in from..until { @lost_on(day) <= result }
  claim result == 0 or any day in from..until { @lost_on(day) == result }
  decreases until - from

  if until <= from { 0 } else { max(@worst_loss(from, until - 1), @lost_on(until - 1)) }
}

spec fn Ledger.priced_loss(self, day: Day, price: Cents) -> Cents {
  if @has(day, :vacation) { price } else { @lost_on(day) }
}

proof fn priced_losses_add_up(best: Ledger, other: Ledger, from: Day, until: Day, price: Cents) {
  require from <= until
  require every day in from..until {
    best.priced_loss(day, price) <= other.priced_loss(day, price)
  }

  claim best.lost_between(from, until) + price * best.used_between(:vacation, from, until)
    <= other.lost_between(from, until) + price * other.used_between(:vacation, from, until)
  decreases until - from

  if from < until {
    priced_losses_add_up(best, other, from, until - 1, price)
    one_more_day(best, :vacation, from, until - 1)
    one_more_day(other, :vacation, from, until - 1)
  }
}

spec fn Ledger.used_between(self, kind: Kind, from: Day, until: Day) -> Int {
  @bookings.count(booking => booking.kind == kind and from <= booking.day < until)
}

proof fn one_more_day(ledger: Ledger, kind: Kind, from: Day, day: Day) {
  require from <= day
  claim ledger.used_between(kind, from, day + 1)
    == ledger.used_between(kind, from, day) + if ledger.has(day, kind) { 1 } else { 0 }

  prove ledger.used_between(kind, from, day + 1)
    == ledger.used_between(kind, from, day)
      + ledger.bookings.count(booking => booking.day == day and booking.kind == kind)
}

proof fn all_are_used_between(ledger: Ledger, kind: Kind, from: Day, until: Day) {
  require every day: Day {
    if ledger.has(day, kind) { from <= day < until }
  }

  claim ledger.used_between(kind, from, until) == ledger.days_used(kind)

  prove every booking in ledger.bookings { ledger.has(booking.day, booking.kind) }
}

// A kind that covers just a range's working days has been charged for just those.
pub proof fn charged_for_each_day(ledger: Ledger, from: Day, until: Day, kind: Kind) {
  require every day: Day {
    ledger.has(day, kind) == (from <= day < until and ledger.answers.workweek.includes(day))
  }

  claim ledger.has_exactly(from, until, kind)

  all_are_used_between(ledger, kind, from, until)
  counts_working_days(ledger, kind, from, until)
}

proof fn counts_working_days(ledger: Ledger, kind: Kind, from: Day, until: Day) {
  require every day in from..until {
    ledger.has(day, kind) == ledger.answers.workweek.includes(day)
  }

  claim ledger.used_between(kind, from, until) == ledger.answers.workweek.count_between(from, until)
  decreases until - from

  if from < until {
    counts_working_days(ledger, kind, from, until - 1)
    one_more_day(ledger, kind, from, until - 1)
  }
}

// A day's pay depends only on the kinds that cover it.
pub proof fn pay_follows_kinds(ledger: Ledger, day: Day) {
  claim ledger.bookings.sum(booking => booking.pay_on(day))
    == if ledger.has(day, :vacation) { ledger.answers.daily_pay() } else { ledger.base_pay(day) }

  benefits_add_up(ledger.bookings, ledger.answers, day)
}

spec fn benefit_in(bookings: [Booking], answers: Answers, day: Day, kind: Kind) -> Cents {
  is_booked = bookings.count(booking => booking.day == day and booking.kind == kind) > 0
  if is_booked { daily_benefit(answers, kind) } else { 0 }
}

proof fn benefits_add_up(bookings: [Booking], answers: Answers, day: Day) {
  require every kind: Kind {
    bookings.count(booking => booking.day == day and booking.kind == kind) <= 1
  }

  claim bookings.sum(booking => if booking.day == day {
    daily_benefit(answers, booking.kind)
  } else {
    0
  })
    == benefit_in(bookings, answers, day, :prenatal)
      + benefit_in(bookings, answers, day, :disability)
      + benefit_in(bookings, answers, day, :bonding)
      + benefit_in(bookings, answers, day, :vacation)
  decreases bookings.size

  if bookings.size > 0 { benefits_add_up(bookings[..bookings.size - 1], answers, day) }
}

pub spec fn Ledger.paid_between(self, from: Day, until: Day) -> Cents {
  @bookings.sum(booking => if from <= booking.day < until { booking.pay } else { 0 })
}

// Over an unbroken absence, what's lost is normal pay less what's paid.
pub proof fn losses_add_up(ledger: Ledger, from: Day, until: Day) {
  require from <= until
  require every day in from..until { ledger.is_off(day) == ledger.answers.workweek.includes(day) }
  claim ledger.lost_between(from, until) + ledger.paid_between(from, until)
    == ledger.answers.workweek.count_between(from, until) * ledger.answers.daily_pay()
  decreases until - from

  if from < until {
    losses_add_up(ledger, from, until - 1)
    pay_follows_kinds(ledger, until - 1)
  }
}

pub proof fn nothing_is_lost_at_work(ledger: Ledger, from: Day, back: Day, until: Day) {
  require back <= until and every day in back..until { not ledger.is_off(day) }
  claim ledger.lost_between(from, until) == ledger.lost_between(from, back)
  decreases until - back

  if back < until { nothing_is_lost_at_work(ledger, from, back, until - 1) }
}
