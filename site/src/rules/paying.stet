// What a ledger's days are paid and what they give up, and the proofs that those add up.
part of ledger

// What a day is paid by all but vacation.
pub spec fn Ledger.base_pay(self, day: Day) -> Cents {
  benefits = @benefit(day, :prenatal) + @benefit(day, :disability) + @benefit(day, :bonding)
  min(benefits, @answers.daily_pay())
}

spec fn Ledger.benefit(self, day: Day, kind: Kind) -> Cents {
  if @has(day, kind) { daily_benefit(@answers, kind) } else { 0 }
}

pub spec fn Ledger.lost_on(self, day: Day) -> Cents {
  claim result >= 0

  if @is_off(day) and not @has(day, :vacation) { @answers.daily_pay() - @base_pay(day) } else { 0 }
}

pub spec fn Ledger.lost_between(self, from: Day, until: Day) -> Cents {
  claim result >= 0
  decreases until - from

  if until <= from { 0 } else { @lost_between(from, until - 1) + @lost_on(until - 1) }
}

// A day's pay depends only on the kinds that cover it.
pub proof fn pay_follows_kinds(ledger: Ledger, day: Day) {
  claim ledger.bookings.sum(booking => booking.pay_on(day))
    == if ledger.has(day, :vacation) { ledger.answers.daily_pay() } else { ledger.base_pay(day) }

  benefits_add_up(ledger.bookings, ledger.answers, day)
}

spec fn benefit_in(bookings: [Booking], answers: Answers, day: Day, kind: Kind) -> Cents {
  is_booked = bookings.count(booking => booking.day == day and booking.kind == kind) > 0
  if is_booked { daily_benefit(answers, kind) } else { 0 }
}

proof fn benefits_add_up(bookings: [Booking], answers: Answers, day: Day) {
  require every kind: Kind {
    bookings.count(booking => booking.day == day and booking.kind == kind) <= 1
  }

  claim bookings.sum(booking => if booking.day == day {
    daily_benefit(answers, booking.kind)
  } else {
    0
  })
    == benefit_in(bookings, answers, day, :prenatal)
      + benefit_in(bookings, answers, day, :disability)
      + benefit_in(bookings, answers, day, :bonding)
      + benefit_in(bookings, answers, day, :vacation)
  decreases bookings.size

  if bookings.size > 0 { benefits_add_up(bookings[..bookings.size - 1], answers, day) }
}

pub spec fn Ledger.paid_between(self, from: Day, until: Day) -> Cents {
  @bookings.sum(booking => if from <= booking.day < until { booking.pay } else { 0 })
}

// Over an unbroken absence, what's lost is normal pay less what's paid.
pub proof fn losses_add_up(ledger: Ledger, from: Day, until: Day) {
  require from <= until
  require every day in from..until { ledger.is_off(day) == ledger.answers.workweek.includes(day) }
  claim ledger.lost_between(from, until) + ledger.paid_between(from, until)
    == ledger.answers.workweek.count_between(from, until) * ledger.answers.daily_pay()
  decreases until - from

  if from < until {
    losses_add_up(ledger, from, until - 1)
    pay_follows_kinds(ledger, until - 1)
  }
}

pub proof fn nothing_is_lost_at_work(ledger: Ledger, from: Day, back: Day, until: Day) {
  require back <= until and every day in back..until { not ledger.is_off(day) }
  claim ledger.lost_between(from, until) == ledger.lost_between(from, back)
  decreases until - back

  if back < until { nothing_is_lost_at_work(ledger, from, back, until - 1) }
}
