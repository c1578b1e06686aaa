// The questions that are asked of a plan, whether it's finished or still being built.
part of planner

pub fn Plan.has_leave(self) -> Bool { not @ledger.bookings.is_empty() }

// Whether the handbook gives any leave for this birth, even if the return leaves no day for it.
pub fn Plan.does_leave_apply(self) -> Bool {
  @has_leave() or Plan.longest(@ledger.answers, @birth).has_leave()
}

// The first day that's worked after the birth. If the job hasn't begun by then, that's its first.
pub fn Plan.back_at_work(self) -> Day {
  spec week = @ledger.answers.workweek
  claim result >= @ledger.answers.hired
  claim result >= @birth and week.includes(result)
  claim every booking in @ledger.bookings { booking.day < result }
  claim if @is_unbroken() {
    every day in max(@birth, @ledger.answers.hired)..result {
      if week.includes(day) { @ledger.is_off(day) }
    }
  }

  claim every day: Day {
    if @is_unbroken() and @is_back_on(day) { result == day }
  }

  claim @has_no_leave_from(result)

  @ledger.answers.workweek.first_from(max(@next_uncovered_day(), @ledger.answers.hired))
}

// The first working day after all the leave, or after the birth if there's none.
fn Plan.next_uncovered_day(self) -> Day {
  claim result >= @ledger.answers.workweek.first_from(@birth)
    and @ledger.answers.workweek.includes(result)
  claim every booking in @ledger.bookings { booking.day < result }
  claim every kind: Kind { @ledger.is_clear_from(result, kind) }
  claim if @is_unbroken() { @is_off_exactly_until(result) }
  claim every end: Day {
    if end >= @birth and @is_off_exactly_until(end) {
      @ledger.answers.workweek.is_free(end, result)
    }
  }

  earliest = @ledger.answers.workweek.first_from(@birth)
  var free = earliest
  for i, booking in @ledger.bookings {
    invariant free >= earliest and every earlier in @ledger.bookings[..i] { earlier.day < free }
    invariant free == earliest or @ledger.is_off(free - 1)

    prove @ledger.has(booking.day, booking.kind)
    free = max(free, booking.day + 1)
  }

  @ledger.answers.workweek.first_from(free)
}

// Prenatal leave is paid in full, so only the days from the birth give anything up.
pub fn Plan.pay_lost(self) -> Cents {
  claim every end: Day {
    if @is_unbroken() and @has_no_leave_from(end) { result == @ledger.lost_between(@birth, end) }
  }

  (answers, back) = (@ledger.answers, @next_uncovered_day())
  days_off = answers.workweek.days_between(@birth, back)
  paid = @ledger.bookings.sum(booking => if booking.day >= @birth { booking.pay } else { 0 })
  prove if @is_unbroken() {
    days_off.size * answers.daily_pay() - paid == @ledger.lost_between(@birth, back)
  } by {
    losses_add_up(@ledger, @birth, back)
  }

  prove every end: Day {
    if @has_no_leave_from(end) {
      @ledger.lost_between(@birth, end) == @ledger.lost_between(@birth, back)
    }
  } by {
    nothing_is_lost_at_work(@ledger, @birth, min(end, back), max(end, back))
  }

  days_off.size * answers.daily_pay() - paid
}

pub fn Plan.refusal(self, kind: Kind) -> Refusal? {
  @refusals.first_where(refusal => refusal.kind == kind)
}

// The days of bonding leave that someone qualifies for, but is back too soon to take.
pub fn Plan.bonding_given_up(self) -> Int {
  if @refusal(:bonding) is none { @ledger.days_left(:bonding) } else { 0 }
}
