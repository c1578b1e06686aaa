// The record of which days are taken under which kinds of leave. Every plan is one of these, and
// its claims are the rules that no plan can break, whatever the planner asks for.
import ./answers { Answers, Cents, Priority }
import ./days { CalendarDay, Day }
import ./policy { Kind, allowance, daily_benefit, reason_against }

part charging
part paying
part topping_up

// One day under one kind of leave. A day under two kinds has two bookings.
pub data Booking { day: Day, kind: Kind, pay: Cents }

pub type Ledger { pub readonly answers: Answers, pub readonly bookings: List<Booking> }
  // No allowance is overdrawn.
  claim every kind: Kind {
    @bookings.count(booking => booking.kind == kind) <= allowance(@answers, kind)
  }
  // No day is charged twice to the same allowance.
  claim every day: Day {
    every kind: Kind {
      @bookings.count(booking => booking.day == day and booking.kind == kind) <= 1
    }
  }
  // Combined pay never exceeds normal pay, and no kind of leave takes pay away.
  claim every day: Day {
    @bookings.sum(booking => booking.pay_on(day)) <= @answers.daily_pay()
  }
  claim every booking in @bookings { booking.pay >= 0 }
  // Up to that limit, a day is paid the full benefit of each kind that covers it.
  claim every day: Day {
    benefits = @bookings.sum(booking => if booking.day == day {
      daily_benefit(@answers, booking.kind)
    } else {
      0
    })

    @bookings.sum(booking => booking.pay_on(day)) == min(benefits, @answers.daily_pay())
  }
  // Leave is only taken by someone who qualifies for it.
  claim every booking in @bookings { reason_against(@answers, booking.kind, booking.day) is none }
  // Nobody is charged for a day that they wouldn't have worked.
  claim every booking in @bookings {
    @answers.workweek.includes(booking.day) and booking.day >= @answers.hired
  }

// Two parents who work here never have more than 12 weeks of bonding leave, or more than 8 each.
pub proof fn colleagues_keep_to_their_share(ledger: Ledger) {
  require ledger.answers.partner == :colleague

  spec week = ledger.answers.workweek.days_a_week()
  spec in_all = ledger.answers.partner_weeks_at_birth + ledger.answers.partner_weeks_after
  spec theirs = ledger.answers.partner_bonding_weeks else min(in_all, 8)
  claim theirs <= 8 and ledger.days_used(:bonding) <= 8 * week
  claim ledger.days_used(:bonding) + theirs * week <= 12 * week
}

pub fn Booking.pay_on(self, day: Day) -> Cents {
  if @day == day { @pay } else { 0 }
}

pub fn Ledger.new(answers: Answers) -> Ledger { Ledger { answers, bookings: [] } }

// What's left for someone whose priority brings them back on this day.
pub fn Ledger.before(self, back: Day, priority: Priority) -> Ledger {
  claim result.answers == Answers { ..@answers, priority }
  claim every kind: Kind {
    every day: Day { result.has(day, kind) == (day < back and @has(day, kind)) }
  }

  Ledger {
    answers: Answers { ..@answers, priority },
    bookings: @bookings.filter(booking => booking.day < back),
  }
}

pub fn Ledger.has(self, day: Day, kind: Kind) -> Bool {
  @bookings.any(booking => booking.day == day and booking.kind == kind)
}

pub fn Ledger.days_used(self, kind: Kind) -> Int {
  @bookings.count(booking => booking.kind == kind)
}

pub fn Ledger.last_day(self, kind: Kind) -> Day? {
  claim if result is some(last) { @has(last, kind) }
  claim every day: Day {
    if @has(day, kind) { result is some(last) and day <= last }
  }

  @bookings.filter(booking => booking.kind == kind).map(booking => booking.day).max()
}

pub fn Ledger.days_left(self, kind: Kind) -> Int { allowance(@answers, kind) - @days_used(kind) }

// The vacation days that are still saved on the return to work.
pub fn Ledger.vacation_left(self) -> Int {
  // Kept vacation is never spent.
  claim @answers.vacation_kept <= result <= @answers.vacation_days
  claim result + @bookings.count(booking => booking.kind == :vacation) == @answers.vacation_days

  @answers.vacation_days - @days_used(:vacation)
}

pub fn Ledger.pay_on(self, day: Day) -> Cents { @bookings.sum(booking => booking.pay_on(day)) }

pub fn Ledger.can_book(self, day: Day, kind: Kind) -> Bool {
  @answers.workweek.includes(day)
    and reason_against(@answers, kind, day) is none
    and @days_left(kind) > 0
    and not @has(day, kind)
}

// Takes a day under a kind of leave, or does nothing if the handbook doesn't allow that.
pub fn Ledger.book(edit self, day: Day, kind: Kind) {
  spec is_allowed = old @can_book(day, kind)
  claim @only_adds([kind], old self)
  claim if not is_allowed { identical(self, old self) }

  // It costs a whole day of this kind, however many other kinds already cover the day.
  claim if is_allowed {
    @has(day, kind) and @days_left(kind) == old @days_left(kind) - 1
  }

  claim every other: Day { other == day or @has(other, kind) == old @has(other, kind) }
  claim every other: Kind { other == kind or @days_left(other) == old @days_left(other) }

  // The day's pay rises by this kind's benefit, until it reaches normal pay.
  claim if is_allowed {
    @pay_on(day) == min(old @pay_on(day) + daily_benefit(@answers, kind), @answers.daily_pay())
  }

  if not @can_book(day, kind) { return }
  shortfall = @answers.daily_pay() - @pay_on(day)
  @bookings.push(Booking { day, kind, pay: min(daily_benefit(@answers, kind), shortfall) })
}

// Books each working day up to `until`, while the allowance lasts.
pub fn Ledger.book_range(edit self, from: CalendarDay, until: Day, kind: Kind) {
  spec week = old @answers.workweek
  spec first_day = week.first_from(from)
  spec qualifies = reason_against(old @answers, kind, first_day) is none
  spec is_open = qualifies and (old self).is_clear_from(from, kind)
  claim @only_adds([kind], old self)
  claim if is_open { @adds_range(from, until, kind, old self) }

  for day in from..until {
    invariant if day <= first_day { identical(self, old self) }
    invariant @days_left(kind) >= old @days_left(kind) - week.count_between(from, day)
    invariant if is_open { @adds_range(from, day, kind, old self) }

    prove if day < first_day { not @answers.workweek.includes(day) }
    prove if qualifies and week.includes(day) { reason_against(@answers, kind, day) is none }
    @book(day, kind)
  }
}

// No day has been given up since `earlier`, and only these kinds' allowances have been drawn on.
pub spec fn Ledger.only_adds(self, kinds: [Kind], earlier: Ledger) -> Bool {
  @answers == earlier.answers
    and (every kind: Kind {
      kinds.has(kind) or @days_used(kind) == earlier.days_used(kind)
    })
    and (every kind: Kind {
      every day: Day {
        if earlier.has(day, kind) {
          @has(day, kind)
        } else {
          kinds.has(kind) or not @has(day, kind)
        }
      }
    })
}

pub spec fn Ledger.is_clear_from(self, from: Day, kind: Kind) -> Bool {
  every day: Day { day < from or not @has(day, kind) }
}

// Since `earlier`, this kind has gained the range's working days, as far as its allowance reached.
pub spec fn Ledger.adds_range(self, from: Day, until: Day, kind: Kind, earlier: Ledger) -> Bool {
  (week, left) = (@answers.workweek, earlier.days_left(kind))
  @days_used(kind) == earlier.days_used(kind) + min(left, week.count_between(from, until))
    and every day: Day {
      is_added = from <= day < until and week.includes(day) and week.count_between(from, day) < left
      @has(day, kind) == (earlier.has(day, kind) or is_added)
    }
}

// This kind covers the range's working days and no others, and each one uses a day of it.
pub spec fn Ledger.has_exactly(self, from: Day, until: Day, kind: Kind) -> Bool {
  @days_used(kind) == @answers.workweek.count_between(from, until) and every day: Day {
    @has(day, kind) == (from <= day < until and @answers.workweek.includes(day))
  }
}

pub spec fn Ledger.has_none(self, kind: Kind) -> Bool {
  @days_used(kind) == 0 and every day: Day { not @has(day, kind) }
}

pub spec fn Ledger.is_off(self, day: Day) -> Bool {
  any kind: Kind { @has(day, kind) }
}

// Booking one kind of leave changes the days off by just that kind's days.
pub proof fn days_off_follow(ledger: Ledger, earlier: Ledger, kind: Kind) {
  require ledger.only_adds([kind], earlier)
  claim every day: Day {
    ledger.is_off(day) == (earlier.is_off(day) or ledger.has(day, kind))
  }
}
