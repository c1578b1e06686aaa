// The proofs that an allowance is charged once for each day that it covers.
part of ledger

spec fn Ledger.used_between(self, kind: Kind, from: Day, until: Day) -> Int {
  @bookings.count(booking => booking.kind == kind and from <= booking.day < until)
}

proof fn one_more_day(ledger: Ledger, kind: Kind, from: Day, day: Day) {
  require from <= day
  claim ledger.used_between(kind, from, day + 1)
    == ledger.used_between(kind, from, day) + if ledger.has(day, kind) { 1 } else { 0 }

  prove ledger.used_between(kind, from, day + 1)
    == ledger.used_between(kind, from, day)
      + ledger.bookings.count(booking => booking.day == day and booking.kind == kind)
}

proof fn all_are_used_between(ledger: Ledger, kind: Kind, from: Day, until: Day) {
  require every day: Day {
    if ledger.has(day, kind) { from <= day < until }
  }

  claim ledger.used_between(kind, from, until) == ledger.days_used(kind)

  prove every booking in ledger.bookings { ledger.has(booking.day, booking.kind) }
}

// A kind that covers just a range's working days has been charged for just those.
pub proof fn charged_for_each_day(ledger: Ledger, from: Day, until: Day, kind: Kind) {
  require every day: Day {
    ledger.has(day, kind) == (from <= day < until and ledger.answers.workweek.includes(day))
  }

  claim ledger.has_exactly(from, until, kind)

  all_are_used_between(ledger, kind, from, until)
  counts_working_days(ledger, kind, from, until)
}

proof fn counts_working_days(ledger: Ledger, kind: Kind, from: Day, until: Day) {
  require every day in from..until {
    ledger.has(day, kind) == ledger.answers.workweek.includes(day)
  }

  claim ledger.used_between(kind, from, until) == ledger.answers.workweek.count_between(from, until)
  decreases until - from

  if from < until {
    counts_working_days(ledger, kind, from, until - 1)
    one_more_day(ledger, kind, from, until - 1)
  }
}
