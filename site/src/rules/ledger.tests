import ./samples { ada, day }

test "a day under three kinds uses a day of each, and pays no more than normal" {
  var ledger = Ledger(ada())
  monday = day("2027-06-14")
  for kind in [Kind.disability, Kind.vacation, Kind.family] { ledger.book(monday, kind) }
  expect Kind.all.map(kind => ledger.days_used(kind)) == [0, 0, 1, 0, 1, 1]
  expect ledger.bookings.map(booking => booking.pay) == [18_000, 12_000, 0]
}

test "booking stops when the allowance runs out" {
  var ledger = Ledger(Answers { ..ada(), vacation_days: 2 })
  for date in day("2027-06-14")..day("2027-06-19") { ledger.book(date, :vacation) }
  expect ledger.bookings.map(booking => booking.day) == [day("2027-06-14"), day("2027-06-15")]
}

test "a weekend, a repeated day and a day before qualifying cost nothing" {
  var ledger = Ledger(ada())
  for date in ["2027-06-05", "2027-05-28", "2027-05-31", "2027-05-31"] {
    ledger.book(day(date), :family)
  }

  expect ledger.bookings == [Booking { day: day("2027-05-31"), kind: :family, pay: 0 }]
}
