import ./samples { day, tuesday_and_thursday, weekdays }

test "weekdays agree with the calendar" (number: time.DayNumber) {
  expect weekday_of(number) + 1 == date_of(number).weekday()
}

expect monday_of(day("2027-06-13")) == day("2027-06-07")
expect weekdays.first_from(day("2027-06-04")) == day("2027-06-04")
expect weekdays.first_from(day("2027-06-05")) == day("2027-06-07")
expect tuesday_and_thursday.first_from(day("2027-06-04")) == day("2027-06-08")

test "a range of working days leaves out its end" {
  found = tuesday_and_thursday.days_between(day("2027-06-01"), day("2027-06-08"))
  expect found == [day("2027-06-01"), day("2027-06-03")]
}
