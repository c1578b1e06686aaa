import ./samples { ada, day, tuesday_and_thursday }

test "each kind of leave opens on the day that its service is complete" {
  (kind, date) = each(
    (Kind.prenatal, "2026-08-29"),
    (Kind.recovery, "2026-05-31"),
    (Kind.disability, "2026-08-29"),
    (Kind.bonding, "2026-11-27"),
    (Kind.family, "2027-05-31"),
    (Kind.vacation, "2026-05-31"),
  )
  expect reason_against(ada(), kind, day(date) - 1) == :too_new
  expect reason_against(ada(), kind, day(date)) is none
}

test "a week of leave is as many days as someone works in a week" {
  part_time = Answers { ..ada(), workweek: tuesday_and_thursday, role: :has_cesarean }
  expect Kind.all.map(kind => allowance(ada(), kind)) == [25, 30, 25, 40, 100, 12]
  expect Kind.all.map(kind => allowance(part_time, kind)) == [10, 16, 14, 16, 40, 12]
  expect reason_against(part_time, :family, part_time.due) == :too_few_days_a_week
}

test "only a partner who works here shares bonding leave" {
  (weeks_after, left) = each((0, 8), (2, 8), (3, 7), (6, 4), (30, 4))
  elsewhere = Answers { ..ada(), partner_weeks_after: weeks_after }
  expect bonding_weeks(elsewhere) == 8
  expect bonding_weeks(Answers { ..elsewhere, partner: :colleague }) == left
}

expect Kind.all.map(kind => daily_benefit(ada(), kind)) == [30_000, 0, 18_000, 24_000, 0, 30_000]
