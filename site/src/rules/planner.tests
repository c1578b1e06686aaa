import ./answers { Priority, Shift }
import ./days { date_of }
import ./samples { AnyParent, ada, day, is_past_prenatal_leave, tuesday_and_thursday }

// A kind's first day, last day and number of days.
fn taken(plan: Plan, kind: Kind) -> Text {
  days = plan.ledger.bookings.filter(booking => booking.kind == kind).map(booking => booking.day)
  (some(first), some(last)) = (days.min(), days.max()) else return "none"
  "{date_of(first)} {date_of(last)} {days.size}"
}

fn days_off(plan: Plan) -> List<Day> {
  var days = List<Day>()
  for date in Set.of(plan.ledger.bookings.map(booking => booking.day)) { days.push(date) }
  days.sorted()
}

fn pay_lost(plan: Plan) -> Int {
  days_off(plan).size * plan.ledger.answers.daily_pay() - plan.ledger.bookings.sum(it => it.pay)
}

test "for the most time, vacation waits until family leave has run out" {
  plan = Plan(ada(), day("2027-06-07"))
  expect Kind.all.map(kind => taken(plan, kind)) == [
    "2027-05-24 2027-06-04 10",
    "2027-06-07 2027-07-16 30",
    "2027-06-14 2027-07-16 25",
    "2027-07-19 2027-09-10 40",
    "2027-06-07 2027-10-22 100",
    "2027-10-25 2027-11-09 12",
  ]
  expect plan.back_at_work() == day("2027-11-10")
}

test "for the most pay, vacation tops up the unpaid week and then the days at 60%" {
  plan = Plan(Answers { ..ada(), priority: :pay }, day("2027-06-07"))
  expect taken(plan, :vacation) == "2027-06-07 2027-06-22 12"
  expect taken(plan, :family) == "2027-06-07 2027-09-10 70"
  expect pay_lost(plan) == 18 * 12_000 + 40 * 6_000
}

test "for a balance, vacation fills the unpaid week and the rest goes at the end" {
  plan = Plan(Answers { ..ada(), priority: :balance }, day("2027-06-07"))
  expect taken(plan, :vacation) == "2027-06-07 2027-09-21 12"
  expect taken(plan, :family) == "2027-06-07 2027-09-21 77"
  expect pay_lost(plan) == 25 * 12_000 + 40 * 6_000
}

test "vacation that outlasts the 20 weeks uses all of family leave" {
  plan = Plan(Answers { ..ada(), priority: :balance, vacation_days: 40 }, day("2027-06-07"))
  expect taken(plan, :family) == "2027-06-07 2027-10-22 100"
  expect plan.back_at_work() == day("2027-11-01")
}

test "a birth before the first anniversary loses family leave, unless only a weekend is between" {
  expect taken(Plan(ada(), day("2027-05-29")), :family) == "2027-05-31 2027-10-15 100"
  early = Plan(ada(), day("2027-05-28"))
  expect taken(early, :family) == "none"
  expect early.refusals == [Refusal { kind: :family, day: day("2027-05-28"), reason: :too_new }]
}

test "prenatal leave lasts until the birth, whether that's early or late" {
  expect taken(Plan(ada(), day("2027-05-24")), :prenatal) == "none"
  expect taken(Plan(ada(), day("2027-05-26")), :prenatal) == "2027-05-24 2027-05-25 2"
  expect taken(Plan(ada(), day("2027-06-28")), :prenatal) == "2027-05-24 2027-06-25 25"
  expect taken(Plan(Answers { ..ada(), stop_work: :at_birth }, day("2027-06-28")), :prenatal)
    == "none"
}

test "from an earlier start, prenatal leave's five weeks can run out before a late birth" {
  (three, four) = (
    Answers { ..ada(), stop_work: :three_weeks_before },
    Answers { ..ada(), stop_work: :four_weeks_before },
  )
  expect taken(Plan(three, day("2027-06-18")), :prenatal) == "2027-05-17 2027-06-17 24"
  expect taken(Plan(three, day("2027-06-28")), :prenatal) == "2027-05-17 2027-06-18 25"
  expect taken(Plan(four, day("2027-06-14")), :prenatal) == "2027-05-10 2027-06-11 25"
  expect taken(Plan(four, day("2027-06-28")), :prenatal) == "2027-05-10 2027-06-11 25"
}

test "disability pay is tested after its waiting week, and not at the birth" {
  birth = day("2027-06-07")
  expect taken(Plan(Answers { ..ada(), hired: birth - 83 }, birth), :disability)
    == "2027-06-14 2027-07-16 25"
  expect taken(Plan(Answers { ..ada(), hired: birth - 82 }, birth), :disability) == "none"
}

test "vacation bridges the gap to bonding leave, but only if there's enough of it" {
  // She qualifies on July 28, which is seven working days after her recovery.
  newcomer = Answers { ..ada(), hired: day("2027-01-29"), vacation_days: 7, priority: :pay }
  bridged = Plan(newcomer, newcomer.due)
  expect taken(bridged, :vacation) == "2027-07-19 2027-07-27 7"
  expect taken(bridged, :bonding) == "2027-07-28 2027-09-21 40"
  short = Plan(Answers { ..newcomer, vacation_days: 6 }, newcomer.due)
  expect taken(short, :vacation) == "2027-06-07 2027-06-14 6"
  expect taken(short, :bonding) == "none"
}

test "a parent who doesn't give birth starts bonding on their next working day" {
  parent = Answers { ..ada(), role: :other_parent, workweek: tuesday_and_thursday }
  plan = Plan(parent, day("2027-06-04"))
  expect Kind.all.map(kind => taken(plan, kind))
    == ["none", "none", "none", "2027-06-08 2027-07-29 16", "none", "2027-08-03 2027-09-09 12"]
}

test "a birth before the job begins gets no leave" {
  expect Plan(Answers { ..ada(), hired: day("2027-06-07") }, day("2027-06-01")).ledger.bookings
    .is_empty()
}

test "leave is one unbroken stretch, unless prenatal leave runs out" (
  parent: AnyParent,
  shift: Shift,
) {
  answers = parent.answers()
  plan = Plan(answers, answers.due + shift)
  first = days_off(plan).first() else return
  stretch = answers.workweek.days_between(first, plan.back_at_work())
  expect days_off(plan)
    == stretch.filter(date => not is_past_prenatal_leave(answers, plan.birth, date))
}

test "each priority is best at what it promises" (parent: AnyParent, shift: Shift) {
  answers = parent.answers()
  plans = [Priority.pay, :balance, :time].map(
    priority => Plan(Answers { ..answers, priority }, answers.due + shift)
  )
  expect pay_lost(plans[0]) <= pay_lost(plans[1]) <= pay_lost(plans[2])
  expect plans[0].back_at_work() <= plans[1].back_at_work() <= plans[2].back_at_work()
}

test "a parent who gets no bonding or family leave is told why" (parent: AnyParent, shift: Shift) {
  answers = parent.answers()
  plan = Plan(answers, answers.due + shift)
  longest = Plan(Answers { ..answers, priority: :time }, plan.birth)
  for kind in [Kind.bonding, Kind.family] {
    start = longest.ledger.bookings.filter(it => it.kind == kind).map(it => it.day).min()
    is_cut_out =
      answers.priority.sets_return() and start is some(first) and first >= plan.back_at_work()
    expect (plan.refusal(kind) is none) == (plan.ledger.days_used(kind) > 0 or is_cut_out)
  }
}

test "keeping vacation plans as if that much less were saved" (parent: AnyParent, shift: Shift) {
  answers = parent.answers()
  spendable = answers.vacation_days - answers.vacation_kept
  plan = Plan(answers, answers.due + shift)
  poorer = Plan(Answers { ..answers, vacation_days: spendable, vacation_kept: 0 }, plan.birth)
  expect plan.ledger.bookings == poorer.ledger.bookings and plan.refusals == poorer.refusals
}
