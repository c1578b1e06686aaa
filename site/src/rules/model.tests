// A slow, plain planner, written from the policy in README.md. It shares no rule and no number with
// the real one, and mustn't be merged with it.
import ./answers { Answers, Priority, Role, Shift, StopWork }
import ./days { Day }
import ./planner { Plan }
import ./policy { Kind }
import ./samples { AnyParent, ada }
import ./schedule { DayOff }

type Calendar { answers: Answers, leave: Map<Day, List<Kind>> = Map() }

// January 5, 1970 was a Monday.
fn Calendar.is_worked(self, day: Day) -> Bool {
  @answers.workweek.is_worked[(day - 4).floor_mod(7)]
}

fn Calendar.next_worked(self, from: Day) -> Day {
  if @is_worked(from) { from } else { @next_worked(from + 1) }
}

fn Calendar.next_at_work(self, from: Day) -> Day {
  var day = from
  while not @is_worked(day) or @leave.has(day) { day += 1 }
  day
}

fn Calendar.has_service(self, days: Int, from: Day) -> Bool {
  @next_worked(from) - @answers.hired >= days
}

fn Calendar.worked(self, from: Day, until: Day) -> List<Day> {
  List.filled_by(max(0, until - from), i => from + i).filter(day => @is_worked(day))
}

fn Calendar.mark(edit self, kind: Kind, from: Day, until: Day) {
  for day in @worked(from, until) { @leave.get_or_insert(day, []).push(kind) }
}

fn Calendar.vacation_left(self) -> Int {
  @answers.vacation_days - @answers.vacation_kept - @leave.count((_, kinds) => kinds.has(:vacation))
}

fn Calendar.normal_pay(self) -> Int { @answers.salary * 100 / @worked(0, 52 * 7).size }

fn Calendar.pay(self, kinds: [Kind]) -> Int {
  if kinds.has(:prenatal) or kinds.has(:vacation) { return @normal_pay() }
  if kinds.has(:bonding) { return @normal_pay() * 4 / 5 }
  if kinds.has(:disability) { @normal_pay() * 3 / 5 } else { 0 }
}

fn Calendar.cost(self) -> Int { @leave.values().sum(kinds => @normal_pay() - @pay(kinds)) }

fn Calendar.stop_day(self, birth: Day) -> Day {
  match @answers.stop_work {
    :at_birth => birth
    :one_week_before => @answers.due - 7
    :two_weeks_before => @answers.due - 14
    :three_weeks_before => @answers.due - 21
    :four_weeks_before => @answers.due - 28
  }
}

fn Calendar.mark_medical_leave(edit self, birth: Day) {
  stop = @stop_day(birth)
  recovered = birth + if @answers.role == :has_cesarean { 56 } else { 42 }
  if @has_service(90, stop) { @mark(:prenatal, stop, min(birth, stop + 35)) }
  if @has_service(0, birth) { @mark(:recovery, birth, recovered) }
  if @has_service(90, birth + 7) { @mark(:disability, birth + 7, recovered) }
}

fn Calendar.mark_bonding_leave(edit self, birth: Day, back: Day = Int.max_value()) {
  in_all = @answers.partner_weeks_at_birth + @answers.partner_weeks_after
  partner_weeks = @answers.partner_bonding_weeks else in_all
  weeks = if @answers.partner == :colleague { (12 - partner_weeks).clamp(4, 8) } else { 8 }
  free = @next_at_work(birth)
  start = max(free, @answers.hired + 180)
  if @has_service(0, free) and @worked(free, start).size <= @vacation_left() {
    @mark(:vacation, free, min(start, back))
    @mark(:bonding, start, min(start + 7 * weeks, back))
  }
}

fn Calendar.top_up(edit self) {
  if @answers.priority == :time { return }
  for (pay, day) in @leave.map((day, kinds) => (@pay(kinds), day)).sorted() {
    is_wanted = pay < @normal_pay() and (@answers.priority != :balance or pay == 0)
    if is_wanted and @vacation_left() > 0 { @mark(:vacation, day, day + 1) }
  }
}

// Each day on which the parent could be back, in order.
fn possible_returns(answers: Answers, birth: Day) -> List<Day> {
  longest = calendar_in_full(Answers { ..answers, priority: :time }, birth)
  recovery = longest.leave.filter((_, kinds) => kinds.has(:recovery)).keys()
  earliest = recovery.max().map(last => last + 1) else max(birth, answers.hired)
  longest.worked(earliest, longest.next_at_work(max(birth, answers.hired)) + 1)
}

fn calendar_until(answers: Answers, birth: Day, back: Day) -> Calendar {
  var calendar = Calendar { answers }
  if answers.role != :other_parent { calendar.mark_medical_leave(birth) }
  calendar.mark_bonding_leave(birth, back)
  if calendar.worked(0, 7).size >= 3 and calendar.has_service(365, birth) {
    calendar.mark(:family, birth, min(birth + 140, back))
  }

  for day in calendar.worked(max(birth, answers.hired), back) {
    if not calendar.leave.has(day) { calendar.mark(:vacation, day, day + 1) }
  }

  calendar.top_up()
  calendar
}

fn calendar_for(answers: Answers, birth: Day) -> Calendar {
  match answers.priority {
    :pay | :balance | :time => calendar_in_full(answers, birth)
    :return_date(date) => {
      days = possible_returns(answers, birth)
      calendar_until(answers, birth, days.first_where(day => day >= date) else days[days.size - 1])
    }
    :budget(dollars) => {
      days = possible_returns(answers, birth)
      latest =
        days.last_where(day => calendar_until(answers, birth, day).cost() < dollars * 100 + 50)
      calendar_until(answers, birth, latest else days[0])
    }
  }
}

fn calendar_in_full(answers: Answers, birth: Day) -> Calendar {
  var calendar = Calendar { answers }
  if answers.role != :other_parent { calendar.mark_medical_leave(birth) }
  calendar.mark_bonding_leave(birth)
  calendar.top_up()

  // From the birth, each working day is taken off until one has nothing to cover it.
  has_family_leave = calendar.worked(0, 7).size >= 3 and calendar.has_service(365, birth)
  var day = calendar.next_worked(birth)
  while day >= answers.hired {
    is_family_day = has_family_leave and day < birth + 140
    if not calendar.leave.has(day) and not (is_family_day and answers.priority == :time) {
      if calendar.vacation_left() == 0 { break }
      calendar.mark(:vacation, day, day + 1)
    }

    if is_family_day { calendar.mark(:family, day, day + 1) }
    day = calendar.next_worked(day + 1)
  }

  calendar
}

// The day on which a kind of leave is tested, if it's refused.
fn Calendar.tested_on(self, kind: Kind, birth: Day) -> Day {
  recovery = @leave.filter((_, kinds) => kinds.has(:recovery)).keys()
  @next_worked(match kind {
    :prenatal => @stop_day(birth)
    :disability => birth + 7
    :bonding => recovery.max().map(last => last + 1) else birth
    :recovery | :family | :vacation => birth
  })
}

fn expect_same_plan(answers: Answers, birth: Day) {
  (plan, calendar) = (Plan(answers, birth), calendar_for(answers, birth))
  days_off = calendar.leave.map((day, kinds) => DayOff {
    day,
    kinds: kinds.sorted_by(kind => Int(kind)),
    pay: calendar.pay(kinds),
  })

  expect schedule.days_off(plan) == days_off.sorted_by(off => off.day)
  expect plan.pay_lost() == calendar.cost()
  expect plan.back_at_work() == calendar.next_at_work(max(birth, answers.hired))
  expect plan.refusals.all(refusal => refusal.day == calendar.tested_on(refusal.kind, birth))
}

test "a plan has the model's days, kinds and pay" (parent: AnyParent, shift: Shift) {
  expect_same_plan(parent.answers(), parent.answers().due + shift)
}

test "a plan matches the model for dates far in the past or the future" (
  answers: Answers,
  shift: Shift,
) {
  expect_same_plan(answers, answers.due + shift)
}

test "a plan matches the model for each day of service, through every threshold" {
  set_time_limit(120s)
  parent = Answers {
    ..ada(),
    role: each(Role.all),
    priority: each(Priority.pay, :balance, :time, :return_date(ada().due + 66)),
    vacation_days: 40,
  }

  // The birth is on a Saturday, so no leave starts on the day itself.
  for service in 0..=370 {
    expect_same_plan(Answers { ..parent, hired: parent.due - service }, parent.due - 2)
  }
}

test "a plan matches the model for each day to stop work, with each birth from before it on" {
  set_time_limit(120s)
  parent = Answers {
    ..ada(),
    stop_work: each(StopWork.all),
    priority: each(Priority.pay, :balance, :time, :return_date(ada().due + 66)),
  }

  for shift in -30..=21 { expect_same_plan(parent, parent.due + shift) }
}

test "a plan matches the model for each return date, from before the birth until leave runs out" {
  set_time_limit(120s)

  // These have family leave, bonding leave alone, a gap to bridge, and neither.
  service = each(372, 200, 170, 130, 30)
  parent = Answers { ..ada(), role: each(Role.all), hired: ada().due - service, vacation_kept: 2 }
  for date in parent.due - 20..parent.due + 170 {
    expect_same_plan(Answers { ..parent, priority: :return_date(date) }, parent.due - 2)
  }
}

test "a plan matches the model for a budget of just what each return costs, and of a dollar less" {
  set_time_limit(120s)

  // At $200 a year, several returns are shown as costing the same. At $1, a day pays nothing.
  (role, salary) = each((Role.gives_birth, 80_000), (:other_parent, 200), (:has_cesarean, 1))
  parent = Answers { ..ada(), role, salary, priority: :budget(0) }
  var budgets = Set<Int>()
  for back in possible_returns(parent, parent.due) {
    cost = (calendar_until(parent, parent.due, back).cost() + 50) / 100
    for dollars in max(0, cost - 1)..=cost { _ = budgets.add(dollars) }
  }

  for dollars in budgets {
    expect_same_plan(Answers { ..parent, priority: :budget(dollars) }, parent.due)
  }
}
