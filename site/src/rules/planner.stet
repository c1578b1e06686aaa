// Fits the kinds of leave together around a birth date. A plan is always made from nothing, so a
// different birth date tests each kind's eligibility again.
import ./answers { Answers, Birthday, Budget, Cents, Priority, ReturnDay, whole_dollars }
import ./days {
  CalendarDay, Day, counts_add_up, counts_grow, skip_free_days, weeks_run_out, whole_weeks,
}
import ./ledger {
  Ledger, charged_for_each_day, days_off_follow, losses_add_up, nothing_is_lost_at_work,
  pay_follows_kinds, topping_up_is_best,
}
import ./policy {
  Kind, Reason, bonding_weeks, disability_wait_weeks, family_weeks, qualifying_day, reason_against,
  recovery_weeks,
}

part cutting
part harms
part promises
part queries
part returning

// A kind of leave that couldn't start on the day when it was wanted.
pub data Refusal { kind: Kind, day: Day, reason: Reason }

pub type Plan {
  pub readonly birth: Birthday,
  pub readonly ledger: Ledger,
  pub readonly refusals: List<Refusal>,
}
  // The reason given for a refusal is the handbook's own, for that day.
  claim every refusal in @refusals {
    reason_against(@ledger.answers, refusal.kind, refusal.day) == refusal.reason
  }

pub fn Plan.new(answers: Answers, birth: Birthday) -> Plan {
  claim terminates
  claim result.birth == birth and result.ledger.answers == answers
  claim result.keeps_fixed_promises()
  claim if not answers.priority.sets_return() {
    result.keeps_promises_until(none)
      and result.adds_unpaid_days_only_for_time()
      and result.spends_all_vacation()
  }

  claim if answers.priority.sets_return() and result.back_at_work() returns back {
    result.keeps_promises_until(back) and result.follows(Plan.longest(answers, birth), back)
  }

  claim if answers.priority is :return_date(date) and result.back_at_work() returns back {
    longest = Plan.longest(answers, birth)
    back == longest.return_nearest(date) and back >= longest.first_possible_return()
  }

  claim if answers.priority is :budget(dollars) and result.back_at_work() returns back {
    result.is_latest_within(dollars, Plan.longest(answers, birth), back)
  }

  match answers.priority {
    :pay | :balance | :time => Plan.in_full(answers, birth)
    :return_date(date) => Plan.longest(answers, birth).cut_near(date)
    :budget(dollars) => Plan.longest(answers, birth).cut_within(dollars)
  }
}

// The plan of "Time", whatever has been chosen.
pub fn Plan.longest(answers: Answers, birth: Birthday) -> Plan {
  claim result.birth == birth and result.ledger.answers == Answers { ..answers, priority: :time }
  claim result.is_longest() and result.spends_all_vacation()

  Plan.in_full(Answers { ..answers, priority: :time }, birth)
}

// A plan that goes on until all its paid leave is used up.
fn Plan.in_full(answers: Answers, birth: Birthday) -> Plan {
  proved require not answers.priority.sets_return()
  claim result.birth == birth and result.ledger.answers == answers
  claim result.keeps_fixed_promises()
  claim result.keeps_promises_until(none)
  claim result.adds_unpaid_days_only_for_time() and result.spends_all_vacation()
  claim if answers.priority == :time { result.tops_up_nothing() }

  var plan = Plan { birth, ledger: Ledger(answers), refusals: [] }
  plan.take_medical_leave()
  plan.bridge_to_bonding_leave()
  plan.take_bonding_leave()
  plan.top_up_pay()

  // Without these two steps, the proof of the fixed promises takes a very long search.
  prove plan.has_medical_leave_if_due()
  plan.take_remaining_leave()
  prove plan.has_medical_leave_if_due()
  plan
}

spec fn Plan.only_adds(self, kinds: [Kind], earlier: Plan) -> Bool {
  @birth == earlier.birth and @ledger.only_adds(kinds, earlier.ledger)
}

spec fn Plan.medical_end(self) -> Day {
  if @service_from(@birth) < 0 { @birth } else { @recovery_end() }
}

fn Plan.take_medical_leave(edit self) {
  proved require @ledger.bookings.is_empty()
  claim @only_adds([:prenatal, :recovery, :disability], old self)
  claim @has_prenatal_leave_if_due()
  claim @has_recovery_leave_if_due()
  claim @has_disability_pay_if_due()
  claim @is_off_exactly_until(@medical_end())

  answers = @ledger.answers
  if answers.role == :other_parent { return }
  if answers.stop_work.days_before_due is some(days) {
    proof weeks_run_out(answers.workweek, answers.due - days, 5)
    @take_leave(:prenatal, answers.due - days, @birth)
  }

  recovered = @birth + 7 * recovery_weeks(answers.role)
  proof weeks_run_out(answers.workweek, @birth, recovery_weeks(answers.role))
  @take_leave(:recovery, @birth, recovered)
  proof weeks_run_out(answers.workweek, @birth + 7, recovery_weeks(answers.role) - 1)
  @take_leave(:disability, @birth + 7 * disability_wait_weeks, recovered)
}

// Someone who is a little too new for bonding leave takes vacation until they qualify, provided
// that they have enough to get there.
fn Plan.bridge_to_bonding_leave(edit self) {
  proved require @ledger.has_none(:vacation) and @is_off_exactly_until(@medical_end())
  claim @only_adds([:vacation], old self)
  claim @has_vacation_until_bonding(none)
  claim @saves_vacation_for_the_baby()
  claim @is_off_exactly_until(@bridge_end())
  claim @tops_up_nothing()
  claim if @is_due_family_leave() { @ledger.is_clear_from(@birth, :vacation) }

  spec is_due = @is_due_bonding_leave()
  spec week = @ledger.answers.workweek
  earliest = @next_uncovered_day()
  proof skip_free_days(week, @medical_end(), earliest)
  qualifies = qualifying_day(@ledger.answers, :bonding)
  gap = @ledger.answers.workweek.days_between(earliest, qualifies)
  prove is_due == (earliest >= @ledger.answers.hired and gap.size <= @ledger.days_left(:vacation))
  prove every day in earliest..qualifies {
    if week.includes(day) { week.count_between(earliest, day) < gap.size }
  } by {
    counts_add_up(week, earliest, day + 1, qualifies)
  }

  if gap.size <= @ledger.days_left(:vacation) { @take_leave(:vacation, earliest, qualifies) }
  prove is_due == @is_due_bonding_leave()
  prove every day: Day {
    @ledger.has(day, :vacation) == (is_due and earliest <= day < qualifies and week.includes(day))
  }

  // The bridge comes after all other leave, so it tops nothing up.
  prove every kind: Kind { kind == :vacation or @ledger.is_clear_from(earliest, kind) }
}

spec fn Plan.bridge_end(self) -> Day {
  if @is_due_bonding_leave() { @bonding_start() } else { @medical_end() }
}

fn Plan.take_bonding_leave(edit self) {
  proved require @ledger.has_none(:bonding) and @is_off_exactly_until(@bridge_end())
  claim @only_adds([:bonding], old self)
  claim @has_bonding_leave_if_due(none)
  claim if (old self).tops_up_nothing() { @tops_up_nothing() }
  claim @is_unbroken()

  spec week = @ledger.answers.workweek
  spec is_due = @is_due_bonding_leave()
  from = @next_uncovered_day()
  proof skip_free_days(week, @bridge_end(), from)
  proof weeks_run_out(week, @bonding_start(), bonding_weeks(@ledger.answers))
  prove is_due == (from >= @ledger.answers.hired + 180)
  @take_all(:bonding, from)
  prove is_due == @is_due_bonding_leave()
  prove if is_due { @ledger.has(from, :bonding) }
  prove @has_bonding_leave_if_due(none)
  prove @is_off_exactly_until(
    if is_due { @bonding_start() + 7 * bonding_weeks(@ledger.answers) } else { @medical_end() }
  )
}

// Spends vacation on days that are off already, beginning with the worst paid.
fn Plan.top_up_pay(edit self) {
  proved require @is_unbroken()
  claim @only_adds([:vacation], old self)
  claim if (old self).saves_vacation_for_the_baby() { @saves_vacation_for_the_baby() }
  claim @is_unbroken()
  claim every day: Day { @ledger.is_off(day) == (old @ledger).is_off(day) }
  claim if @ledger.answers.priority == :time { identical(self, old self) }
  claim @refusals == old @refusals
  claim if @ledger.answers.priority.sets_return() and (old self).tops_up_nothing() {
    @ledger.tops_up_worst_days_from(@birth)
  }

  spec before = @ledger
  worst_first = @days_by_pay()
  for i, (pay, day) in worst_first {
    invariant @only_adds([:vacation], old self) and @refusals == old @refusals
    invariant if @ledger.answers.priority == :time { identical(self, old self) }
    invariant every other: Day { @ledger.is_off(other) == before.is_off(other) }
    invariant every done in 0..i { @ledger.has(worst_first[done].1, :vacation) }
    invariant every other: Day {
      if @ledger.has(other, :vacation) and not before.has(other, :vacation) {
        other >= @birth
          and before.base_pay(other) < before.answers.daily_pay()
          and every next in i..worst_first.size {
            not before.is_worse_paid(worst_first[next].1, other)
          }
      }
    }

    if @ledger.days_left(:vacation) == 0 or not @is_worth_topping_up(pay) { break }
    @ledger.book(day, :vacation)
  }

  prove every day: Day { @ledger.base_pay(day) == before.base_pay(day) }
}

// The days off that are short of normal pay, as (pay, day), worst paid and then earliest first.
fn Plan.days_by_pay(self) -> List<(Cents, Day)> {
  proved require @is_unbroken()
  claim every it in result {
    it.1 >= @birth and @ledger.lost_on(it.1) > 0 and it.0 == @ledger.base_pay(it.1)
  }

  claim every day: Day {
    if day >= @birth and @ledger.lost_on(day) > 0 {
      any at in 0..result.size { result[at].1 == day }
    }
  }

  claim every later in 0..result.size {
    every earlier in 0..later {
      not @ledger.is_worse_paid(result[later].1, result[earlier].1)
    }
  }

  var found = List<(Cents, Day)>()
  for day in @birth..@next_uncovered_day() {
    invariant every it in found {
      it.1 >= @birth and @ledger.lost_on(it.1) > 0 and it.0 == @ledger.base_pay(it.1)
    }

    invariant every done in @birth..day {
      if @ledger.lost_on(done) > 0 {
        any it in found { it.1 == done }
      }
    }

    if not @ledger.answers.workweek.includes(day) { continue }
    proof pay_follows_kinds(@ledger, day)
    pay = @ledger.pay_on(day)
    if pay < @ledger.answers.daily_pay() { found.push((pay, day)) }
  }

  found.sorted()
}

fn Plan.is_worth_topping_up(self, pay: Cents) -> Bool {
  match @ledger.answers.priority {
    :pay | :return_date(_) | :budget(_) => true
    :balance => pay == 0
    :time => false
  }
}

// Family leave runs alongside every day off from the birth. So the longest plan holds its vacation
// back until family leave has run out, while the others end with their last paid day.
fn Plan.take_remaining_leave(edit self) {
  proved require @ledger.has_none(:family) and @has_bonding_leave_if_due(none) and @is_unbroken()
  proved require if @ledger.answers.priority == :time {
    @tops_up_nothing() and (not @is_due_family_leave() or @ledger.is_clear_from(@birth, :vacation))
  }

  claim @only_adds([:family, :vacation], old self)
  claim @has_family_leave_if_due(none)
  claim @charges_family_leave_for_each_day_off()
  claim @adds_unpaid_days_only_for_time()
  claim if @ledger.answers.priority == :time { @tops_up_nothing() }
  claim @spends_all_vacation()
  claim if (old self).saves_vacation_for_the_baby() { @saves_vacation_for_the_baby() }
  claim @is_unbroken()

  if @ledger.answers.priority == :time {
    @take_family_leave(@birth + 7 * family_weeks)
    @take_remaining_vacation()
  } else {
    proof bonding_follows(self, none)
    @take_remaining_vacation()
    back = @next_uncovered_day()
    prove if @is_due_family_leave() { back > @ledger.answers.workweek.first_from(@birth) }

    // Its first day is asked for even if there's no other leave, so that a refusal is explained.
    @take_family_leave(max(back, @ledger.answers.workweek.first_from(@birth) + 1))
    prove every day: Day {
      if @ledger.is_off(day) { day < back }
    }
  }
}

fn Plan.take_family_leave(edit self, until: Day) {
  proved require @ledger.has_none(:family) and @is_unbroken()
  claim @only_adds([:family], old self)
  claim if @is_due_family_leave() {
    @ledger.has_exactly(@birth, min(@birth + 20 * 7, until), :family)
  } else {
    @ledger.has_none(:family)
  }

  claim @is_unbroken()

  proof weeks_run_out(@ledger.answers.workweek, @birth, family_weeks)
  @take_leave(:family, @birth, until)
  proof days_off_follow(@ledger, old @ledger, :family)
}

fn Plan.take_remaining_vacation(edit self) {
  proved require @is_unbroken()
  claim @only_adds([:vacation], old self)
  claim @spends_all_vacation()
  claim if (old self).tops_up_nothing() { @tops_up_nothing() }
  claim if (old self).saves_vacation_for_the_baby() { @saves_vacation_for_the_baby() }
  claim @is_unbroken()

  from = @next_uncovered_day()
  proof counts_grow(@ledger.answers.workweek, from)
  @take_all(:vacation, from)
  proof whole_weeks(@ledger.answers.workweek, from, old @ledger.days_left(:vacation))
  proof days_off_follow(@ledger, old @ledger, :vacation)
}

fn Plan.take_all(edit self, kind: Kind, from: CalendarDay) {
  spec first_day = (old @ledger.answers.workweek).first_from(from)
  spec qualifies = reason_against(old @ledger.answers, kind, first_day) is none
  claim @only_adds([kind], old self)
  claim if not qualifies { identical(@ledger, old @ledger) }
  claim if qualifies and (old @ledger).is_clear_from(from, kind) {
    @ledger.adds_range(from, from + 7 * old @ledger.days_left(kind), kind, old @ledger)
  }

  // Even at one working day a week, that's long enough to use it up.
  @take_leave(kind, from, from + 7 * @ledger.days_left(kind))
}

// Takes the working days up to `until`, while the allowance lasts. Eligibility is tested on the
// first of them, and qualifying on a later one doesn't count.
fn Plan.take_leave(edit self, kind: Kind, from: CalendarDay, until: Day) {
  spec first_day = (old @ledger.answers.workweek).first_from(from)
  spec qualifies = reason_against(old @ledger.answers, kind, first_day) is none
  claim @only_adds([kind], old self)
  claim if not qualifies { identical(@ledger, old @ledger) }
  claim if qualifies and (old @ledger).is_clear_from(from, kind) {
    @ledger.adds_range(from, until, kind, old @ledger)
  }

  start = @ledger.answers.workweek.first_from(from)
  if start >= until { return }
  if reason_against(@ledger.answers, kind, start) is some(reason) {
    @refusals.push(Refusal { kind, day: start, reason })
    return
  }

  @ledger.book_range(from, until, kind)
}
