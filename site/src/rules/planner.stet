// Fits the kinds of leave together around a birth date. A plan is always made from nothing, so a
// different birth date tests each kind's eligibility again.
import ./answers { Answers }
import ./days { Day }
import ./ledger { Ledger }
import ./policy {
  Kind, Reason, disability_wait_weeks, qualifying_day, reason_against, recovery_weeks,
}

// A kind of leave that couldn't start on the day when it was wanted.
pub data Refusal { kind: Kind, day: Day, reason: Reason }

pub type Plan {
  pub readonly birth: Day,
  pub readonly ledger: Ledger,
  pub readonly refusals: List<Refusal>,
}
  // The reason given for a refusal is the handbook's own, for that day.
  claim every refusal in @refusals {
    reason_against(@ledger.answers, refusal.kind, refusal.day) == refusal.reason
  }

pub fn Plan.new(answers: Answers, birth: Day) -> Plan {
  var plan = Plan { birth, ledger: Ledger(answers), refusals: [] }
  plan.take_medical_leave()
  plan.take_bonding_leave()
  plan.top_up_pay()
  plan.take_remaining_leave()
  plan
}

// The first working day after all the leave, or after the birth if there's none.
pub fn Plan.back_at_work(self) -> Day {
  var free = @birth
  for booking in @ledger.bookings { free = max(free, booking.day + 1) }

  @ledger.answers.workweek.first_from(free)
}

fn Plan.take_medical_leave(edit self) {
  answers = @ledger.answers
  if answers.role == :other_parent { return }
  if answers.stop_work.days_before_due is some(days) {
    @take_leave(:prenatal, answers.due - days, @birth)
  }

  recovered = @birth + 7 * recovery_weeks(answers.role)
  @take_leave(:recovery, @birth, recovered)
  @take_leave(:disability, @birth + 7 * disability_wait_weeks, recovered)
}

// Someone who is a little too new for bonding leave takes vacation until they qualify, provided
// that they have enough to get there.
fn Plan.take_bonding_leave(edit self) {
  start = @back_at_work()
  qualifies = qualifying_day(@ledger.answers, :bonding)
  gap = @ledger.answers.workweek.days_between(start, qualifies)
  if gap.size <= @ledger.days_left(:vacation) { @take_leave(:vacation, start, qualifies) }
  @take_all(:bonding, @back_at_work())
}

// Spends vacation on days that are off already, beginning with the worst paid.
fn Plan.top_up_pay(edit self) {
  days_off = @ledger.answers.workweek.days_between(@birth, @back_at_work())
  wanted = days_off.filter(day => @is_worth_topping_up(day)).sorted_by(day => @ledger.pay_on(day))
  for day in wanted { @ledger.book(day, :vacation) }
}

fn Plan.is_worth_topping_up(self, day: Day) -> Bool {
  pay = @ledger.pay_on(day)
  is_short = pay < @ledger.answers.daily_pay()
  match @ledger.answers.priority {
    :pay => is_short
    :balance => is_short and pay == 0
    :time => false
  }
}

// Family leave runs alongside every day off from the birth. So the longest plan holds its vacation
// back until family leave has run out, while the others end with their last paid day.
fn Plan.take_remaining_leave(edit self) {
  if @ledger.answers.priority == :time {
    @take_all(:family, @birth)
    @take_all(:vacation, @back_at_work())
  } else {
    @take_all(:vacation, @back_at_work())
    @take_leave(:family, @birth, @back_at_work())
  }
}

fn Plan.take_all(edit self, kind: Kind, from: Day) {
  // Even at one working day a week, that's long enough to use it up.
  @take_leave(kind, from, from + 7 * @ledger.days_left(kind))
}

// Takes the working days up to `until`, while the allowance lasts. Eligibility is tested on the
// first of them, and qualifying on a later one doesn't count.
fn Plan.take_leave(edit self, kind: Kind, from: Day, until: Day) {
  start = @ledger.answers.workweek.first_from(from)
  if start >= until { return }
  if reason_against(@ledger.answers, kind, start) is some(reason) {
    @refusals.push(Refusal { kind, day: start, reason })
    return
  }

  for day in start..until { @ledger.book(day, kind) }
}
