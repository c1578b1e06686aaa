// What every plan promises a parent, which `Plan.new` claims. These go by the answers and the
// plan's own birth date, and have README.md's numbers written out, so that they share no slip with
// the code. `back` is the day of the return, if a date or a budget has set it.
part of planner

spec fn Plan.gives_birth(self) -> Bool { @ledger.answers.role != :other_parent }

// The days of service that someone has when a leave from this day would start.
spec fn Plan.service_from(self, day: CalendarDay) -> Int {
  @ledger.answers.workweek.first_from(day) - @ledger.answers.hired
}

spec fn Plan.vacation_to_spend(self) -> Int {
  @ledger.answers.vacation_days - @ledger.answers.vacation_kept
}

spec fn Plan.recovery_end(self) -> Day {
  match @ledger.answers.role {
    :gives_birth => @birth + 6 * 7
    :has_cesarean => @birth + 8 * 7
    :other_parent => @birth
  }
}

// Each of these gives a kind's exact days for someone who's due it. Anyone else gets none.
pub spec fn Plan.has_prenatal_leave_if_due(self) -> Bool {
  days = @ledger.answers.stop_work.days_before_due else return @ledger.has_none(:prenatal)
  start = @ledger.answers.due - days
  if not @gives_birth() or @service_from(start) < 90 { return @ledger.has_none(:prenatal) }
  @ledger.has_exactly(start, min(@birth, start + 5 * 7), :prenatal)
}

pub spec fn Plan.has_recovery_leave_if_due(self) -> Bool {
  if not @gives_birth() or @service_from(@birth) < 0 { return @ledger.has_none(:recovery) }
  @ledger.has_exactly(@birth, @recovery_end(), :recovery)
}

pub spec fn Plan.has_disability_pay_if_due(self) -> Bool {
  if not @gives_birth() or @service_from(@birth + 7) < 90 { return @ledger.has_none(:disability) }
  @ledger.has_exactly(@birth + 7, @recovery_end(), :disability)
}

spec fn Plan.has_medical_leave_if_due(self) -> Bool {
  @has_prenatal_leave_if_due() and @has_recovery_leave_if_due() and @has_disability_pay_if_due()
}

// Bonding leave follows the birth or recovery. Someone who's still too new by then gets it on the
// day that they qualify, if their vacation covers every working day in between.
spec fn Plan.bonding_start(self) -> Day { max(@recovery_end(), @ledger.answers.hired + 180) }

spec fn Plan.is_due_bonding_leave(self) -> Bool {
  gap = @ledger.answers.workweek.count_between(@recovery_end(), @bonding_start())
  @service_from(@birth) >= 0 and gap <= @vacation_to_spend()
}

spec fn until_return(end: Day, back: Day?) -> Day {
  if back is some(day) { min(end, day) } else { end }
}

pub spec fn Plan.has_bonding_leave_if_due(self, back: Day?) -> Bool {
  if not @is_due_bonding_leave() { return @ledger.has_none(:bonding) }
  start = @bonding_start()
  @ledger.has_exactly(
    start,
    until_return(start + 7 * bonding_weeks(@ledger.answers), back),
    :bonding,
  )
}

pub spec fn Plan.has_vacation_until_bonding(self, back: Day?) -> Bool {
  not @is_due_bonding_leave()
    or every day in @recovery_end()..until_return(@bonding_start(), back) {
      if @ledger.answers.workweek.includes(day) { @ledger.has(day, :vacation) }
    }
}

spec fn Plan.is_due_family_leave(self) -> Bool {
  @ledger.answers.workweek.days_a_week() >= 3 and @service_from(@birth) >= 365
}

// Family leave runs from the birth for at most 20 weeks, and for all of them if time matters most.
pub spec fn Plan.has_family_leave_if_due(self, back: Day?) -> Bool {
  if not @is_due_family_leave() { return @ledger.has_none(:family) }
  limit = @birth + 20 * 7
  if back is some(day) { return @ledger.has_exactly(@birth, min(limit, day), :family) }
  if @ledger.answers.priority == :time { return @ledger.has_exactly(@birth, limit, :family) }
  @ledger.has(@ledger.answers.workweek.first_from(@birth), :family)
    and any end: Day { end <= limit and @ledger.has_exactly(@birth, end, :family) }
}

// In those 20 weeks, no day off escapes family leave, whatever else it's taken under.
pub spec fn Plan.charges_family_leave_for_each_day_off(self) -> Bool {
  not @is_due_family_leave() or every day in @birth..@birth + 20 * 7 {
    if @ledger.is_off(day) { @ledger.has(day, :family) }
  }
}

// Family leave pays nothing, so it only adds days for someone to whom time matters most.
pub spec fn Plan.adds_unpaid_days_only_for_time(self) -> Bool {
  @ledger.answers.priority == :time or every day: Day {
    if @ledger.has(day, :family) {
      any kind: Kind { kind != :family and @ledger.has(day, kind) }
    }
  }
}

// An employee's plan uses every vacation day that isn't kept.
pub spec fn Plan.spends_all_vacation(self) -> Bool {
  @service_from(@birth) < 0 or @ledger.days_used(:vacation) == @vacation_to_spend()
}

// None of it is spent before the baby has come.
pub spec fn Plan.saves_vacation_for_the_baby(self) -> Bool {
  every day: Day { day >= @birth or not @ledger.has(day, :vacation) }
}

// After the birth, nobody has to work between two days off.
pub spec fn Plan.is_unbroken(self) -> Bool {
  every later: Day {
    every day in @birth..later {
      if @ledger.is_off(later) and @ledger.answers.workweek.includes(day) { @ledger.is_off(day) }
    }
  }
}

// From the birth, the days off are the working days before `end`, and no others.
pub spec fn Plan.is_off_exactly_until(self, end: Day) -> Bool {
  every day: Day {
    if day >= @birth {
      @ledger.is_off(day) == (day < end and @ledger.answers.workweek.includes(day))
    }
  }
}

// From the birth or a later hire date, each working day before `back` is off. Later ones may be.
pub spec fn Plan.works_no_day_before(self, back: Day) -> Bool {
  every day in max(@birth, @ledger.answers.hired)..back {
    if @ledger.answers.workweek.includes(day) { @ledger.is_off(day) }
  }
}

// Any leave is before `back`, though it may end well before.
pub spec fn Plan.has_no_leave_from(self, back: Day) -> Bool {
  every day: Day { day < back or not @ledger.is_off(day) }
}

// Both of those hold of this working day, so it's the first that's worked after the birth.
pub spec fn Plan.is_back_on(self, back: Day) -> Bool {
  back >= max(@birth, @ledger.answers.hired)
    and @ledger.answers.workweek.includes(back)
    and @works_no_day_before(back)
    and @has_no_leave_from(back)
}

pub spec fn Plan.tops_up_nothing(self) -> Bool {
  every day: Day { not @ledger.is_topped_up(day) }
}

// The promises that no return date or budget changes.
pub spec fn Plan.keeps_fixed_promises(self) -> Bool {
  @has_medical_leave_if_due()
    and @charges_family_leave_for_each_day_off()
    and @saves_vacation_for_the_baby()
    and @is_unbroken()
}

// The promises that hold until the return.
pub spec fn Plan.keeps_promises_until(self, back: Day?) -> Bool {
  @has_bonding_leave_if_due(back)
    and @has_vacation_until_bonding(back)
    and @has_family_leave_if_due(back)
}

pub spec fn Plan.is_longest(self) -> Bool {
  @ledger.answers.priority == :time
    and @keeps_fixed_promises()
    and @keeps_promises_until(none)
    and @tops_up_nothing()
}

// The rest are about a return date or a budget, and `longest` is the plan of "Time".

// That's after recovery leave. Without any, it's from the birth, or from a later hire date.
pub spec fn Plan.first_possible_return(self) -> Day {
  week = @ledger.answers.workweek
  if @service_from(@birth) < 0 { return week.first_from(@ledger.answers.hired) }
  week.first_from(@recovery_end())
}

// The plan is `longest` until the return, and refuses no more. No other use of its vacation gives
// up less, for that return or a later one.
pub spec fn Plan.follows(self, longest: Plan, back: Day) -> Bool {
  @refusals == longest.refusals
    and @ledger.follows_until(back, longest.ledger)
    and @ledger.tops_up_worst_days_from(@birth)
    and longest.costs_at_least(@ledger.lost_between(@birth, back), back)
}

// However the vacation is used, cutting this plan on any working day from `first` loses this much.
pub spec fn Plan.costs_at_least(self, cost: Cents, first: Day) -> Bool {
  every other: Ledger {
    every back: Day {
      is_return =
        back >= first and @ledger.answers.workweek.includes(back) and @works_no_day_before(back)
      if is_return and other.follows_until(back, @ledger) {
        other.lost_between(@birth, back) >= cost
      }
    }
  }
}

// Of the longest plan: the first working day from the date, or else the nearest possible return.
pub spec fn Plan.return_nearest(self, date: ReturnDay) -> Day {
  (earliest, latest) = (@first_possible_return(), @back_at_work())
  asked = @ledger.answers.workweek.first_from(date)
  if asked < earliest { earliest } else if asked > latest { latest } else { asked }
}

// The plan fits the budget unless it has the earliest return, and no later return fits.
pub spec fn Plan.is_latest_within(self, budget: Budget, longest: Plan, back: Day) -> Bool {
  too_much = 100 * budget + 50
  back >= longest.first_possible_return()
    and (back == longest.first_possible_return() or @ledger.lost_between(@birth, back) < too_much)
    and longest.costs_at_least(too_much, back + 1)
}
