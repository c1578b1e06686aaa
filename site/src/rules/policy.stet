// The handbook of a made-up employer: who may take each kind of leave, for how long, and at what
// pay. The claims repeat README.md's numbers on purpose, so that a slip in the table is caught.
import ./answers { Answers, Cents, Role }
import ./days { Day }

pub const employer = "Alder & Finch"

pub const prenatal_weeks = 5
pub const disability_wait_weeks = 1
pub const bonding_weeks_each = 8
pub const bonding_weeks_per_couple = 12
pub const family_weeks = 20

pub table Kind | title: Str | service_days: Int | min_days_a_week: Int | needs_birth: Bool
    | pay_percent: Int {
  prenatal   | "Prenatal leave" | 90  | 1 | true  | 100
  recovery   | "Recovery leave" | 0   | 1 | true  | 0
  disability | "Disability pay" | 90  | 1 | true  | 60
  bonding    | "Bonding leave"  | 180 | 1 | false | 80
  family     | "Family leave"   | 365 | 3 | false | 0
  vacation   | "Vacation"       | 0   | 1 | false | 100
}

pub fn kinds_for(role: Role) -> List<Kind> {
  Kind.all.filter(kind => role != :other_parent or not kind.needs_birth)
}

pub table recovery_weeks(role: Role) -> Int {
  :gives_birth  => 6
  :has_cesarean => 8
  :other_parent => 0
}

pub type Reason = not_giving_birth | too_few_days_a_week | too_new

// The first day on which someone has worked here long enough for a kind of leave.
pub fn qualifying_day(answers: Answers, kind: Kind) -> Day { answers.hired + kind.service_days }

// Why a kind of leave can't start on a day, or none if it can.
pub fn reason_against(answers: Answers, kind: Kind, start: Day) -> Reason? {
  spec service = start - answers.hired
  spec gives_birth = answers.role != :other_parent
  claim (result is none) == match kind {
    :prenatal | :disability => gives_birth and service >= 90
    :recovery => gives_birth and service >= 0
    :bonding => service >= 180
    :family => service >= 365 and answers.workweek.days_a_week() >= 3
    :vacation => service >= 0
  }

  claim if result == :not_giving_birth { not gives_birth }
  claim if result == :too_few_days_a_week { answers.workweek.days_a_week() < kind.min_days_a_week }
  claim if result == :too_new { service < kind.service_days }

  if kind.needs_birth and answers.role == :other_parent { return :not_giving_birth }
  if answers.workweek.days_a_week() < kind.min_days_a_week { return :too_few_days_a_week }
  if start < qualifying_day(answers, kind) { return :too_new }
  none
}

// Two parents who both work here share their bonding leave. The partner's is counted first, and
// unless we've been told how much that is, all their weeks count.
pub fn bonding_weeks(answers: Answers) -> Int {
  // Whatever a partner takes, four weeks are left.
  claim 4 <= result <= 8

  spec in_all = answers.partner_weeks_at_birth + answers.partner_weeks_after
  spec unclaimed = 12 - (answers.partner_bonding_weeks else in_all)
  claim result == if answers.partner == :colleague { max(4, min(unclaimed, 8)) } else { 8 }

  // Nobody goes without a week that their partner isn't taking as bonding leave.
  claim if answers.partner_bonding_weeks is some(theirs) { result == 8 or result + theirs == 12 }

  if answers.partner != :colleague { return bonding_weeks_each }
  weeks_off = answers.partner_weeks_at_birth + answers.partner_weeks_after
  planned = answers.partner_bonding_weeks else weeks_off
  min(bonding_weeks_each, bonding_weeks_per_couple - min(planned, bonding_weeks_each))
}

// The working days of a kind of leave that someone may take, if they qualify for it.
pub fn allowance(answers: Answers, kind: Kind) -> Int {
  spec week = answers.workweek.days_a_week()
  claim result >= 0
  claim result == match (kind, answers.role) {
    (:prenatal, _) => 5 * week
    (:recovery, :gives_birth) => 6 * week
    (:recovery, :has_cesarean) => 8 * week
    (:disability, :gives_birth) => 5 * week
    (:disability, :has_cesarean) => 7 * week
    (:recovery | :disability, :other_parent) => 0
    (:bonding, _) => bonding_weeks(answers) * week
    (:family, _) => 20 * week
    (:vacation, _) => answers.vacation_days - answers.vacation_kept
  }

  weeks = match kind {
    :prenatal => prenatal_weeks
    :recovery => recovery_weeks(answers.role)
    :disability => max(0, recovery_weeks(answers.role) - disability_wait_weeks)
    :bonding => bonding_weeks(answers)
    :family => family_weeks
    :vacation => return answers.vacation_days - answers.vacation_kept
  }

  weeks * answers.workweek.days_a_week()
}

// What a kind of leave pays for a day that nothing else pays for.
pub fn daily_benefit(answers: Answers, kind: Kind) -> Cents {
  claim 0 <= result <= answers.daily_pay()
  claim result == match kind {
    :prenatal | :vacation => answers.daily_pay()
    :bonding => answers.daily_pay() * 4 / 5
    :disability => answers.daily_pay() * 3 / 5
    :recovery | :family => 0
  }

  answers.daily_pay() * kind.pay_percent / 100
}
