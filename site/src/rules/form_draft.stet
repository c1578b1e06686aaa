// The form as it stands, which may be half filled, and how it becomes a set of answers.
import json { Json }
import time
import ./answers {
  Answers, BondingWeeks, LikelyDay, Partner, PartnerWeeks, Priority, Role, Salary, StopWork,
  VacationDays, max_partner_weeks, max_salary, max_vacation_days,
}
import ./days { Workweek, date_of }
import ./policy { bonding_weeks_each }

pub data FormDraft is Json {
  due: time.Date?,
  role: Role,
  stop_work: StopWork,
  hired: time.Date?,
  is_worked: [Bool; 7],
  salary: Text,
  vacation_days: Text,
  vacation_kept: Text = "0",
  partner: Partner,
  partner_weeks_at_birth: Text,
  partner_weeks_after: Text,
  partner_bonding_weeks: Text = "",
}

pub type FormField =
  | due
  | hired
  | workweek
  | salary
  | vacation_days
  | vacation_kept
  | partner_weeks_at_birth
  | partner_weeks_after
  | partner_bonding_weeks

pub fn FormDraft.new(answers: Answers) -> FormDraft {
  FormDraft {
    due: date_of(answers.due),
    role: answers.role,
    stop_work: answers.stop_work,
    hired: date_of(answers.hired),
    is_worked: answers.workweek.is_worked,
    salary: answers.salary.with_commas(),
    vacation_days: "{answers.vacation_days}",
    vacation_kept: "{answers.vacation_kept}",
    partner: answers.partner,
    partner_weeks_at_birth: "{answers.partner_weeks_at_birth}",
    partner_weeks_after: "{answers.partner_weeks_after}",
    partner_bonding_weeks: answers.partner_bonding_weeks.map(weeks => "{weeks}") else "",
  }
}

// Returns none while any field has a problem.
pub fn FormDraft.answers(self, priority: Priority) -> Answers? {
  (due, hired) = (try read_day(@due), try read_day(@hired))
  if hired > due or not @is_worked.has(true) { return none }
  if @problem(:partner_bonding_weeks) is not none { return none }
  Answers {
    due,
    role: @role,
    stop_work: @stop_work,
    hired,
    workweek: Workweek { is_worked: @is_worked },
    salary: try @read_salary(),
    vacation_days: try @read_vacation_days(),
    vacation_kept: try @read_vacation_kept(),
    partner: @partner,
    partner_weeks_at_birth: try @read_partner_weeks(@partner_weeks_at_birth),
    partner_weeks_after: try @read_partner_weeks(@partner_weeks_after),
    partner_bonding_weeks: @read_bonding_weeks(),
    priority,
  }
}

// The priority is only copied into the answers, so any one will do to ask whether there are some.
pub fn FormDraft.is_refused(self) -> Bool {
  claim every priority: Priority {
    if @answers(priority) returns answers { result == (answers is none) }
  }

  @answers(:time) is none
}

pub fn FormDraft.problem(self, field: FormField) -> Text? {
  weeks_hint = "Enter whole weeks, from 0 to {max_partner_weeks}."
  match field {
    :due if read_day(@due) is none => "Enter a due date between 1950 and 2099."
    :hired if read_day(@hired) is none => "Enter a hire date between 1950 and 2099."
    :hired if @is_hired_too_late() => "Your hire date can't be after the due date."
    :workweek if not @is_worked.has(true) => "Choose at least one working day."
    :salary if @read_salary() is none =>
      "Enter whole dollars, from $1 to ${max_salary.with_commas()}."
    :vacation_days if @read_vacation_days() is none =>
      "Enter whole days, from 0 to {max_vacation_days}."
    :vacation_kept if @read_vacation_kept() is none =>
      "Enter whole days, from 0 to the days that you've saved."
    :partner_weeks_at_birth if @read_partner_weeks(@partner_weeks_at_birth) is none => weeks_hint
    :partner_weeks_after if @read_partner_weeks(@partner_weeks_after) is none => weeks_hint
    :partner_bonding_weeks if @has_bonding_weeks() and @read_bonding_weeks() is none =>
      "Enter whole weeks, from 0 to {bonding_weeks_each}."
    :partner_bonding_weeks if @is_bonding_too_long() =>
      "That's more than your partner's weeks off in all."
    else => none
  }
}

pub fn FormDraft.due_day(self) -> LikelyDay? { read_day(@due) }

fn FormDraft.is_hired_too_late(self) -> Bool {
  read_day(@due) is some(due) and read_day(@hired) is some(hired) and hired > due
}

fn read_day(date: time.Date?) -> LikelyDay? { LikelyDay.of((try date).day_number()) }

fn FormDraft.read_salary(self) -> Salary? { Salary.of(try read_dollars(@salary)) }

// A comma has to come before three digits, so that "78000,50" isn't taken for millions.
pub fn read_dollars(text: Str) -> Int? {
  typed = text.trim()
  groups = (typed.strip_prefix("$") else typed).split(',').list()
  if groups[1..].any(group => group.size != 3) { return none }
  groups.join("").to_int()
}

fn FormDraft.read_vacation_days(self) -> VacationDays? {
  VacationDays.of(try read_count(@vacation_days))
}

// A mistake in the days saved isn't held against this field too.
fn FormDraft.read_vacation_kept(self) -> VacationDays? {
  kept = try read_count(@vacation_kept)
  if @read_vacation_days() is some(saved) and kept > saved { return none }
  VacationDays.of(kept)
}

// Without a partner these fields are hidden, so what's left in them mustn't hold up the plan.
fn FormDraft.read_partner_weeks(self, typed: Str) -> PartnerWeeks? {
  if @partner == :nobody { return 0 }
  PartnerWeeks.of(try read_count(typed))
}

// This field is hidden for any partner but a colleague, and may be left blank.
fn FormDraft.has_bonding_weeks(self) -> Bool {
  @partner == :colleague and not @partner_bonding_weeks.is_blank()
}

fn FormDraft.read_bonding_weeks(self) -> BondingWeeks? {
  if not @has_bonding_weeks() { return none }
  BondingWeeks.of(try read_count(@partner_bonding_weeks))
}

fn FormDraft.is_bonding_too_long(self) -> Bool {
  @read_bonding_weeks() is some(bonding)
    and @read_partner_weeks(@partner_weeks_at_birth) is some(at_birth)
    and @read_partner_weeks(@partner_weeks_after) is some(afterward)
    and bonding > at_birth + afterward
}

fn read_count(typed: Str) -> Int? {
  if typed.is_blank() { 0 } else { typed.trim().to_int() }
}
