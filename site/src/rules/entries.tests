import ./samples { ada }

test "the form has answers exactly when it shows no problem" (entries: Entries) {
  good = Entries(ada())
  for form in [
    entries,
    Entries { ..good, due: entries.due },
    Entries { ..good, hired: entries.hired },
    Entries { ..good, hired: date_of(ada().due + 1) },
    Entries { ..good, is_worked: entries.is_worked },
    Entries { ..good, salary: entries.salary },
    Entries { ..good, vacation_days: entries.vacation_days },
    Entries { ..good, vacation_kept: entries.vacation_kept },
    Entries { ..good, vacation_days: entries.vacation_days, vacation_kept: "5" },
    Entries { ..good, partner: entries.partner, partner_weeks_at_birth: entries.salary },
    Entries { ..good, partner: entries.partner, partner_weeks_after: entries.salary },
    Entries { ..good, partner: entries.partner, partner_bonding_weeks: entries.salary },
  ] {
    expect (form.answers(:time) is not none) == Field.all.all(field => form.problem(field) is none)
  }
}

test "answers come back from the form as they went in" (answers: Answers) {
  unshared = Answers { ..answers, partner_bonding_weeks: none }
  expect Entries(answers).answers(answers.priority) == match answers.partner {
    :nobody => Answers { ..unshared, partner_weeks_at_birth: 0, partner_weeks_after: 0 }
    :works_elsewhere => unshared
    :colleague => answers
  }
}

// A form that couldn't be read back would take the saved answers with it.
test "any form can be saved and read back" (entries: Entries) {
  expect json.try_decode<Entries>(json.encode(entries)) == entries
}

fn salary_from(typed: Str) -> Salary? { Entries { ..Entries(ada()), salary: typed }.read_salary() }

expect salary_from(each("78000", " $78,000 ")) == 78_000
expect salary_from(each("", "0", "-5", "78k", "78000,50", "10,000,001")) is none

test "a colleague's bonding weeks are from 0 to 8, and no more than their weeks in all" {
  (at_birth, afterward, weeks) = (each(0, 2, 8, 52), each(0, 1), each(-1..11))
  form = Entries {
    ..Entries(ada()),
    partner: :colleague,
    partner_weeks_at_birth: "{at_birth}",
    partner_weeks_after: "{afterward}",
    partner_bonding_weeks: " {weeks} ",
  }

  is_right = 0 <= weeks <= min(8, at_birth + afterward)
  expect (form.problem(:partner_bonding_weeks) is none) == is_right
  if is_right {
    expect form.answers(:time)?.partner_bonding_weeks == weeks
  } else {
    expect form.answers(:time) is none
  }
}

test "for any other partner, the bonding weeks have no effect" {
  form = Entries { ..Entries(ada()), partner: each(Partner.nobody, Partner.works_elsewhere) }
  filled = Entries { ..form, partner_bonding_weeks: each("4", "7", "9", "many") }
  expect filled.answers(:time) == form.answers(:time)
  expect filled.problem(:partner_bonding_weeks) is none
}
