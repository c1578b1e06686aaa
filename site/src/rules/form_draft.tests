import ./samples { ada }

test "the form has answers exactly when it shows no problem" (typed: FormDraft) {
  good = FormDraft(ada())
  for form in [
    typed,
    FormDraft { ..good, due: typed.due },
    FormDraft { ..good, hired: typed.hired },
    FormDraft { ..good, hired: date_of(ada().due + 1) },
    FormDraft { ..good, is_worked: typed.is_worked },
    FormDraft { ..good, salary: typed.salary },
    FormDraft { ..good, vacation_days: typed.vacation_days },
    FormDraft { ..good, vacation_kept: typed.vacation_kept },
    FormDraft { ..good, vacation_days: typed.vacation_days, vacation_kept: "5" },
    FormDraft { ..good, partner: typed.partner, partner_weeks_at_birth: typed.salary },
    FormDraft { ..good, partner: typed.partner, partner_weeks_after: typed.salary },
    FormDraft { ..good, partner: typed.partner, partner_bonding_weeks: typed.salary },
  ] {
    expect (form.answers(:time) is not none)
      == FormField.all.all(field => form.problem(field) is none)
  }
}

test "answers come back from the form as they went in" (answers: Answers) {
  unshared = Answers { ..answers, partner_bonding_weeks: none }
  expect FormDraft(answers).answers(answers.priority) == match answers.partner {
    :nobody => Answers { ..unshared, partner_weeks_at_birth: 0, partner_weeks_after: 0 }
    :works_elsewhere => unshared
    :colleague => answers
  }
}

// A form that couldn't be read back would take the saved answers with it.
test "any form can be saved and read back" (typed: FormDraft) {
  expect json.try_decode<FormDraft>(json.encode(typed)) == typed
}

fn salary_from(typed: Str) -> Salary? {
  FormDraft { ..FormDraft(ada()), salary: typed }.read_salary()
}

expect salary_from(each("78000", " $78,000 ")) == 78_000
expect salary_from(each("", "0", "-5", "78k", "78000,50", "10,000,001")) is none

test "a colleague's bonding weeks are from 0 to 8, and no more than their weeks in all" {
  (at_birth, afterward, weeks) = (each(0, 2, 8, 52), each(0, 1), each(-1..11))
  form = FormDraft {
    ..FormDraft(ada()),
    partner: :colleague,
    partner_weeks_at_birth: "{at_birth}",
    partner_weeks_after: "{afterward}",
    partner_bonding_weeks: " {weeks} ",
  }

  is_right = 0 <= weeks <= min(8, at_birth + afterward)
  expect (form.problem(:partner_bonding_weeks) is none) == is_right
  if is_right {
    expect form.answers(:time)?.partner_bonding_weeks == weeks
  } else {
    expect form.answers(:time) is none
  }
}

test "for any other partner, the bonding weeks have no effect" {
  form = FormDraft { ..FormDraft(ada()), partner: each(Partner.nobody, Partner.works_elsewhere) }
  filled = FormDraft { ..form, partner_bonding_weeks: each("4", "7", "9", "many") }
  expect filled.answers(:time) == form.answers(:time)
  expect filled.problem(:partner_bonding_weeks) is none
}
