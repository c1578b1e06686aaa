import ./samples { ada }

test "the form has answers exactly when it shows no problem" (entries: Entries) {
  good = Entries(ada())
  for form in [
    entries,
    Entries { ..good, due: entries.due },
    Entries { ..good, hired: entries.hired },
    Entries { ..good, hired: date_of(ada().due + 1) },
    Entries { ..good, is_worked: entries.is_worked },
    Entries { ..good, salary: entries.salary },
    Entries { ..good, vacation_days: entries.vacation_days },
    Entries { ..good, partner: entries.partner, partner_weeks_at_birth: entries.salary },
    Entries { ..good, partner: entries.partner, partner_weeks_after: entries.salary },
  ] {
    expect (form.answers(:time) is not none) == Field.all.all(field => form.problem(field) is none)
  }
}

test "answers come back from the form as they went in" (answers: Answers) {
  alone = Answers { ..answers, partner_weeks_at_birth: 0, partner_weeks_after: 0 }
  expect Entries(answers).answers(answers.priority)
    == if answers.partner == :nobody { alone } else { answers }
}

// A form that couldn't be read back would take the saved answers with it.
test "any form can be saved and read back" (entries: Entries) {
  expect json.try_decode<Entries>(json.encode(entries)) == entries
}

fn salary_from(typed: Str) -> Salary? { Entries { ..Entries(ada()), salary: typed }.read_salary() }

expect salary_from(each("78000", " $78,000 ")) == 78_000
expect salary_from(each("", "0", "-5", "78k", "78000,50", "10,000,001")) is none
