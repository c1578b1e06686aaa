import ./samples { ada }

test "a draft is read back as it was stored, and gives the same plan" (typed: Draft) {
  draft = Draft { ..typed, is_example: false }
  var save = Saved {}
  save.store(draft)
  found = save.draft(ada())
  expect found == Draft { ..draft, fallback: draft.accepted() }
  expect found.accepted() == draft.accepted()
}

test "moving the example's birth stores no answers" (birth: BirthDraft) {
  var save = Saved {}
  save.store(Draft { ..save.draft(ada()), birth })
  next_week = Answers { ..ada(), due: ada().due + 7 }
  found = save.draft(next_week)
  expect found.is_example and found.form == FormDraft(next_week) and found.birth == birth
}
