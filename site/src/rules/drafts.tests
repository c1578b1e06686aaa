// A birth that couldn't be read back would take the saved answers with it.
test "any birth can be saved and read back" (birth: BirthDraft) {
  expect json.try_decode<BirthDraft>(json.encode(birth)) == birth
}
