import test_tabs { css, open_tab }
import ./filling { set_return }

with test_tabs

test "each kind shows its own start date, and overlapping days are charged to each" {
  tab = open_tab("/")
  tab.click("A bit of both")
  tab.click("Eligibility")
  expect tab.texts(css(".verdict p")) == [
    "It starts on May 24, when you have 358 days of service. It needs 90.",
    "It starts on Jun 7, when you have 372 days of service. There's no minimum.",
    "It starts on Jun 14, when you have 379 days of service. It needs 90.",
    "It starts on Jul 19, when you have 414 days of service. It needs 180.",
    "It starts on Jun 7, when you have 372 days of service. It needs 365.",
    "It starts on Jun 7, when you have 372 days of service. There's no minimum.",
  ]
  expect tab.texts(css(".usage")) == [
    "10 of 25 days used",
    "30 of 30 days used",
    "25 of 25 days used",
    "40 of 40 days used",
    "77 of 100 days used",
    "12 of 12 days used",
  ]
}

test "leave that isn't taken says why" {
  tab = open_tab("/")
  for weekday in ["Monday", "Wednesday", "Friday"] { tab.click(weekday) }
  tab.type("Vacation days saved", "0")
  tab.type("Days from the due date", "-21")
  tab.click("Eligibility")
  expect tab.texts(css(".verdict:not(:has(.usage))")) == [
    "Prenatal leave Not used The baby arrives before your first day of it.",
    "Family leave Not eligible It needs 3 working days a week, and you work 2.",
    "Vacation Not used You have none saved.",
  ]
}

test "each gauge is as full as its allowance is used" {
  tab = open_tab("/")
  tab.click("A bit of both")
  tab.click("Eligibility")
  full = tab.bounding_boxes(css(".gauge"))[0].width
  filled = tab.bounding_boxes(css(".gauge div")).map(box => (100.0 * box.width / full).round())
  expect filled == [40.0, 100.0, 100.0, 100.0, 77.0, 100.0]
}

test "a newcomer with no other leave is still told why there's no family leave" {
  tab = open_tab("/")
  tab.click("A bit of both")
  tab.type("Who is giving birth?", "Someone else is")
  tab.type("Hire date", "2027-05-03")
  tab.type("Vacation days saved", "0")
  tab.click("Eligibility")
  expect tab.texts(css(".verdict.kind-family")) == [
    "Family leave Not eligible It would start on Jun 7, when you have 35 of the 365 days of service that it needs.",
  ]
}

test "leave that's only cut out by the return isn't called refused" {
  cut_out = "Not used You qualify, but you're back at work before it would start."
  tab = open_tab("/")
  set_return(tab, "2027-07-01")
  tab.click("Eligibility")
  expect tab.texts(css(".verdict:not(:has(.usage))")) == ["Bonding leave {cut_out}"]
  expect tab.texts(css(".lane:has(.nothing)")) == ["Bonding leave Not used"]

  // Leave that would be refused anyway still is.
  tab.type("Who is giving birth?", "Someone else is")
  tab.type("Hire date", "2026-09-01")
  set_return(tab, "2027-06-07")
  expect tab.texts(css(".verdict")) == [
    "Bonding leave {cut_out}",
    "Family leave Not eligible It would start on Jun 7, when you have 279 of the 365 days of service that it needs.",
    "Vacation Not used No day before your return would gain from it.",
  ]
}
