import test_tabs { css, open_tab }
import ./reading { rows }

test "the handbook gives each kind's terms" with test_tabs {
  tab = open_tab("/")
  tab.click("Handbook")
  expect rows(tab, ".entry :is(.kind-tag, dd)", 4) == [
    "Prenatal leave | 100% | 90 days of service | 30 days before it starts",
    "Recovery leave | None of its own | No minimum service | 21 days before it starts",
    "Disability pay | 60% | 90 days of service | 14 days after it starts",
    "Bonding leave | 80% | 180 days of service | 28 days before it starts",
    "Family leave | None of its own | 365 days of service, and 3 working days a week | 30 days before it starts",
    "Vacation | 100% | No minimum service | 14 days before it starts",
  ]
}

test "the handbook says which of a colleague's weeks are shared" with test_tabs {
  tab = open_tab("/")
  tab.click("Handbook")
  expect tab.has_text(
    css(".entry", showing: "Two parents"),
    "share 12 weeks, and your partner's bonding weeks are counted first.",
  )
  expect tab.has_text(css(".principles"), "weeks are bonding leave, they all count, up to 8.")
}

test "the handbook says what coming back early does" with test_tabs {
  tab = open_tab("/")
  tab.click("Handbook")
  expect tab.has_text(css(".principles"), "Bonding and family leave then stop")
}

test "the handbook gives the starts of prenatal leave, and its limit" with test_tabs {
  tab = open_tab("/")
  tab.click("Handbook")
  expect tab.has_text(
    css(".entry", showing: "Prenatal leave"),
    "1, 2, 3 or 4 weeks before the due date and ends at the birth, or after 5 weeks if that comes first.",
  )
}

test "the handbook says which deadlines go by the due date" with test_tabs {
  tab = open_tab("/")
  tab.click("Handbook")
  expect tab.has_text(
    css(".principles"),
    "before both the due date and the birth go by the due date.",
  )
  expect tab.has_text(css(".principles"), "If the birth moves your return, that deadline goes by")
}
