// Keeping some vacation for after the return.
import test_tabs { css, open_tab, role }
import ./filling { budget_field }
import ./reading { bars, headline, is_marked, outcome }

with test_tabs

const keep = "Vacation days to keep"

test "each choice leaves the vacation days that are kept" {
  (choice, expected) = each(
    ("Time", "Nov 3 | $15,900"),
    ("A bit of both", "Sep 15 | $5,400"),
    ("Pay", "Sep 13 | $5,160"),
    ("A return date", "Oct 4 | $9,300"),
    ("A budget", "Oct 6 | $9,900"),
  )
  tab = open_tab("/")
  tab.type(keep, "5")
  tab.type("Return date", "2027-10-04")
  tab.type(budget_field, "10000")
  tab.click(role(:radio, choice))
  tab.reload()
  expect tab.value(keep) == "5" and outcome(tab) == "{expected} | 5 vacation days"
}

test "only whole vacation days that are saved can be kept, and a blank keeps none" {
  tab = open_tab("/")
  tab.type(keep, each("13", "-1", "1.5", "some"))
  expect tab.texts(css(".problem")) == ["Enter whole days, from 0 to the days that you've saved."]
  expect is_marked(tab) and tab.is_disabled("Add to calendar")
  expect outcome(tab) == "Nov 10 | $15,900 | 0 vacation days"
  tab.type(keep, "")
  expect not is_marked(tab) and outcome(tab) == "Nov 10 | $15,900 | 0 vacation days"
}

test "saving fewer vacation days than are kept is refused" {
  tab = open_tab("/")
  tab.type(keep, "5")
  tab.type("Vacation days saved", each("4", "70"))
  expect tab.count(css(".problem")) == 1 and is_marked(tab)
  expect outcome(tab) == "Nov 3 | $15,900 | 5 vacation days"
}

test "the eligibility tab accounts for the vacation days that are kept" {
  tab = open_tab("/")
  tab.click("Eligibility")
  tab.type(keep, "5")
  expect tab.texts(css(".verdict.kind-vacation .usage")) == ["7 of 7 days used, and 5 more kept"]
  tab.type(keep, "12")
  expect tab.texts(css(".verdict.kind-vacation p")) == ["You're keeping all that you've saved."]
}

test "a plan with no leave still shows the vacation that's left" {
  tab = open_tab("/")
  tab.type("Hire date", "2027-06-01")
  tab.type("Days from the due date", "-14")
  expect headline(tab) == "No leave applies" and outcome(tab) == "12 vacation days"
}

test "keeping so much vacation that bonding leave is out of reach is pointed out" {
  tab = open_tab("/")
  tab.type("Who is giving birth?", "Someone else is")
  tab.type("Hire date", "2026-12-23")
  tab.click("Eligibility")
  tab.type(keep, "2")
  expect bars(tab, "vacation") == ["Jun 7 – Jun 18"] and bars(tab, "bonding") == ["Jun 21 – Aug 13"]
  expect tab.count(css(".keeping")) == 0

  tab.type(keep, "3")
  expect bars(tab, "bonding").is_empty() and outcome(tab) == "Jun 18 | $0 | 3 vacation days"
  advice = "The vacation that you're keeping loses you bonding leave. Keeping at most 2 days would save it."
  expect tab.texts(css(".keeping")) == [advice, advice]

  // The gap grows with an early birth, until no amount of vacation would cross it.
  tab.type("Days from the due date", "-4")
  expect tab.has_text(css(".changes"), "Keeping none would save it.")
  tab.type("Days from the due date", "-5")
  expect tab.count(css(".keeping")) == 0
}
