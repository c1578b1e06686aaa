import test_tabs { css, open_tab }
import ./filling { set_budget, set_return }
import ./reading { headline, outcome, rows }

with test_tabs

test "the first screen warns of the nearest cutoff, and can show it" {
  tab = open_tab("/")
  expect tab.texts(css(".changes span"))
    == ["A birth on or before May 28 (1 week, 3 days early) would lose you family leave."]
  tab.click("Show me")
  expect tab.value("Birth date") == "2027-05-28" and tab.is_visible("You lose family leave.")
  expect tab.is_focused("Days from the due date")
}

test "each birth date's row is the plan that choosing it shows" {
  tab = open_tab("/")
  tab.click("Early or late")
  expect rows(tab, "tbody td", 5)[3..7] == [
    "2 weeks early | Sep 15 | 16 weeks, 2 days | $6,900 | Loses family leave",
    "1 week early | Nov 3 | 23 weeks, 2 days | $15,900 | No change",
    "On the due date | Nov 10 | 24 weeks, 2 days | $15,900 | No change",
    "1 week late | Nov 17 | 25 weeks, 2 days | $15,900 | No change",
  ]
  tab.click("1 week late")
  expect headline(tab) == "25 weeks, 2 days off | $22,200 | $15,900"
}

test "someone with long service has no cutoff" {
  tab = open_tab("/")
  tab.click("Early or late")
  expect tab.count(css(".cutoffs li, .changes p")) == 2
  tab.type("Hire date", "2020-05-31")
  expect tab.count(css(".cutoffs li, .changes p")) == 0
}

test "several cutoffs are listed with the nearest first" {
  tab = open_tab("/")
  tab.type("Hire date", "2027-01-04")
  tab.click("Early or late")
  expect tab.texts(css(".cutoffs li")) == [
    "A birth on or before May 5 (4 weeks, 5 days early) would lose you bonding leave.",
    "A birth on or before Mar 26 (10 weeks, 3 days early) would lose you disability pay.",
  ]
}

test "a late birth's row shows what it gains" {
  tab = open_tab("/")
  tab.type("Hire date", "2026-06-15")
  tab.click("Early or late")
  expect tab.texts(css("td:last-child"))[6..] == ["No change", "Gains family leave"]
}

test "a birth before the job begins doesn't bring the first day at work forward" {
  tab = open_tab("/")
  tab.type("Hire date", "2027-06-01")
  tab.click("Early or late")
  expect tab.texts(css("td:nth-child(2)"))[3..6] == ["Jun 1", "Jun 1", "Aug 4"]
}

test "the births that can't meet the return date are marked" {
  tab = open_tab("/")
  set_return(tab, "2027-10-04")
  tab.click("Early or late")
  expect rows(tab, "tr:has(.missed) :is(button, .missed)", 2)
    == [8, 6, 4, 2].map(weeks => "{weeks} weeks early | Misses your return date")
  expect rows(tab, "tbody td", 5)[4] == "1 week early | Oct 4 | 19 weeks | $9,300 | No change"
}

test "the births that can't meet the budget" {
  // A birth before May 23 has no disability pay, and then recovery alone costs $5,400.
  tab = open_tab("/")
  tab.type("Hire date", "2027-03-01")
  set_budget(tab, "3000")
  tab.click("Early or late")
  expect rows(tab, "tr:has(.missed) :is(button, .missed, td:nth-child(4))", 3)
    == [8, 6, 4].map(weeks => "{weeks} weeks early | Misses your budget | $5,400")
}

// On the due date, both limits have this parent back before bonding leave would start.
test "a return date or a budget doesn't hide that an early birth loses bonding leave" {
  cutoff = "A birth on or before Jun 1 (6 days early) would lose you bonding leave."
  tab = open_tab("/")
  tab.type("Hire date", "2027-01-15")
  tab.type("Vacation days saved", "0")
  if each(true, false) { set_return(tab, "2027-07-19") } else { set_budget(tab, "4,500") }
  tab.click("Early or late")
  expect tab.texts(css(".changes span")) == [cutoff]
  expect tab.texts(css("td:last-child"))[..5].all(cell => cell.contains("Loses bonding leave"))
  expect tab.texts(css("td:last-child"))[5..] == ["No change", "No change", "No change"]
  expect tab.texts(css(".cutoffs li"))
    == [cutoff, "A birth on or before Apr 7 (8 weeks, 5 days early) would lose you disability pay."]

  tab.type("Birth date", "2027-06-01")
  expect tab.texts(css(".changes .alert")) == [
    "You lose bonding leave. It would start on Jul 13, when you have 179 of the 180 days of service that it needs.",
  ]
  expect outcome(tab).starts_with("Jul 13 |")
  tab.type("Birth date", "2027-06-02")
  expect tab.count(css(".changes .alert")) == 0
}
