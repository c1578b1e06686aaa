import test_tabs { BrowserTab, css, open_tab }
import ./filling { set_budget, set_return }
import ./reading { bars, headline, next_deadline, outcome }

with test_tabs

// What the headline says of the date or the budget, after a "!" if it's a warning.
fn fit(tab: BrowserTab) -> Text {
  "! ".repeat(tab.count(css(".overview .warning"))) + tab.texts(css(".overview .fit")).join("")
}

test "a return date that's met has no warning, and says what bonding leave it gives up" {
  tab = open_tab("/")
  expect fit(tab) == ""
  set_return(tab, "2027-10-02")
  expect fit(tab) == "This plan meets your return date."
  set_return(tab, "2027-08-16")
  expect fit(tab) == "This plan meets your return date. You give up 20 days of bonding leave."
  expect bars(tab, "bonding") == ["Jul 19 – Aug 13"] and bars(tab, "vacation") == ["Jun 7 – Jun 22"]
  expect outcome(tab) == "Aug 16 | $3,360 | 0 vacation days"
}

test "a return date that can't be met says why, and by how many working days" {
  tab = open_tab("/")
  set_return(tab, "2027-07-01")
  expect outcome(tab) == "Jul 19 | $2,160 | 0 vacation days"
  expect fit(tab)
    == "! Recovery keeps you off, so you're back 12 working days later than you asked. You give up 40 days of bonding leave."
  set_return(tab, "2027-12-01")
  expect outcome(tab) == "Nov 10 | $15,900 | 0 vacation days"
  expect fit(tab) == "! Leave runs out, so you're back 15 working days sooner than you asked."
  set_return(tab, "2027-10-04")
  tab.type("Birth date", "2027-05-28")
  expect fit(tab) == "! Leave runs out, so you're back 9 working days sooner than you asked."
}

test "a budget only has a warning if even the earliest return is over it" {
  tab = open_tab("/")
  set_budget(tab, "50000")
  expect fit(tab) == "This plan meets your budget."
  set_budget(tab, "2160")
  expect fit(tab) == "This plan meets your budget. You give up 40 days of bonding leave."
  set_budget(tab, "2000")
  expect fit(tab)
    == "! Even the earliest return is $160 over your budget. You give up 40 days of bonding leave."
}

fn open_as_other_parent() -> BrowserTab {
  tab = open_tab("/")
  tab.type("Who is giving birth?", "Someone else is")
  tab
}

test "vacation that would add nothing stays saved, unless a budget can turn it into time" {
  tab = open_as_other_parent()
  set_return(tab, "2027-06-14")
  expect bars(tab, "bonding") == ["Jun 7 – Jun 11"] and bars(tab, "vacation") == ["Jun 7 – Jun 11"]
  expect outcome(tab) == "Jun 14 | $0 | 7 vacation days"
  set_budget(tab, "0")
  expect outcome(tab) == "Jun 23 | $0 | 0 vacation days"
}

test "a budget that leaves no days off is given as the reason" {
  tab = open_as_other_parent()
  set_budget(tab, "0")
  tab.type("Vacation days to keep", "12")
  tab.click("Deadlines")
  expect tab.texts(css(".overview hgroup > *"))
    == ["No days off", "Your budget leaves you no days off, so you're at work on Mon, Jun 7, 2027."]
  expect outcome(tab) == "Jun 7 | $0 | 12 vacation days"
  expect tab.count(css(".deadline")) == 0 and next_deadline(tab) == "Next deadline None"
}

test "a return date that the birth has passed is blamed for no days off, and no leave is lost" {
  tab = open_as_other_parent()
  set_return(tab, "2027-06-14")
  tab.type("Days from the due date", "8")
  expect tab.texts(css(".overview hgroup p"))
    == ["Your return date leaves you no days off, so you're at work on Tue, Jun 15, 2027."]
  expect fit(tab)
    == "! Your date is before the birth, so you're back 1 working day later than you asked. You give up 40 days of bonding leave."
  expect tab.texts(css(".nothing")) == ["Not used", "Not used", "Not used"]
  expect tab.count(css(".changes .alert")) == 0
}

test "a return date isn't blamed when no leave applies" {
  tab = open_tab("/")
  set_return(tab, "2027-05-27")
  tab.type("Hire date", "2027-06-01")
  tab.type("Days from the due date", "-14")
  expect headline(tab) == "No leave applies"
  expect fit(tab) == "! Your job only begins 3 working days later than you asked."
}
