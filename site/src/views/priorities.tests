import test_tabs { css, open_tab, role }
import ./filling { budget_field, set_budget, set_return }
import ./reading { bars, childcare, headline, is_marked, outcome }

with test_tabs

test "each priority shows the plan that choosing it gives" {
  tab = open_tab("/")
  expect tab.texts(css(".outcome"))
    == ["16 weeks costs $4,560", "17 weeks, 2 days costs $5,400", "24 weeks, 2 days costs $15,900"]
  tab.click(role(:radio, "Pay"))
  expect headline(tab) == "16 weeks off | $19,440 | $4,560"
  tab.click("A bit of both")
  expect headline(tab) == "17 weeks, 2 days off | $20,700 | $5,400"
}

test "a priority that's chosen while the form has a mistake is kept" {
  tab = open_tab("/")
  tab.type("Yearly pay ($)", "")
  tab.click(role(:radio, "Pay"))
  tab.type("Yearly pay ($)", "78000")
  tab.reload()
  expect tab.is_checked(role(:radio, "Pay")) and headline(tab) == "16 weeks off | $19,440 | $4,560"
}

test "choosing a priority keeps answers that this tab hasn't heard of" {
  (tab, other) = (open_tab("/"), open_tab("/", browser: "other"))
  other.type("Vacation days saved", "0")
  tab.store(:local, "leave-plan", other.stored(:local, "leave-plan"), is_heard: false)
  tab.click(role(:radio, "Pay"))
  expect tab.value("Vacation days saved") == "0"
  expect headline(tab) == "16 weeks off | $17,100 | $6,900"
}

test "the sequence says what each stretch of vacation is for" {
  tab = open_tab("/")
  tab.click(role(:radio, "Pay"))
  tab.type("Hire date", "2027-01-29")
  expect tab.texts(css(".stage .what small")) == [
    "Time to rest. It ends when the baby arrives.",
    "Vacation lifts these days to full pay. Each one costs a whole vacation day.",
    "Disability pay covers part of your wages while you recover.",
    "Vacation keeps you home until you qualify for bonding leave.",
    "Paid time with your baby, taken in one block.",
  ]
}

test "a return date starts as the plan on show, and the plan then follows it" {
  tab = open_tab("/")
  stages = tab.texts(css(".stage :is(.when, .kind-tags, .pay)"))
  tab.click(role(:radio, "A return date"))
  expect tab.value("Return date") == "2027-11-10"
  expect tab.texts(css(".stage :is(.when, .kind-tags, .pay)")) == stages

  tab.type("Return date", "2027-10-02")
  expect tab.is_visible("19 weeks off") and outcome(tab) == "Oct 4 | $7,800 | 0 vacation days"
  expect tab.texts(css(".outcome"))[3..] == ["19 weeks costs $7,800"]
  expect childcare(tab) == "Childcare from Nov 1"
  expect bars(tab, "other") == ["Jun 7 – Jun 20", "Oct 4 – Oct 31"]
  expect bars(tab, "family") == ["Jun 7 – Oct 1"]
  expect bars(tab, "vacation") == ["Jun 7 – Jun 11", "Sep 13 – Sep 21"]

  tab.type("Return date", "2027-11-01")
  expect outcome(tab) == "Nov 1 | $13,800 | 0 vacation days"
  expect bars(tab, "vacation") == ["Jun 7 – Jun 11", "Sep 13 – Sep 14", "Oct 25 – Oct 29"]
}

test "a budget starts as the cost on show, and buys the latest return that fits" {
  (salary, budget, expected) = each(
    ("78000", "10,000", "Oct 13 | $9,900"),
    ("78000", "9900", "Oct 13 | $9,900"),
    ("78000", "9899", "Oct 12 | $9,600"),
    ("78000", "50,000", "Nov 10 | $15,900"),
    ("78000", "2000", "Jul 19 | $2,160"),
    // This costs $8,000.12.
    ("80000", "8000", "Oct 4 | $8,000"),
  )
  tab = open_tab("/")
  tab.click(role(:radio, "A budget"))
  expect tab.value(budget_field) == "15,900"
  tab.type(budget_field, budget)
  tab.type("Yearly pay ($)", salary)
  expect outcome(tab) == "{expected} | 0 vacation days"
}

test "a value that's typed for another choice shows its plan's length and cost, and no more" {
  tab = open_tab("/")
  tab.type(budget_field, "10000")
  expect tab.texts(css(".outcome"))[3..] == ["20 weeks, 2 days costs $9,900"]
  expect tab.is_checked(role(:radio, "Time")) and tab.is_visible("24 weeks, 2 days off")
}

test "the return date stays put when the due date moves" {
  tab = open_tab("/")
  set_return(tab, "2027-10-04")
  tab.type("Due date", "2027-06-14")
  expect outcome(tab) == "Oct 4 | $6,300 | 0 vacation days"
}

test "a wrong budget only counts while it's selected, and the date outlasts it" {
  wrong = each("-1", "", "5000.5")
  tab = open_tab("/")
  set_return(tab, "2027-10-04")
  set_budget(tab, wrong)
  expect tab.texts(css(".problem")) == ["Enter whole dollars, from $0 to $10,000,000."]
  expect is_marked(tab) and tab.is_disabled("Add to calendar") and tab.count(css(".outcome")) == 4
  expect outcome(tab) == "Oct 4 | $7,800 | 0 vacation days"

  tab.click(role(:radio, "Time"))
  expect tab.count(css(".problem, .out-of-date")) == 0 and tab.is_enabled("Add to calendar")
  tab.reload()
  tab.click(role(:radio, "A return date"))
  expect outcome(tab) == "Oct 4 | $7,800 | 0 vacation days" and tab.value(budget_field) == wrong
}

test "a missing or wrong return date is refused, after a reload too" {
  tab = open_tab("/")
  set_return(tab, "2027-10-04")
  tab.focus("Start over")
  tab.type("Return date", each("", "0020-10-04", "2102-01-01"))
  if each(true, false) { tab.reload() }
  expect tab.texts(css(".problem")) == ["Enter a return date between 1950 and 2101."]
  expect is_marked(tab) and outcome(tab) == "Oct 4 | $7,800 | 0 vacation days"
}

test "selecting a wrong budget holds up the plan, and loses no answer that's given meanwhile" {
  tab = open_tab("/")
  tab.type(budget_field, "lots")
  tab.click(role(:radio, "A budget"))
  tab.type("Yearly pay ($)", "39000")
  expect tab.is_checked(role(:radio, "A budget")) and tab.value(budget_field) == "lots"
  expect is_marked(tab) and headline(tab) == "24 weeks, 2 days off | $20,700 | $15,900"
  if each(true, false) { tab.click(role(:radio, "Time")) } else { tab.type(budget_field, "9000") }
  expect not is_marked(tab) and headline(tab) == "24 weeks, 2 days off | $10,350 | $7,950"
}

test "a return date and a budget reach another tab, and starting over clears them" {
  (tab, other) = (open_tab("/"), open_tab("/"))
  set_return(tab, "2027-10-04")
  set_budget(other, "10000")
  tab.type("Vacation days saved", "7")
  for it in [tab, other] {
    expect it.value("Return date") == "2027-10-04" and it.value(budget_field) == "10000"
    expect it.is_checked(role(:radio, "A budget")) and outcome(it).starts_with("Oct 6 |")
  }

  tab.click("Start over")
  tab.click("Erase")
  for it in [tab, other] {
    expect it.value("Return date") == "" and it.value(budget_field) == ""
    expect it.is_checked(role(:radio, "Time"))
  }
}

test "the sequence tells vacation that reaches the return from vacation that tops up" {
  tab = open_tab("/")
  set_return(tab, "2027-11-01")
  expect tab.texts(css(".stage .what small"))[4..] == [
    "Vacation pays for these days of family leave.",
    "Family leave keeps your job safe.",
    "Vacation covers the days before your return that nothing else does.",
  ]
}
