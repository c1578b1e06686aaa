import test_tabs { css, open_tab, role }
import ./filling { set_budget }
import ./reading { rows }

with test_tabs

test "a week that's split between stages, or with work, adds up its days" {
  tab = open_tab("/")
  tab.type("Due date", "2027-06-09")
  tab.click("Week by week")
  weeks = rows(tab, "tbody td:not(:has(.days))", 4)
  expect weeks.size == 25
  expect [0, 2, 3, 8, 16, 17, 24].map(i => weeks[i]) == [
    "May 24 | Prenatal leave | 3 | $1,500 100%",
    "Jun 7 | Prenatal leave Recovery leave Family leave | 5 | $600 40%",
    "Jun 14 | Recovery leave Disability pay Family leave | 5 | $540 36%",
    "Jul 19 | Recovery leave Disability pay Bonding leave Family leave | 5 | $1,080 72%",
    "Sep 13 | Bonding leave Family leave | 5 | $480 32%",
    "Sep 20 | Family leave | 5 | $0 0%",
    "Nov 8 | Vacation | 4 | $1,500 100%",
  ]
  for day in [
    "May 25: at work",
    "May 29: not a working day",
    "Jun 9: recovery leave, family leave",
  ] {
    expect tab.is_visible(role(:img, day))
  }
}

test "the longest plan has all its weeks listed" {
  tab = open_tab("/")
  for weekday in ["Tuesday", "Wednesday", "Thursday", "Friday"] { tab.click(weekday) }
  tab.type("Who is giving birth?", "I am, by cesarean")
  tab.type("Vacation days saved", "60")
  tab.type("Days from the due date", "21")
  tab.click("Week by week")
  expect tab.count(css(".days")) == 5 + 8 + 8 + 60

  // The earliest start adds the two weeks at work after prenatal leave has run out.
  tab.type("When would you like to stop work?", "4 weeks before the due date")
  expect tab.count(css(".days")) == 5 + 2 + 8 + 8 + 60
}

test "days before the job begins aren't counted as worked" {
  tab = open_tab("/")
  tab.click("Friday")
  tab.type("Due date", "2027-06-09")
  tab.type("Hire date", "2027-06-08")
  tab.click("Week by week")
  expect tab.has_text(css(".lead"), "A normal week pays $1,500.")
  expect rows(tab, "tbody td", 5)[0] == "Jun 7 | 7 8 9 10 11 12 13 | Recovery leave | 2 | $375 33%"
}

test "the weeks end with the one in which a budget runs out" {
  tab = open_tab("/")
  set_budget(tab, "10000")
  tab.click("Week by week")
  expect rows(tab, "tbody td:not(:has(.days))", 4)[20..] == ["Oct 11 | Family leave | 2 | $900 60%"]
}

test "the weeks can be sorted by pay, either way" {
  tab = open_tab("/")
  tab.click("Week by week")
  for (first_weeks, first_pay, last_pay) in [
    ("Jun 7, Sep 13", "$0", "$1,500"),
    ("May 24, May 31", "$1,500", "$0"),
  ] {
    tab.click(css("th button", showing: "Pay"))
    (weeks, pay) = (tab.texts(css("tbody td:first-child")), tab.texts(css("td .pay strong")))
    expect weeks.size == 25 and weeks[..2].join(", ") == first_weeks
    expect pay.first() == first_pay and pay.last() == last_pay
  }
}
