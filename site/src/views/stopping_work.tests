// Stopping work three or four weeks before the due date.
import test_tabs { BrowserTab, css, open_tab, role }
import ./downloading { download, has_event }
import ./filling { set_budget, set_return }
import ./reading { bars, headline, next_deadline, outcome, rows }

with test_tabs

const question = "When would you like to stop work?"
const ask_manager = "Ask your manager for prenatal leave"

fn stop(tab: BrowserTab, weeks: Int) {
  tab.type(question, "{weeks.with_noun("week", "weeks")} before the due date")
}

fn open_stopping(weeks: Int) -> BrowserTab {
  tab = open_tab("/")
  stop(tab, weeks)
  tab
}

fn first_notice(tab: BrowserTab) -> Text {
  tab.click("Deadlines")
  tab.texts(css(".deadline:first-child :is(label, .changed, strong, .success)")).join(" | ")
}

test "the days to stop work are offered in order, and the example stops two weeks before" {
  tab = open_tab("/")
  expect tab.texts(css("select:has([value=at_birth]) option")) == [
    "4 weeks before the due date",
    "3 weeks before the due date",
    "2 weeks before the due date",
    "1 week before the due date",
    "When the baby arrives",
  ]
  expect tab.value(question) == "two_weeks_before"
}

test "working until the baby arrives uses no prenatal leave, and needs no notice of it" {
  tab = open_tab("/")
  tab.type(question, "When the baby arrives")
  expect headline(tab) == "22 weeks, 2 days off | $17,700 | $15,900"
  expect tab.has_text(css(".overview"), "Your leave starts on Mon, Jun 7, 2027")
  expect next_deadline(tab) == "Next deadline May 8"
  tab.click("Eligibility")
  expect tab.texts(css(".verdict.kind-prenatal :is(.badge, p)"))
    == ["Not used", "You've chosen to work until the baby arrives."]
}

test "the whole page follows stopping work four weeks before, and is the same after a reload" {
  tab = open_stopping(4)
  if each(false, true) { tab.reload() }
  expect tab.value(question) == "four_weeks_before"
  expect headline(tab) == "26 weeks, 2 days off | $23,700 | $15,900"
  expect tab.texts(css(".overview hgroup p"))
    == ["Your leave starts on Mon, May 10, 2027, and you're back on Wed, Nov 10, 2027."]
  expect bars(tab, "prenatal") == ["May 10 – Jun 4"]
  expect tab.texts(css(".stage"))[0]
    == "May 10 – Jun 4 4 weeks Prenatal leave Time to rest. It ends when the baby arrives. 100% pay $300 a day"
  expect first_notice(tab) == "{ask_manager} | Sat, Apr 10, 2027"
  expect has_event(download(tab), "Prenatal leave", "20270510", "20270605")
  tab.click("Week by week")
  expect rows(tab, "tbody td:not(:has(.days))", 4)[0] == "May 10 | Prenatal leave | 5 | $1,500 100%"
  tab.click("Eligibility")
  expect tab.texts(css(".verdict.kind-prenatal :is(p, .usage)")) == [
    "It starts on May 10, when you have 344 days of service. It needs 90.",
    "20 of 25 days used",
  ]
}

test "stopping work four weeks before gives the same prenatal leave under all five choices" {
  tab = open_stopping(4)
  set_return(tab, "2027-10-04")
  expect headline(tab) == "21 weeks off | $23,700 | $7,800"
  set_budget(tab, "10,000")
  expect headline(tab) == "22 weeks, 2 days off | $23,700 | $9,900"
  expect outcome(tab) == "Oct 13 | $9,900 | 0 vacation days"
  for choice in ["Pay", "A bit of both", "Time", "A return date", "A budget"] {
    tab.click(role(:radio, choice))
    expect bars(tab, "prenatal") == ["May 10 – Jun 4"]
  }
}

test "prenatal leave from three weeks before lasts until a birth that's a little late" {
  tab = open_stopping(3)
  expect bars(tab, "prenatal") == ["May 17 – Jun 4"]
  expect first_notice(tab) == "{ask_manager} | Sat, Apr 17, 2027"
  tab.type("Birth date", "2027-06-10")
  expect bars(tab, "prenatal") == ["May 17 – Jun 9"]
  expect headline(tab) == "26 weeks off | $23,100 | $15,900"
  expect outcome(tab) == "Nov 15 | $15,900 | 0 vacation days"
}

test "an early birth cuts prenatal leave short, and one before it starts doesn't lose it" {
  tab = open_stopping(4)
  tab.type("Birth date", "2027-05-28")
  expect bars(tab, "prenatal") == ["May 10 – May 27"]
  expect tab.texts(css(".changes strong")) == ["You lose family leave."]
  expect outcome(tab) == "Sep 21 | $6,900 | 0 vacation days"

  tab.type("Birth date", "2027-05-03")
  expect tab.texts(css(".lane.kind-prenatal")) == ["Prenatal leave Not used"]
  expect tab.texts(css(".changes strong")) == ["You lose family leave."]
  tab.click("Deadlines")
  expect not tab.is_visible(ask_manager)
}

test "prenatal leave starts on the first working day from the chosen one" {
  tab = open_stopping(4)
  for weekday in ["Monday", "Friday"] { tab.click(weekday) }
  expect tab.texts(css(".stage:first-child :is(.when, .pay)"))
    == ["May 11 – Jun 3 4 weeks", "100% pay $500 a day"]
  tab.click("Eligibility")
  expect tab.texts(css(".verdict.kind-prenatal .usage")) == ["12 of 15 days used"]
}

test "the tick for prenatal leave lapses with another start, and comes back with its own" {
  tab = open_stopping(2)
  tab.click("Deadlines")
  tab.click(ask_manager)
  stop(tab, 4)
  expect not tab.is_checked(ask_manager)
  expect first_notice(tab)
    == "{ask_manager} | Its dates have changed since you ticked it. | Sat, Apr 10, 2027"
  expect has_event(download(tab), "Deadline: {ask_manager}", "20270410", "20270411")
  stop(tab, 2)
  expect first_notice(tab) == "{ask_manager} | Sat, Apr 24, 2027 | Done"
}

test "the day to stop work has no effect once someone else is giving birth" {
  tab = open_stopping(4)
  tab.type("Who is giving birth?", "Someone else is")
  expect tab.texts(css(".overview hgroup > *")) == [
    "22 weeks, 2 days off",
    "Your leave starts on Mon, Jun 7, 2027, and you're back on Wed, Nov 10, 2027.",
  ]
  tab.click("Eligibility")
  expect not tab.screen().lower_ascii().contains("prenatal")
}

test "if prenatal leave runs out before a late birth, the page names the days at work" {
  warning = "Prenatal leave runs out after 5 weeks, so you're back at work for 5 working days before the birth (Jun 14 – Jun 18)."
  tab = open_stopping(4)
  tab.type("Birth date", "2027-06-21")
  expect headline(tab) == "27 weeks, 2 days off | $25,200 | $15,900"
  expect tab.texts(css(".overview hgroup p"))
    == ["Your leave starts on Mon, May 10, 2027, and you're back for good on Wed, Nov 24, 2027."]
  expect bars(tab, "prenatal") == ["May 10 – Jun 11"]
  expect tab.name_of(css(".column.worked")) == "Jun 14 – Jun 18: at work, on normal pay"
  expect tab.texts(css(".stage:first-child .what small")) == [warning]
  expect has_event(download(tab), "Prenatal leave", "20270510", "20270612")
  tab.click("Eligibility")
  expect tab.texts(css(".running-out")) == [warning, warning]
  tab.click("Week by week")
  expect rows(tab, "tbody td:not(:has(.days))", 4)[4..7] == [
    "Jun 7 | Prenatal leave | 5 | $1,500 100%",
    "Jun 14 | At work | 0 | $1,500 100%",
    "Jun 21 | Recovery leave Family leave | 5 | $0 0%",
  ]
  tab.click("Early or late")
  expect rows(tab, "tbody td", 5)[6..] == [
    "1 week late | Nov 17 | 27 weeks, 2 days | $15,900 | No change",
    "2 weeks late | Nov 24 | 27 weeks, 2 days | $15,900 | Prenatal leave runs out",
  ]
}

test "prenatal leave is only said to run out once there's a day to work" {
  (weeks, last_covered) = each((4, 14), (3, 21))
  tab = open_stopping(weeks)
  tab.type("Birth date", "2027-06-{last_covered}")
  expect tab.count(css(".running-out, .worked")) == 0
  expect tab.is_visible("Time to rest. It ends when the baby arrives.")

  tab.type("Birth date", "2027-06-{last_covered + 1}")
  expect tab.has_text(css(".running-out"), "1 working day before the birth (Jun {last_covered}).")
  expect not tab.is_visible("Time to rest. It ends when the baby arrives.")
  tab.click("Monday")
  expect tab.count(css(".running-out")) == 0
}

// The advice above the tabs, which has to be under "Eligibility" too.
fn advice(tab: BrowserTab) -> List<Text> {
  tab.click(role(:tab, "Eligibility"))
  above = tab.texts(css(".changes .stopping-later"))
  expect tab.texts(css(".verdict.kind-prenatal .stopping-later")) == above
  above
}

fn advised(weeks: Str, days: Str) -> List<Text> {
  [
    "You'd stop work too soon to qualify for prenatal leave. Stopping {weeks} before the due date would give you {days}.",
  ]
}

test "a newer employee is told of a later start, which gives what was promised" {
  tab = open_stopping(4)
  tab.type("Hire date", "2027-02-15")
  expect advice(tab) == advised("3 weeks", "15 paid days")
  expect tab.value(question) == "four_weeks_before"
  expect tab.texts(css(".verdict.kind-prenatal :is(.badge, header + p)")) == [
    "Not eligible",
    "It would start on May 10, when you have 84 of the 90 days of service that it needs.",
  ]

  stop(tab, 3)
  expect bars(tab, "prenatal") == ["May 17 – Jun 4"] and advice(tab).is_empty()
  expect tab.texts(css(".verdict.kind-prenatal .usage")) == ["15 of 25 days used"]
}

test "the advice to stop later promises no more than the allowance, however late the birth" {
  tab = open_stopping(4)
  tab.type("Hire date", "2027-02-15")
  tab.type("Birth date", "2027-06-28")
  expect advice(tab) == advised("3 weeks", "25 paid days")
  stop(tab, 3)
  expect tab.texts(css(".verdict.kind-prenatal .usage")) == ["25 of 25 days used"]
}

test "the advice to stop later skips refused starts, and goes by the birth date on show" {
  tab = open_stopping(each(2, 3, 4))
  tab.type("Hire date", "2027-03-01")
  expect advice(tab) == advised("1 week", "5 paid days")
  tab.type("Birth date", "2027-06-01")
  expect advice(tab) == advised("1 week", "1 paid day")
  tab.type("Birth date", "2027-05-31")
  expect advice(tab).is_empty()
}

test "there's no advice to stop later if no start would help, or for the other parent" {
  tab = open_stopping(each(2, 3, 4))
  tab.type("Hire date", "2027-03-15")
  expect advice(tab).is_empty() and tab.has_text(css(".verdict.kind-prenatal"), "Not eligible")
  tab.type("Hire date", "2027-03-01")
  tab.type("Who is giving birth?", "Someone else is")
  expect advice(tab).is_empty()
}
