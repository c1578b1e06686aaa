import test_tabs { BrowserTab, css, open_tab, role, wait }
import ./filling { budget_field, set_budget }
import ./reading { headline, is_marked, outcome }
import ./saves

with test_tabs

test "a week early only moves the dates, and two weeks early loses family leave" {
  tab = open_tab("/")
  tab.type("Days from the due date", "-7")
  expect tab.value("Birth date") == "2027-05-31" and tab.is_visible("1 week early")
  expect headline(tab) == "23 weeks, 2 days off | $19,200 | $15,900"
  expect tab.texts(css(".changes p")) == [
    "Against the due date's plan, which is outlined, you're back 1 week sooner and give up the same pay.",
  ]

  tab.type("Birth date", "2027-05-24")
  expect tab.value("Days from the due date") == "-14"
  expect headline(tab) == "16 weeks, 2 days off | $17,700 | $6,900"
  expect tab.texts(css(".outcome"))[0] == "14 weeks costs $4,560"
  expect tab.texts(css(".changes p")) == [
    "Against the due date's plan, which is outlined, you're back 8 weeks sooner and give up $9,000 less.",
    "You lose family leave. It would start on May 24, when you have 358 of the 365 days of service that it needs.",
  ]
}

test "a late birth can bring eligibility" {
  tab = open_tab("/")
  tab.type("Hire date", "2026-06-10")
  tab.type("Days from the due date", "2")
  expect tab.count(css(".changes .alert")) == 0
  tab.type("Days from the due date", "3")
  expect tab.texts(css(".changes .alert")) == ["You now qualify for family leave."]
}

test "an impossible birth date is explained, and can be cleared" {
  tab = open_tab("/")
  tab.type("Birth date", each("2028-06-07", ""))
  expect tab.texts(css(".problem")) == ["Enter a birth date from Jan 18, 2027 to Jun 28, 2027."]
  tab.click("Use due date")
  expect tab.count(css(".problem")) == 0 and tab.value("Birth date") == "2027-06-07"
}

test "a birth from a button or an older save keeps its distance from a new due date" {
  tab = open_tab("/")
  if each(true, false) {
    tab.type("Birth date", "2027-03-29")
    tab.click("Early or late")
    tab.click("8 weeks early")
  } else {
    tab.store(:local, "leave-plan", saves.example_with_shift)
  }

  tab.type("Due date", "2027-06-08")
  expect tab.value("Birth date") == "2027-04-13"
  tab.reload()
  expect tab.texts(css("output")) == ["8 weeks early"]
}

test "a typed birth date stays while the example moves on, until it's out of range" {
  tab = open_tab("/")
  tab.type("Birth date", "2027-01-25")
  wait(24h * 7)
  tab.reload()
  expect tab.value("Due date") == "2027-06-14" and tab.count(css(".example-note")) == 1
  expect tab.texts(css("output, .birth")) == ["20 weeks early", "Birth, Jan 25"]
  wait(24h * 7)
  tab.reload()
  expect tab.value("Birth date") == "2027-01-25" and is_marked(tab)
  expect tab.texts(css(".problem")) == ["Enter a birth date from Feb 1, 2027 to Jul 12, 2027."]
}

test "without a due date, a birth date is only refused if it's blank" {
  tab = open_tab("/")
  tab.type("Due date", "")
  tab.type("Birth date", "2028-06-07")
  expect tab.texts(css(".problem")) == ["Enter a due date between 1950 and 2099."]
  tab.type("Birth date", "")
  expect tab.texts(css(".birth-sheet .problem")) == ["Enter a birth date."]
}

test "a birth before the job begins has no leave" {
  tab = open_tab("/")
  tab.type("Hire date", "2027-06-01")
  tab.type("Days from the due date", "-14")
  expect headline(tab) == "No leave applies" and tab.is_visible("There's no leave to put in order.")
  expect tab.texts(css(".changes .alert"))[0]
    == "You lose recovery leave. It would start on May 24, before your job does."
}

test "a plan with no leave has no notices, weeks or calendar file, but isn't dimmed" {
  tab = open_tab("/")
  tab.type("Hire date", "2027-06-01")
  tab.type("Birth date", "2027-05-24")
  expect tab.texts(css(".overview hgroup p"))
    == ["Nothing in the handbook covers you for a birth on May 24, 2027."]
  tab.click("Deadlines")
  expect tab.is_visible("With no leave, there's no notice to give.")
  tab.click("Week by week")
  expect tab.is_visible("There are no weeks of leave.")
  expect tab.count(css(".out-of-date")) == 0 and tab.is_disabled("Add to calendar")
}

test "a refused birth date marks the plan, and stops its download" {
  tab = open_tab("/")
  tab.type("Birth date", each("2027-06-29", "2027-01-17", ""))
  expect tab.count(css(".problem")) == 1 and is_marked(tab) and tab.is_disabled("Add to calendar")
}

test "a refused birth date is mended by choosing another in any way, or by a due date that fits it" {
  tab = open_tab("/")
  tab.type("Birth date", "2027-06-29")
  tab.click("Early or late")
  expect is_marked(tab) and tab.value("Birth date") == "2027-06-29"
  match each(0..6) {
    0 => tab.type("Birth date", "2027-06-28")
    1 => tab.type("Days from the due date", "3")
    2 => tab.type("Due date", "2027-06-08")
    3 => tab.click("Use due date")
    4 => tab.click(role(:button, "On the due date"))
    else => open_tab("/").type("Days from the due date", "3")
  }

  expect tab.count(css(".problem, .out-of-date")) == 0 and not tab.is_disabled("Add to calendar")
}

test "mending one mistake doesn't hide another" {
  tab = open_tab("/")
  tab.type("Birth date", "2027-06-29")
  tab.type("Yearly pay ($)", "")
  (field, right) = each(("Birth date", "2027-06-07"), ("Yearly pay ($)", "78000"))
  tab.type(field, right)
  expect tab.count(css(".problem")) == 1 and is_marked(tab) and tab.is_disabled("Add to calendar")
}

test "a refused birth date leaves the plan on the last whole one" {
  tab = open_tab("/")
  tab.type("Days from the due date", "-7")

  // This passes through June 2, which would be accepted.
  tab.type("Birth date", "2027-06-29")
  expect tab.value("Birth date") == "2027-06-29" and is_marked(tab)
  expect headline(tab) == "23 weeks, 2 days off | $19,200 | $15,900"
  tab.reload()
  expect tab.value("Birth date") == "2027-06-29" and is_marked(tab)
  expect headline(tab) == "23 weeks, 2 days off | $19,200 | $15,900"
}

fn swipe_slider_left(tab: BrowserTab) {
  slider = css("#birth-slider")
  box = tab.bounding_box(slider)
  tab.finger_down(slider, box.width * 0.72, box.height / 2.0)
  tab.finger_move(slider, 0.0, box.height / 2.0)
  tab.finger_up()
}

test "a mistake doesn't undo a drag of the slider by touch" {
  tab = open_tab("/")
  tab.focus("Birth date")
  swipe_slider_left(tab)
  expect tab.is_visible("8 weeks early") and tab.is_focused("Birth date")
  tab.press("backspace")
  expect is_marked(tab) and tab.texts(css("output")) == ["8 weeks early"]
}

// A finger on the slider leaves the focus where it was, and so can a tap in some browsers.
test "a mistake undoes no choice that was made while its field kept the focus" {
  field = each("Birth date", "Yearly pay ($)")
  tab = open_tab("/")
  tab.click("Early or late")
  tab.focus(field)
  before = headline(tab)
  match each(0..3) {
    0 => swipe_slider_left(tab)
    1 => tab.fire_event(role(:radio, "Pay"), "change")
    else => tab.fire_event(role(:button, "1 week late"), "click")
  }

  chosen = headline(tab)
  expect chosen != before and tab.is_focused(field)
  tab.type(field, "")
  expect is_marked(tab) and headline(tab) == chosen
}

test "a birth date that's typed while the pay is blank is the one that's planned for" {
  (due, birth, expected, loss) = each(
    ("2027-06-14", "2027-05-28", "Sep 21 | $6,900", "You lose family leave."),
    ("2027-07-12", "2027-07-05", "Dec 8 | $15,900", ""),
  )
  tab = open_tab("/")
  tab.type("Yearly pay ($)", "")
  tab.type("Due date", due)
  tab.type("Birth date", birth)
  expect tab.texts(css(".problem")) == ["Enter whole dollars, from $1 to $10,000,000."]
  tab.type("Yearly pay ($)", "78000")
  if each(false, true) { tab.reload() }
  expect tab.value("Birth date") == birth and tab.count(css(".problem, .out-of-date")) == 0
  expect outcome(tab) == "{expected} | 0 vacation days"
  expect tab.texts(css(".changes strong")).join("") == loss
}

test "a birth date that's typed while the budget is blank is the one that's planned for" {
  tab = open_tab("/")
  set_budget(tab, "")
  tab.type("Due date", "2027-07-12")
  tab.type("Birth date", "2027-07-05")
  tab.type(budget_field, "9000")
  expect tab.count(css(".problem, .out-of-date")) == 0 and tab.is_enabled("Add to calendar")
  expect tab.texts(css("output")) == ["1 week early"] and outcome(tab).starts_with("Nov 5 |")
}

test "a typed birth date stays when the due date is corrected, and one from the slider moves" {
  lost_family_leave = "Sep 21 | $6,900 | 0 vacation days"
  tab = open_tab("/")
  tab.type("Birth date", "2027-05-28")
  tab.type("Due date", "2027-06-10")
  expect tab.value("Birth date") == "2027-05-28" and outcome(tab) == lost_family_leave

  tab.type("Due date", "2027-12-06")
  if each(false, true) { tab.reload() }
  for it in [tab, open_tab("/")] {
    expect it.value("Birth date") == "2027-05-28"
    expect it.texts(css(".problem")) == ["Enter a birth date from Jul 19, 2027 to Dec 27, 2027."]
    expect is_marked(it) and outcome(it) == lost_family_leave
  }

  tab.type("Due date", "2027-06-07")
  expect not is_marked(tab) and outcome(tab) == lost_family_leave
  tab.type("Days from the due date", "-9")
  tab.type("Due date", "2027-06-10")
  expect tab.value("Birth date") == "2027-06-01"
}
