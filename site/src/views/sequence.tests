import test_tabs { BrowserTab, css, open_blank_tab, open_tab, role }
import ./reading { dates_in, outcome, rows, tips }

with test_tabs

const stage_cells = ".stage :is(.when strong, .kind-tags, .what small, .pay strong)"

test "the sequence explains recovery without disability pay, and vacation that goes last" {
  tab = open_tab("/")
  tab.type("Hire date", "2027-04-01")
  expect rows(tab, stage_cells, 4) == [
    "Jun 7 – Jul 16 | Recovery leave | This time is yours to recover in, though you don't qualify for disability pay. | Unpaid",
    "Jul 19 – Aug 3 | Vacation | Vacation goes last, where each day of it is one more day at home. | 100% pay",
  ]
  expect outcome(tab) == "Aug 4 | $9,000 | 0 vacation days"
}

test "the sequence says when vacation uses family leave too" {
  tab = open_tab("/")
  tab.click(role(:radio, "A bit of both"))
  expect rows(tab, stage_cells, 4).last()
    == "Sep 13 – Sep 21 | Family leave Vacation | Vacation adds time at full pay, and uses family leave too. | 100% pay"
}

fn open_on_phone() -> BrowserTab {
  tab = open_blank_tab()
  tab.add_touch_screen()
  tab.resize(390, 800)
  tab.visit("/")
  tab
}

test "a partner's dates can be read on a phone, apart from your own stages" {
  tab = open_on_phone()
  expect tab.texts(css(".partner-leave p")) == [
    "Your partner is home from Jun 7 to Jun 20, for 2 weeks, and from Nov 10 to Dec 7, for 4 weeks.",
  ]
  expect not tab.has_text(css(".sequence"), "partner")
  tab.type("Weeks off at birth", "0")
  tab.type("Weeks after yours", "9")
  expect tab.texts(css(".partner-leave p"))
    == ["Your partner is home from Nov 10 to Jan 11, 2028, for 9 weeks."]
}

test "nothing is said of a partner who takes no leave" {
  tab = open_on_phone()
  expect tab.has_text(css("[role=tabpanel]"), "partner")
  if each(true, false) {
    tab.type("Where your partner works", "No partner is taking leave")
  } else {
    for field in ["Weeks off at birth", "Weeks after yours"] { tab.type(field, "0") }
  }

  expect not tab.has_text(css("[role=tabpanel]"), "partner")
}

// A finger can't open a tooltip, so no date may be left to one.
test "every date in the timeline's tooltips is written out in the sequence" {
  set_time_limit(120s)
  tab = open_on_phone()
  tab.click(role(:radio, each("Pay", "A bit of both", "Time")))

  // These add days at work, a partner who's home until after your return, and no leave of your own.
  for (field, answer) in [
    ("When would you like to stop work?", "4 weeks before the due date"),
    ("Days from the due date", "14"),
    ("Weeks off at birth", "30"),
    ("Hire date", "2027-06-01"),
    ("Days from the due date", "-14"),
  ] {
    tab.type(field, answer)
    written = dates_in(tab.texts(role(:tabpanel)).join(" ").replace("(", "").replace(")", ""), 2027)
    expect tips(tab).filter(tip => not dates_in(tip, 2027).all(day => written.has(day))) == []
  }
}
