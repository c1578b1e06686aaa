// A test's clock starts on March 1, 2027, so the page's example is Ada from rules/samples.tests.
import test_tabs { BrowserTab, css, open_blank_tab, open_tab, role, wait }
import ./rules/days { Day, date_of }
import ./rules/samples { ada }
import ./views/filling { set_budget, set_return }
import ./views/reading { bars, childcare, dates_in, headline, outcome }
import ./views/saves { open_save }

with test_tabs

test "the first screen shows the example's plan" {
  tab = open_tab("/")
  expect tab.texts(css(".overview hgroup > *")) == [
    "24 weeks, 2 days off",
    "Your leave starts on Mon, May 24, 2027, and you're back on Wed, Nov 10, 2027.",
  ]
  expect tab.texts(css(".figures > div"))[..2]
    == ["Pay while away $20,700", "Pay you give up $15,900"]
  expect tab.texts(css(".stage :is(.when, .kind-tags, .pay)"))
      .chunks(3)
      .map(parts => parts.join(" | "))
    == [
      "May 24 – Jun 4 2 weeks | Prenatal leave | 100% pay $300 a day",
      "Jun 7 – Jun 11 1 week | Recovery leave Family leave | Unpaid",
      "Jun 14 – Jul 16 5 weeks | Recovery leave Disability pay Family leave | 60% pay $180 a day",
      "Jul 19 – Sep 10 8 weeks | Bonding leave Family leave | 80% pay $240 a day",
      "Sep 13 – Oct 22 6 weeks | Family leave | Unpaid",
      "Oct 25 – Nov 9 2 weeks, 2 days | Vacation | 100% pay $300 a day",
    ]
}

test "the example in README.md works as shown, on whatever day it's tried" {
  tab = open_blank_tab()
  wait(24h * each(0, 100, 2000))
  tab.visit("/")
  tab.type("Due date", "2027-06-07")
  tab.type("Hire date", "2026-05-31")
  expect headline(tab) == "24 weeks, 2 days off | $20,700 | $15,900"
  expect tab.has_text(css(".overview"), "May 24, 2027, and you're back on Wed, Nov 10, 2027.")

  tab.type("Birth date", "2027-05-28")
  expect tab.is_visible("You lose family leave.")
  expect outcome(tab) == "Sep 21 | $6,900 | 0 vacation days"

  tab.click("Use due date")
  set_budget(tab, "10,000")
  expect outcome(tab) == "Oct 13 | $9,900 | 0 vacation days"
}

test "a plan with a cesarean, a colleague, a budget and a late birth is right after a reload too" {
  tab = open_tab("/")
  tab.type("Who is giving birth?", "I am, by cesarean")
  tab.type("When would you like to stop work?", "4 weeks before the due date")
  tab.click("Wednesday")
  tab.type("Vacation days to keep", "3")
  tab.type("Where your partner works", "My partner works here too")
  tab.type("Weeks that are bonding leave", "6")
  set_budget(tab, "6000")
  tab.type("Birth date", "2027-06-18")
  if each(false, true) { tab.reload() }
  expect tab.has_text(css(".running-out"), "3 working days before the birth (Jun 14 – Jun 17).")
  expect bars(tab, "bonding") == ["Aug 13 – Sep 23"]
  expect tab.has_text(css(".overview"), "you're back for good on Mon, Oct 4, 2027")
  expect headline(tab) == "20 weeks, 1 day off | $24,375 | $6,000"
  expect outcome(tab) == "Oct 4 | $6,000 | 3 vacation days"
  expect bars(tab, "other") == ["Jun 18 – Jul 1", "Oct 4 – Oct 31"]
  expect childcare(tab) == "Childcare from Nov 1"
}

test "a phone has a button that brings the headline into view, and a wide screen has none" {
  tab = open_tab("/")
  tab.resize(390, 800)
  expect tab.bounding_box(css(".overview h2")).y > 800.0
  tab.click("See my plan")
  wait(1s)
  heading = tab.bounding_box(css(".overview h2"))
  expect 0.0 <= heading.y <= 800.0 - heading.height
  tab.resize(1400, 800)
  expect not tab.is_visible("See my plan")
}

test "every tab fits a phone" {
  tab = open_tab("/")
  tab.resize(360, 740)
  if each(false, true) {
    set_budget(tab, "10,000,000")
    set_return(tab, "2027-07-01")
  }

  for topic in tab.texts(role(:tab)) {
    tab.click(role(:tab, topic))
    expect not tab.overflows_horizontally(css("html"))
  }
}

test "the slider stays put while it's moved" {
  tab = open_tab("/")
  tab.resize(each(390, 1100, 1344, 1366), 900)

  // With seven weeks, a late birth moves childcare into the next year, which makes its date longer.
  tab.type("Weeks after yours", each("4", "7"))
  expect_steady_slider(tab)
}

test "the slider stays put while a date or a budget comes in and out of reach" {
  set_time_limit(120s)
  tab = open_tab("/")
  match each(0..4) {
    0 => set_return(tab, "2027-10-04")
    1 => set_return(tab, "2027-07-19")
    2 => {
      tab.type("Who is giving birth?", "Someone else is")
      set_return(tab, "2027-06-09")
    }
    else => {
      tab.type("Hire date", "2027-03-01")
      set_budget(tab, "3000")
    }
  }

  for width in [360, 390, 768, 1100, 1344] {
    tab.resize(width, 900)
    expect_steady_slider(tab)
    expect not tab.overflows_horizontally(css("html"))
  }
}

test "the slider stays put while prenatal leave runs out" {
  set_time_limit(120s)
  tab = open_tab("/")
  tab.type("When would you like to stop work?", "4 weeks before the due date")
  for width in [360, 390, 768, 1100, 1344] {
    tab.resize(width, 900)
    expect_steady_slider(tab)
    expect not tab.overflows_horizontally(css("html"))
  }
}

fn expect_steady_slider(tab: BrowserTab) {
  var offsets = List<F64>()
  for days in ["-56", "-12", "-4", "0", "16"] {
    tab.type("Days from the due date", days)
    offsets.push((tab.bounding_box(css("#birth-slider")).y - tab.bounding_box(css("h1")).y).round())
  }

  expect offsets.all(offset => offset == offsets[0])
}

test "saved answers that can't be planned for give way to the example" {
  tab = open_tab("/")
  tab.type("Vacation days saved", "5")
  saved = tab.stored(:local, "leave-plan") else panic("the answers were saved")
  tab.store(:local, "leave-plan", saved.replace("true", "false"))
  tab.reload()
  expect tab.value("Vacation days saved") == "12" and tab.is_visible("24 weeks, 2 days off")
}

test "answers that were saved without their form fill it in" {
  tab = open_save(saves.answers_alone)
  expect tab.value("Vacation days saved") == "5" and tab.is_visible("23 weeks off")
}

// Every date under every tab, and in the pictures' labels, as days from the due date.
fn dates_around(tab: BrowserTab, due: Day) -> List<Int> {
  tab.type("Due date", "{date_of(due)}")
  tab.type("Hire date", "{date_of(due - 372)}")
  var shown = tab.texts(css(".overview, .birth, .changes"))
  for topic in tab.texts(role(:tab)) {
    tab.click(role(:tab, topic))
    shown += tab.texts(role(:tabpanel))
    shown += tab.screen().split('(').list()[1..].map(label => Text(label.cut(')').0))
  }

  shown.flat_map(text => dates_in(text, date_of(due).year)).map(day => day - due)
}

test "every date reads as the right one, wherever New Year falls in the plan" {
  set_time_limit(120s)
  tab = open_tab("/")
  tab.type("Days from the due date", "-12")
  within_a_year = dates_around(tab, ada().due)
  expect within_a_year.size > 100
  expect dates_around(tab, ada().due + 7 * each(26, 30)) == within_a_year
}

test "random use never breaks the page" {
  set_time_limit(120s)
  open_tab("/").run_random_steps(100)
}
