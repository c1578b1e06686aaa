import test_tabs { css, open_tab, role }
import ./reading { headline }

with test_tabs

test "each priority shows the plan that choosing it gives" {
  tab = open_tab("/")
  expect tab.texts(css(".outcome"))
    == ["16 weeks costs $4,560", "17 weeks, 2 days costs $5,400", "24 weeks, 2 days costs $15,900"]
  tab.click(role(:radio, "Pay"))
  expect headline(tab) == "16 weeks off | $19,440 | $4,560"
  tab.click("A bit of both")
  expect headline(tab) == "17 weeks, 2 days off | $20,700 | $5,400"
}

test "a priority that's chosen while the form has a mistake is kept" {
  tab = open_tab("/")
  tab.type("Yearly pay ($)", "")
  tab.click(role(:radio, "Pay"))
  tab.type("Yearly pay ($)", "78000")
  tab.reload()
  expect tab.is_checked(role(:radio, "Pay")) and headline(tab) == "16 weeks off | $19,440 | $4,560"
}

test "choosing a priority keeps answers that this tab hasn't heard of" {
  (tab, other) = (open_tab("/"), open_tab("/", browser: "other"))
  other.type("Vacation days saved", "0")
  tab.store(:local, "leave-plan", other.stored(:local, "leave-plan"), is_heard: false)
  tab.click(role(:radio, "Pay"))
  expect tab.value("Vacation days saved") == "0"
  expect headline(tab) == "16 weeks off | $17,100 | $6,900"
}

test "the sequence says what each stretch of vacation is for" {
  tab = open_tab("/")
  tab.click(role(:radio, "Pay"))
  tab.type("Hire date", "2027-01-29")
  expect tab.texts(css(".stage .what small")) == [
    "Time to rest. It ends when the baby arrives.",
    "Vacation lifts these days to full pay. Each one costs a whole vacation day.",
    "Disability pay covers part of your wages while you recover.",
    "Vacation keeps you home until you qualify for bonding leave.",
    "Paid time with your baby, taken in one block.",
  ]
}
