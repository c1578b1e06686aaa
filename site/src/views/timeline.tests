import test_tabs { BrowserTab, css, open_tab, role, wait }
import ./reading { childcare, tips }

with test_tabs

// Where each shape starts and ends, in days from the birth line, on an axis of so many days.
fn drawn(tab: BrowserTab, shapes: Str, axis_days: F64) -> List<(F64, F64)> {
  day_width = tab.bounding_box(css(".guides")).width / axis_days
  line = tab.bounding_box(css(".birth"))
  birth = line.x + line.width / 2.0
  tab.bounding_boxes(css(shapes)).map(
    box => (
      ((box.x - birth) / day_width).round(),
      ((box.x + box.width - birth) / day_width).round(),
    )
  )
}

test "each bar is drawn at its dates" {
  tab = open_tab("/")

  // The axis runs from May 17 to December 15.
  expect drawn(tab, ".bar", 212.0) == [
    (-14.0, 0.0), (0.0, 42.0), (7.0, 42.0), (42.0, 98.0), (0.0, 140.0), (140.0, 156.0), (0.0, 14.0),
    (156.0, 184.0),
  ]
  expect tab.texts(css(".month"))[1] == "Jul" and drawn(tab, ".month", 212.0)[1].0 == 24.0
  expect tab.name_of(css(".kind-bonding .bar")) == "Jul 19 – Sep 10: 8 weeks"
}

test "an early birth leaves the due date's plan in outline" {
  tab = open_tab("/")
  tab.type("Days from the due date", "-7")
  expect drawn(tab, ".kind-bonding .bar", 212.0) == [(42.0, 98.0)]
  expect drawn(tab, ".kind-bonding .outline", 212.0) == [(49.0, 105.0)]
}

test "the pay chart stacks vacation on disability pay, up to normal pay" {
  tab = open_tab("/")
  tab.click(role(:radio, "Pay"))
  expect drawn(tab, ".column", 154.0)
    == [(-14.0, 0.0), (0.0, 7.0), (7.0, 16.0), (16.0, 42.0), (42.0, 98.0)]
  full = tab.bounding_boxes(css(".column"))[0].height
  heights = tab.bounding_boxes(css(".share")).map(box => (100.0 * box.height / full).round())
  expect heights == [100.0, 100.0, 60.0, 40.0, 60.0, 80.0]
  expect tab.texts(css(".column"))[3..] == ["60%", "80%"]
}

test "vacation that's taken in two stretches has two bars" {
  tab = open_tab("/")
  tab.click("A bit of both")
  expect tab.name_of(css(".kind-vacation .bar:first-child")) == "Jun 7 – Jun 11: 1 week"
  expect tab.name_of(css(".kind-vacation .bar:last-child")) == "Sep 13 – Sep 21: 1 week, 2 days"
}

test "an empty lane of the timeline says why" {
  tab = open_tab("/")
  tab.type("Vacation days saved", "0")
  tab.type("Hire date", "2026-09-01")
  expect tab.texts(css(".lane:has(.nothing)")) == ["Family leave Not eligible", "Vacation Not used"]
}

test "childcare starts when both parents are back" {
  (field, answer, start) = each(
    ("Weeks after yours", "4", "Dec 8"),
    ("Weeks after yours", "0", "Nov 10"),
    ("Weeks off at birth", "24", "Dec 20"),
    ("Where your partner works", "No partner is taking leave", "Nov 10"),
  )
  tab = open_tab("/")
  tab.type(field, answer)
  expect childcare(tab) == "Childcare from {start}"
}

test "childcare that starts in another year says which" {
  tab = open_tab("/")
  tab.type("Weeks after yours", "52")
  expect childcare(tab) == "Childcare from Nov 8, 2028"
}

// The tooltips that show on the way from the birth date to the tabs below the timeline.
fn tips_by_keyboard(tab: BrowserTab) -> List<Text> {
  var seen = List<Text>()
  tab.focus("Birth date")
  while not tab.is_focused(role(:tab, "Sequence")) {
    tab.press("tab")
    wait(1s)
    seen += tab.texts(role(:tooltip))
  }

  seen
}

test "a partner's dates can be read without a mouse" {
  expect tips_by_keyboard(open_tab("/")).has("Nov 10 – Dec 7: 4 weeks")
}

test "each of the timeline's tooltips is reached by keyboard, or repeats a stage of the sequence" {
  tab = open_tab("/")
  tab.click(role(:radio, each("Pay", "A bit of both", "Time")))
  (reached, stages) = (tips_by_keyboard(tab), tab.texts(css(".stage .when strong")))
  for tip in tips(tab) { expect reached.has(tip) or stages.has(tip.cut(':').0) }
}
