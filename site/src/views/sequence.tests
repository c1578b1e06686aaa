import test_tabs { BrowserTab, css, open_blank_tab }

with test_tabs

fn open_on_phone() -> BrowserTab {
  tab = open_blank_tab()
  tab.add_touch_screen()
  tab.resize(390, 800)
  tab.visit("/")
  tab
}

test "a partner's dates can be read on a phone, apart from your own stages" {
  tab = open_on_phone()
  expect tab.texts(css(".partner-leave p")) == [
    "Your partner is home from Jun 7 to Jun 20, for 2 weeks, and from Nov 10 to Dec 7, for 4 weeks.",
  ]
  expect not tab.has_text(css(".sequence"), "partner")
  tab.type("Weeks off at birth", "0")
  tab.type("Weeks after yours", "9")
  expect tab.texts(css(".partner-leave p"))
    == ["Your partner is home from Nov 10 to Jan 11, 2028, for 9 weeks."]
}

test "nothing is said of a partner who takes no leave" {
  tab = open_on_phone()
  expect tab.has_text(css("[role=tabpanel]"), "partner")
  if each(true, false) {
    tab.type("Where your partner works", "No partner is taking leave")
  } else {
    for field in ["Weeks off at birth", "Weeks after yours"] { tab.type(field, "0") }
  }

  expect not tab.has_text(css("[role=tabpanel]"), "partner")
}
