// Fills the page in, for its tests.
import test_tabs { BrowserTab, role }

pub const budget_field = "Most pay to give up ($)"

pub fn set_return(tab: BrowserTab, date: Str) {
  tab.click(role(:radio, "A return date"))
  tab.type("Return date", date)
}

pub fn set_budget(tab: BrowserTab, dollars: Str) {
  tab.click(role(:radio, "A budget"))
  tab.type(budget_field, dollars)
}
