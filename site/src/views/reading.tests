// Reads the page back, for its tests. A test's clock starts on March 1, 2027, so the page's example
// is Ada from rules/samples.tests.
import test_tabs { BrowserTab, css }

// The time off, the pay while away and the pay that's given up.
pub fn headline(tab: BrowserTab) -> Text {
  tab.texts(css(".overview h2, .figures > :nth-child(-n + 2) dd")).join(" | ")
}

// Each row's cells, with bars between them.
pub fn rows(tab: BrowserTab, cells: Str, per_row: Int) -> List<Text> {
  tab.texts(css(cells)).chunks(per_row).map(row => row.join(" | "))
}

// Whether the plan is dimmed, and says that it's out of date.
pub fn is_marked(tab: BrowserTab) -> Bool {
  tab.texts(css(".out-of-date .needs-fixing"))
    == ["An answer needs fixing. Until then, this is the plan for your last complete answers."]
}
