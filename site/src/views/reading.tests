// Reads the page back, for its tests. A test's clock starts on March 1, 2027, so the page's example
// is Ada from rules/samples.tests.
import test_tabs { BrowserTab, css }
import time
import ../rules/days { Day }

// The time off, the pay while away and the pay that's given up.
pub fn headline(tab: BrowserTab) -> Text {
  tab.texts(css(".overview h2, .figures > :nth-child(-n + 2) dd")).join(" | ")
}

// These two have the figure's label and then its value, as in "Next deadline May 8".
pub fn childcare(tab: BrowserTab) -> Text { tab.texts(css(".figures > div"))[2] }
pub fn next_deadline(tab: BrowserTab) -> Text { tab.texts(css(".figures > div"))[3] }

// Each row's cells, with bars between them.
pub fn rows(tab: BrowserTab, cells: Str, per_row: Int) -> List<Text> {
  tab.texts(css(cells)).chunks(per_row).map(row => row.join(" | "))
}

// The dates in a text, such as "Jun 7" or "Jun 7, 2028". One with no year is read as in `year`.
pub fn dates_in(text: Str, year: Int) -> List<Day> {
  words = "{text} - -".replace(",", "").replace(".", "").replace(":", "").words().list()
  var found = List<Day>()
  for i in 0..words.size - 2 {
    month = time.month_names.find_where(name => name[..3] == words[i]) else continue
    day = words[i + 1].to_int() else continue
    its_year = if words[i + 2].to_int() is some(number) and number > 1900 { number } else { year }
    found.push((time.Date.of(its_year, month + 1, day) else panic("not a date")).day_number())
  }

  found
}

// Whether the plan is dimmed, and says that it's out of date.
pub fn is_marked(tab: BrowserTab) -> Bool {
  tab.texts(css(".out-of-date .needs-fixing"))
    == ["An answer needs fixing. Until then, this is the plan for your last complete answers."]
}

// The day of the return without its weekday, the pay that's given up and the vacation that's left.
pub fn outcome(tab: BrowserTab) -> Text {
  back = tab.texts(css(".overview hgroup strong:last-child")).map(day => Text(day[5..]))
  figures = tab.texts(css(".figures > :nth-child(2) dd, .vacation-left strong"))
  (back + figures).join(" | ").replace(", 2027", "")
}

// The dates of each bar in a lane of the timeline.
pub fn bars(tab: BrowserTab, kind: Str) -> List<Text> {
  bar = ".lane.kind-{kind} .bar"
  names =
    List.filled_by(tab.count(css(bar)), i => tab.name_of(css("{bar}:nth-last-child({i + 1})")))
  names.reversed().map(name => Text(name.cut(':').0))
}

// The text of every tooltip on the page, which is also its picture's label.
pub fn tips(tab: BrowserTab) -> List<Text> {
  found = tab.screen()
    .split('(')
    .list()[1..]
    .map(label => Text(label.cut(')').0))
    .filter(label => label.contains(": "))
  expect found.size == tab.count(css("[data-tip]"))
  found
}
