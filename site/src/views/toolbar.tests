import test_tabs { css, open_tab, wait }
import ./downloading { download, has_event, values }
import ./reading { headline }

with test_tabs

test "the calendar file has the stages, the return and the deadlines that are still open" {
  tab = open_tab("/")
  tab.click("Deadlines")
  tab.click("Book your vacation days")
  file = download(tab)
  expect file.lines().count(line => line == "BEGIN:VEVENT") == 6 + 1 + 6
  for (from, until, title) in [
    ("20270719", "20270911", "Bonding leave + Family leave"),
    ("20270508", "20270509", "Deadline: Apply to HR for family leave"),
    ("20271110", "20271111", "Back at work"),
  ] {
    expect has_event(file, title, from, until)
  }
}

test "the calendar file and each of its events begin and end as iCalendar has it" {
  file = download(open_tab("/"))
  expect file.starts_with("BEGIN:VCALENDAR\r\nVERSION:2.0\r\n")
  expect file.ends_with("END:VEVENT\r\nEND:VCALENDAR\r\n")
  events = file.strip_suffix("END:VCALENDAR\r\n") else panic("the file has no end")
  expect events.split_text("BEGIN:VEVENT").list()[1..].map(it => it.ends_with("END:VEVENT\r\n"))
    == List.filled(14, true)
  expect values(file, "UID:").last() == "parental-leave-20260531-20270607-back"
}

test "a plan that doesn't match the form can't be downloaded" {
  tab = open_tab("/")
  tab.type("Yearly pay ($)", "")
  expect tab.is_disabled("Add to calendar")
}

test "starting over asks first, and then clears everything, even a half-filled form" {
  tab = open_tab("/")
  tab.type("Vacation days saved", "5")
  tab.type("Yearly pay ($)", "")
  tab.type("Days from the due date", "-14")
  tab.click("Start over")
  tab.click("Cancel")
  expect tab.value("Vacation days saved") == "5"
  tab.click("Start over")
  tab.click("Erase")
  expect tab.value("Yearly pay ($)") == "78,000" and tab.count(css(".problem, .out-of-date")) == 0
  tab.reload()
  expect headline(tab) == "24 weeks, 2 days off | $20,700 | $15,900"
}

test "the calendar file is for the birth date that's shown" {
  tab = open_tab("/")
  tab.type("Days from the due date", "-14")
  expect has_event(download(tab), "Back at work", "20270915", "20270916")
}

test "a calendar file is stamped with the time of its download" {
  tab = open_tab("/")
  wait(90m)
  expect download(tab).contains("DTSTAMP:20270301T1030")
}

// What a calendar compares, by each event's id, to tell which of two copies is the newer.
fn revisions(file: Str) -> Map<Text, (Int, Text)> {
  var found = Map<Text, (Int, Text)>()
  for event in file.split_text("BEGIN:VEVENT") {
    id = values(event, "UID:").first() else continue
    sequence = (values(event, "SEQUENCE:").first() else "0").to_int() else panic("not a number")
    found[id] = (sequence, values(event, "DTSTAMP:").first() else panic("no stamp"))
  }

  found
}

test "each event that's downloaded again outranks its earlier copy" {
  tab = open_tab("/")
  first = revisions(download(tab))
  wait(each(2s, 1h, 24h))
  (field, answer) = each(("Days from the due date", "-14"), ("Vacation days saved", "5"))
  tab.type(field, answer)
  for id, (sequence, stamp) in revisions(download(tab)) {
    earlier = first.get(id) else panic("these changes add no event")
    expect earlier.0 < sequence <= i32.max_value() and earlier.1 < stamp
  }
}
