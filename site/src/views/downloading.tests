// Downloads the calendar file and reads it, for the page's tests.
import test_tabs { BrowserTab }

pub fn download(tab: BrowserTab) -> Text {
  earlier = tab.downloads().size
  tab.click("Add to calendar")
  [file] = tab.downloads()[earlier..] else panic("one file was downloaded")
  file.text()
}

// The dates are written as in the file, and `until` is the day after the event.
pub fn has_event(file: Str, title: Str, from: Str, until: Str) -> Bool {
  file.contains("DATE:{from}\r\nDTEND;VALUE=DATE:{until}\r\nSUMMARY:{title}\r\n")
}

// What follows `prefix` on each line that begins with it.
pub fn values(file: Str, prefix: Str) -> List<Text> {
  file.lines().filter_map(line => Text(try line.strip_prefix(prefix)))
}

// The titles of the notices that a new download has deadlines for.
pub fn deadlines_in_file(tab: BrowserTab) -> List<Text> {
  values(download(tab), "SUMMARY:Deadline: ")
}
