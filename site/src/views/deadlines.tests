import test_tabs { BrowserTab, css, in_row, open_tab, role, wait }
import ./downloading { deadlines_in_file, download, has_event }
import ./filling { set_return }
import ./reading { next_deadline, outcome, rows }
import ./saves { open_save }

with test_tabs

const cells = ".deadline :is(label, small, strong, .badge)"

test "the deadlines are listed soonest first" {
  tab = open_tab("/")
  tab.click("Deadlines")
  expect rows(tab, ".deadline :is(label, strong, .badge)", 3) == [
    "Ask your manager for prenatal leave | Sat, Apr 24, 2027 | In 54 days",
    "Apply to HR for family leave | Sat, May 8, 2027 | In 68 days",
    "Send HR a doctor's note for recovery leave | Mon, May 17, 2027 | In 77 days",
    "Ask your manager for bonding leave | Mon, Jun 21, 2027 | In 112 days",
    "Claim your disability pay | Mon, Jun 28, 2027 | In 119 days",
    "Book your vacation days | Mon, Oct 11, 2027 | In 224 days",
    "Confirm your first day back | Wed, Oct 27, 2027 | In 240 days",
  ]
}

test "an early birth drops the notices for lost leave, and puts none in the past" {
  tab = open_tab("/")
  tab.type("Birth date", "2027-05-03")
  tab.click("Deadlines")
  expect rows(tab, cells, 4) == [
    "Send HR a doctor's note for recovery leave | Put back until 7 days after the birth. | Mon, May 10, 2027 | In 70 days",
    "Ask your manager for bonding leave | 28 days before it starts. | Mon, May 17, 2027 | In 77 days",
    "Claim your disability pay | 14 days after it starts. | Mon, May 24, 2027 | In 84 days",
    "Book your vacation days | 14 days before it starts. | Mon, Jul 26, 2027 | In 147 days",
    "Confirm your first day back | 14 days before you're back. | Wed, Aug 11, 2027 | In 163 days",
  ]
}

test "a deadline that comes before the birth doesn't move with it" {
  tab = open_tab("/")
  tab.type("Days from the due date", each("-7", "14"))
  tab.click("Deadlines")
  expect rows(tab, cells, 4)[1]
    == "Apply to HR for family leave | 30 days before it starts, going by your due date. | Sat, May 8, 2027 | In 68 days"
}

test "no notice is due before the job begins" {
  tab = open_tab("/")
  tab.type("Hire date", "2027-06-01")
  tab.click("Deadlines")
  expect rows(tab, cells, 4)[0]
    == "Send HR a doctor's note for recovery leave | On the day you're hired, since it can't be any sooner. | Tue, Jun 1, 2027 | In 92 days"
}

test "ticking a notice moves the next deadline on, until it's unticked" {
  tab = open_tab("/")
  tab.click("Deadlines")
  tab.click("Ask your manager for prenatal leave")
  tab.reload()
  expect next_deadline(tab) == "Next deadline May 8"
  tab.click("Deadlines")
  expect tab.texts(css(".deadline .badge"))[0] == "Done"
  tab.click("Ask your manager for prenatal leave")
  expect next_deadline(tab) == "Next deadline Apr 24"
}

test "a deadline becomes overdue while the tab is open" {
  tab = open_tab("/")
  tab.type("Due date", "2027-04-14")
  tab.click("Deadlines")
  expect tab.texts(css(".deadline .badge"))[0] == "Today"
  expect next_deadline(tab) == "Next deadline Mar 1"
  wait(24h)
  expect tab.texts(css(".deadline .badge"))[0] == "Overdue"
  expect next_deadline(tab) == "Notice overdue Mar 1"
}

const vacation = "Book your vacation days"
const going_back = "Confirm your first day back"
const changed = "Its dates have changed since you ticked it."

// A notice's warning if it has one, its deadline and its badge.
fn status(tab: BrowserTab, title: Str) -> Text {
  tab.texts(in_row(title, css(".changed, strong, .badge"))).join(" | ")
}

test "someone who's back within days isn't told to confirm it afterward" {
  tab = open_tab("/")
  tab.type("Who is giving birth?", "Someone else is")
  tab.type("Hire date", "2027-03-01")
  tab.type("Vacation days saved", "3")
  tab.type("Birth date", "2027-05-24")
  tab.click("Deadlines")
  expect tab.has_text(css(".overview"), "you're back on Thu, May 27, 2027")
  expect rows(tab, ".deadline :is(label, strong)", 2) == ["{vacation} | Mon, May 31, 2027"]
  expect deadlines_in_file(tab) == [vacation]
  tab.click(vacation)
  expect next_deadline(tab) == "Next deadline All done"

  // It stays if it's due on the day itself.
  tab.type("Vacation days saved", "5")
  expect tab.has_text(css(".overview"), "you're back on Mon, May 31, 2027")
  expect status(tab, "Confirm your first day back") == "Mon, May 31, 2027 | In 91 days"
}

fn open_deadlines(saved: Str) -> BrowserTab {
  tab = open_save(saved)
  tab.click("Deadlines")
  tab
}

test "a tick lapses when its leave moves, and comes back with it" {
  is_older = each(false, true)
  tab = open_deadlines(if is_older { saves.example_with_undated_tick } else { `{}` })
  if not is_older { tab.click(vacation) }
  expect status(tab, vacation) == "Mon, Oct 11, 2027 | Done"
  tab.click(role(:radio, "Pay"))
  expect status(tab, vacation) == "{changed} | Mon, May 24, 2027 | In 84 days"
  expect not tab.is_checked(vacation) and deadlines_in_file(tab).has(vacation)

  tab.reload()
  tab.click("Deadlines")
  tab.click(role(:radio, "Time"))
  expect status(tab, vacation) == "Mon, Oct 11, 2027 | Done"
  expect tab.is_checked(vacation) and not deadlines_in_file(tab).has(vacation)
}

test "a tick is for every day of its leave, and ticking again replaces it" {
  tab = open_tab("/")
  tab.click("Deadlines")
  tab.click(role(:radio, "Pay"))
  for next in ["A bit of both", "Pay"] {
    tab.click(vacation)
    expect status(tab, vacation) == "Mon, May 24, 2027 | Done"
    tab.click(role(:radio, next))
    expect status(tab, vacation) == "{changed} | Mon, May 24, 2027 | In 84 days"
    expect not tab.is_checked(vacation)
  }
}

test "an early birth leaves the ticks of the deadlines that came before it" {
  tab = open_tab("/")
  tab.click("Deadlines")
  for title in tab.texts(css(".deadline label")) { tab.click(title) }
  tab.type("Birth date", "2027-06-04")
  expect rows(tab, ".deadline :is(label, strong, .badge)", 3) == [
    "Ask your manager for prenatal leave | Sat, Apr 24, 2027 | Done",
    "Apply to HR for family leave | Sat, May 8, 2027 | Done",
    "Send HR a doctor's note for recovery leave | Mon, May 17, 2027 | Done",
    "Ask your manager for bonding leave | Fri, Jun 18, 2027 | In 109 days",
    "Claim your disability pay | Fri, Jun 25, 2027 | In 116 days",
    "Book your vacation days | Fri, Oct 8, 2027 | In 221 days",
    "Confirm your first day back | Tue, Oct 26, 2027 | In 239 days",
  ]
  expect next_deadline(tab) == "Next deadline Jun 18"

  tab.type("Birth date", "2027-06-07")
  tab.type("Yearly pay ($)", "80000")
  expect tab.count(css(".deadline .badge", text: "Done")) == 7
}

test "an older save's ticks are for its own answers and birth date" {
  tab = open_deadlines(saves.answers_with_undated_ticks)
  expect status(tab, vacation) == "Mon, Aug 16, 2027 | Done"

  // The saved plan had lost family leave, so that tick is for none of its days.
  tab.click("Use due date")
  expect tab.texts(css(".deadline:has(.changed) label"))
    == ["Apply to HR for family leave", vacation]
}

test "an older save's tick doesn't follow a change from a tab that hadn't seen it" {
  tab = open_deadlines(`{}`)
  tab.store(:local, "leave-plan", saves.example_with_undated_tick, is_heard: false)
  tab.click(role(:radio, "Pay"))
  expect status(tab, vacation) == "{changed} | Mon, May 24, 2027 | In 84 days"
}

test "a tick doesn't follow the example into another week" {
  is_older = each(false, true)
  tab = open_deadlines(if is_older { saves.example_with_undated_tick } else { `{}` })
  if not is_older { tab.click(vacation) }
  wait(24h * 7)
  tab.reload()
  tab.click("Deadlines")
  expect status(tab, vacation) == "{changed} | Mon, Oct 18, 2027 | In 224 days"
}

test "starting over erases the ticks" {
  tab = open_deadlines(saves.example_with_undated_tick)
  tab.click("Confirm your first day back")
  expect tab.count(css(".deadline :checked")) == 2
  tab.click("Start over")
  tab.click("Erase")
  expect tab.count(css(".deadline :is(:checked, .changed)")) == 0
  expect tab.stored_keys(:local) == ["leave-plan"]
}

test "a save from before there were five choices has the same plan and ticks, and keeps no days" {
  tab = open_deadlines(saves.before_five_choices)
  expect tab.is_checked(role(:radio, "Pay")) and outcome(tab) == "Sep 13 | $5,400 | 0 vacation days"
  expect tab.texts(css(".deadline:has(:checked) label"))
    == [vacation, "Confirm your first day back"]
  expect tab.value("Vacation days to keep") == "0" and tab.count(css(".out-of-date")) == 0
}

test "the return's tick holds while its date is met, and lapses when a birth moves it" {
  tab = open_deadlines(`{}`)
  set_return(tab, "2027-10-04")
  tab.click(going_back)
  tab.type("Birth date", "2027-05-31")
  expect outcome(tab) == "Oct 4 | $9,300 | 0 vacation days"
  expect status(tab, going_back) == "Mon, Sep 20, 2027 | Done"
  expect not deadlines_in_file(tab).has(going_back)
  expect has_event(download(tab), "Back at work", "20271004", "20271005")

  tab.type("Birth date", "2027-05-28")
  expect outcome(tab) == "Sep 21 | $6,900 | 0 vacation days"
  expect tab.is_visible("You lose family leave.") and not tab.is_checked(going_back)
  expect status(tab, going_back) == "{changed} | Tue, Sep 7, 2027 | In 190 days"
}

test "leave that the return cuts out needs no notice" {
  bonding = "Ask your manager for bonding leave"
  tab = open_deadlines(`{}`)
  set_return(tab, "2027-07-20")
  expect tab.is_visible(bonding) and deadlines_in_file(tab).has(bonding)
  set_return(tab, "2027-07-01")
  expect not tab.is_visible(bonding) and not deadlines_in_file(tab).has(bonding)
}

test "the return's tick lapses when a late birth moves the return" {
  // The first deadline is put back until a week after the birth, and the second is before it.
  (days, first_deadline, back) =
    each(("12", "Mon, Jun 14", "Jun 30"), ("5", "Mon, May 31", "Jun 21"))
  tab = open_deadlines(`{}`)
  tab.type("Who is giving birth?", "Someone else is")
  tab.type("Hire date", "2027-03-01")
  tab.type("Vacation days saved", days)
  tab.click(going_back)
  expect status(tab, going_back) == "{first_deadline}, 2027 | Done"

  tab.type("Birth date", "2027-06-14")
  expect outcome(tab).starts_with("{back} |") and not tab.is_checked(going_back)
  expect status(tab, going_back) == "{changed} | Mon, Jun 21, 2027 | In 112 days"
  tab.click("Use due date")
  expect status(tab, going_back) == "{first_deadline}, 2027 | Done"
}

test "a tick that has lapsed doesn't come back for a birth that's later still" {
  (family, bonding) = ("Apply to HR for family leave", "Ask your manager for bonding leave")
  tab = open_deadlines(`{}`)
  for title in [family, bonding] { tab.click(title) }
  for (birth, deadline) in [
    ("2027-06-21", "Mon, Jul 5, 2027 | In 126 days"),
    ("2027-06-22", "Tue, Jul 6, 2027 | In 127 days"),
  ] {
    tab.type("Birth date", birth)
    expect status(tab, bonding) == "{changed} | {deadline}" and not tab.is_checked(bonding)
    expect status(tab, family) == "Sat, May 8, 2027 | Done"
  }
}
