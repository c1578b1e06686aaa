// Ticks notices and changes the plan at random, in two tabs, and compares the page with a plain
// record of what HR was told.
import random
import test_tabs { BrowserTab, css, open_tab, role }
import ../rules/answers { Answers, Shift }
import ../rules/days { Day }
import ../rules/notices { Notice, deadlines }
import ../rules/planner { Plan }
import ../rules/samples { ada }
import ./downloading { deadlines_in_file }
import ./reading { dates_in, next_deadline }

type Parent { answers: Answers, shift: Shift = 0, told: Map<Notice, List<Day>> = Map() }
data Needed { notice: Notice, due: Day, days: List<Day> }

fn Parent.needed(self) -> List<Needed> {
  (expected, actual) = (Plan(@answers, @answers.due), Plan(@answers, @answers.due + @shift))
  deadlines(expected, actual).map(it => Needed {
    notice: it.notice,
    due: it.day,
    days: days_of(it.notice, if it.day < actual.birth { expected } else { actual }),
  })
}

fn days_of(notice: Notice, plan: Plan) -> List<Day> {
  if notice == :going_back { return [plan.back_at_work()] }
  plan.ledger.bookings.filter(it => it.kind.name == notice.name).map(it => it.day).sorted()
}

fn Parent.has_told(self, needed: Needed) -> Bool { @told.get(needed.notice) == needed.days }

fn Parent.click(edit self, tab: BrowserTab, needed: Needed) {
  tab.click(needed.notice.title)
  if @has_told(needed) {
    _ = @told.swap_remove(needed.notice)
  } else {
    @told[needed.notice] = needed.days
  }
}

type Change = priority | birth(Shift) | due | cesarean | wednesday | vacation | salary

// Each change is undone by making it again.
fn Parent.make(edit self, tab: BrowserTab, change: Change) {
  match change {
    :priority => {
      @answers.priority = if @answers.priority == :time { :pay } else { :time }
      tab.click(role(:radio, if @answers.priority == :time { "Time" } else { "Pay" }))
    }
    :birth(shift) => {
      @shift = if @shift == shift { 0 } else { shift }
      tab.type("Days from the due date", "{@shift}")
    }
    :due => {
      @answers.due = if @answers.due == ada().due { ada().due + 7 } else { ada().due }
      tab.type("Due date", "{days.date_of(@answers.due)}")
    }
    :cesarean => {
      is_undone = @answers.role == :has_cesarean
      @answers.role = if is_undone { :gives_birth } else { :has_cesarean }
      tab.type("Who is giving birth?", if is_undone { "I am" } else { "I am, by cesarean" })
    }
    :wednesday => {
      is_undone = not @answers.workweek.is_worked[2]
      @answers.workweek = days.Workweek {
        is_worked: [true, true, is_undone, true, true, false, false],
      }

      tab.click("Wednesday")
    }
    :vacation => {
      @answers.vacation_days = 12 - @answers.vacation_days
      tab.type("Vacation days saved", "{@answers.vacation_days}")
    }
    :salary => {
      @answers.salary = 100_000 - @answers.salary
      tab.type("Yearly pay ($)", "{@answers.salary}")
    }
  }
}

fn Parent.expect_shown(self, tab: BrowserTab) {
  needed = @needed()
  (done, open) = (needed.filter(it => @has_told(it)), needed.filter(it => not @has_told(it)))
  changed = open.filter(it => @told.has(it.notice))
  for (mark, marked) in [(".success", done), (":checked", done), (".changed", changed)] {
    expect tab.texts(css(".deadline:has({mark}) label")) == marked.map(it => Text(it.notice.title))
  }

  expect dates_in(next_deadline(tab), 2027).first() == open.first()?.due
  expect deadlines_in_file(tab) == open.map(it => Text(it.notice.title))
}

test "a notice is done just while its days are those that it was ticked for" with test_tabs {
  set_time_limit(120s)
  var changes: List<Change> = [:priority, :due, :cesarean, :wednesday, :vacation, :salary]

  // The first loses family leave, and the second comes after the deadline for bonding leave.
  changes += [:birth(-14), :birth(18)]
  changes += copy changes
  var parent = Parent { answers: ada() }, dice = random.new(each(1, 2, 3))
  dice.shuffle(edit changes)

  tabs = [open_tab("/"), open_tab("/")]
  for tab in tabs { tab.click("Deadlines") }
  for needed in parent.needed() { parent.click(tabs[dice.below(2)], needed) }
  for change in changes {
    parent.make(tabs[dice.below(2)], change)
    needed = parent.needed()
    parent.click(tabs[dice.below(2)], needed[dice.below(needed.size)])
    reader = tabs[dice.below(2)]
    if dice.below(4) == 0 {
      reader.reload()
      reader.click("Deadlines")
    }

    parent.expect_shown(reader)
  }
}
