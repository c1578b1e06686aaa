import random
import test_tabs { BrowserTab, css, open_tab, role }
import ./reading { headline, is_marked }
import ./saves { open_save }

with test_tabs

const example = "24 weeks, 2 days off | $20,700 | $15,900"

test "each answer changes the plan" {
  (field, answer, expected) = each(
    ("Due date", "2027-05-24", "18 weeks, 2 days off | $20,700 | $6,900"),
    ("Hire date", "2027-05-03", "8 weeks, 2 days off | $3,600 | $9,000"),
    ("Who is giving birth?", "I am, by cesarean", "24 weeks, 2 days off | $22,500 | $14,100"),
    ("Who is giving birth?", "Someone else is", "22 weeks, 2 days off | $13,200 | $20,400"),
    (
      "When would you like to stop work?",
      "1 week before the due date",
      "23 weeks, 2 days off | $19,200 | $15,900",
    ),
    ("Yearly pay ($)", "$39,000", "24 weeks, 2 days off | $10,350 | $7,950"),
    ("Vacation days saved", "", "22 weeks off | $17,100 | $15,900"),
  )
  tab = open_tab("/")
  tab.type(field, answer)
  expect headline(tab) == expected
}

test "a four-day week has longer vacation, and more pay for each day" {
  tab = open_tab("/")
  tab.click("Friday")
  expect headline(tab) == "25 weeks off | $21,600 | $15,900"
}

test "a partner who works here uses up shared bonding leave" {
  tab = open_tab("/")
  tab.type("Where your partner works", "My partner works here too")
  expect headline(tab) == "24 weeks, 2 days off | $18,300 | $18,300"
  tab.type("Weeks after yours", "2")
  expect headline(tab) == example
}

const bonding_field = "Weeks that are bonding leave"

// The other parent, whose partner works here and takes 10 weeks from the birth.
fn open_with_colleague() -> BrowserTab {
  tab = open_tab("/")
  tab.click(role(:radio, "A bit of both"))
  tab.type("Who is giving birth?", "Someone else is")
  tab.type("Where your partner works", "My partner works here too")
  tab.type("Weeks off at birth", "10")
  tab.type("Weeks after yours", "0")
  tab
}

// Your bonding leave, your return, the pay that you give up and the start of childcare.
fn share(tab: BrowserTab) -> Text {
  figures =
    css(".overview hgroup strong:last-child, .figures > :is(:nth-child(2), :nth-child(3)) dd")
  "{tab.name_of(css(".lane.kind-bonding .bar"))} | {tab.texts(figures).join(" | ")}"
}

const eight_weeks = "Jun 7 – Jul 30: 8 weeks | Wed, Aug 18, 2027 | $2,400 | Aug 18"
const six_weeks = "Jun 7 – Jul 16: 6 weeks | Wed, Aug 4, 2027 | $1,800 | Aug 16"
const four_weeks = "Jun 7 – Jul 2: 4 weeks | Wed, Jul 21, 2027 | $1,200 | Aug 16"

test "only a colleague's bonding weeks are shared, and a blank counts all their weeks" {
  (typed, expected) =
    each(("4", eight_weeks), ("0", eight_weeks), ("6", six_weeks), ("8", four_weeks))
  tab = open_with_colleague()
  expect share(tab) == four_weeks
  tab.type(bonding_field, typed)
  expect share(tab) == expected
  expect tab.name_of(css(".lane.kind-other .bar")) == "Jun 7 – Aug 15: 10 weeks"
  tab.reload()
  expect tab.value(bonding_field) == typed and share(tab) == expected
  tab.type(bonding_field, "")
  expect share(tab) == four_weeks and not is_marked(tab)
}

test "an older save has the bonding weeks blank" {
  tab = open_save(saves.before_bonding_weeks)
  expect tab.value(bonding_field) == "" and share(tab) == four_weeks and not is_marked(tab)
  expect tab.is_visible(
    "Left blank, all your partner's weeks count, up to 8. Their own eligibility and allowances aren't checked."
  )
}

test "wrong bonding weeks are refused, for as long as the partner works here" {
  (at_birth, afterward, wrong, message) = each(
    ("10", "0", "9", "Enter whole weeks, from 0 to 8."),
    ("10", "0", "4.5", "Enter whole weeks, from 0 to 8."),
    ("2", "1", "4", "That's more than your partner's weeks off in all."),
  )
  tab = open_with_colleague()
  tab.type("Weeks off at birth", at_birth)
  tab.type("Weeks after yours", afterward)
  before = share(tab)
  tab.type(bonding_field, wrong)
  expect tab.texts(css(".problem")) == [message] and share(tab) == before
  expect is_marked(tab) and tab.is_disabled("Add to calendar")

  tab.type("Where your partner works", "My partner works elsewhere")
  expect not tab.is_visible(bonding_field) and tab.count(css(".problem, .out-of-date")) == 0
  expect share(tab).starts_with("Jun 7 – Jul 30: 8 weeks") and tab.is_enabled("Add to calendar")
}

test "a mistake is explained, and the plan is marked as out of date until it's fixed" {
  (field, wrong, right, message) = each(
    ("Due date", "", "2027-06-07", "Enter a due date between 1950 and 2099."),
    ("Hire date", "0020-05-31", "2026-05-31", "Enter a hire date between 1950 and 2099."),
    ("Hire date", "2028-05-31", "2026-05-31", "Your hire date can't be after the due date."),
    ("Yearly pay ($)", "lots", "78000", "Enter whole dollars, from $1 to $10,000,000."),
    ("Weeks off at birth", "53", "2", "Enter whole weeks, from 0 to 52."),
  )
  tab = open_tab("/")
  tab.type(field, wrong)
  expect tab.texts(css(".problem")) == [message]
  expect tab.count(css(".out-of-date")) == 1 and headline(tab) == example
  tab.type(field, right)
  expect tab.count(css(".problem, .out-of-date")) == 0 and headline(tab) == example
}

test "what was half typed on the way to a mistake is neither shown nor saved" {
  // These pass through June 8, 2026, which is too late for family leave, through 7 and through $78.
  (field, wrong) =
    each(("Hire date", "2027-06-08"), ("Vacation days saved", "70"), ("Yearly pay ($)", "78k"))
  tab = open_tab("/")
  tab.type(field, wrong)
  expect tab.value(field) == wrong and tab.count(css(".problem")) == 1
  expect is_marked(tab) and headline(tab) == example
  tab.reload()
  expect headline(tab) == example
}

test "a mistake doesn't undo an answer that was finished, here or in another tab" {
  tab = open_tab("/")
  tab.focus("Yearly pay ($)")
  writer = if each(true, false) { tab } else { open_tab("/") }
  writer.type("Vacation days saved", "5")
  tab.type("Yearly pay ($)", "78k")
  expect is_marked(tab) and headline(tab) == "23 weeks off | $18,600 | $15,900"
}

test "a week needs a working day" {
  tab = open_tab("/")
  for weekday in ["Monday", "Tuesday", "Wednesday", "Thursday", "Friday"] { tab.click(weekday) }
  expect tab.texts(css(".problem")) == ["Choose at least one working day."]
}

test "a mistake in a field that's then hidden doesn't hold up the plan" {
  tab = open_tab("/")
  tab.type("Weeks off at birth", "many")
  tab.type("Where your partner works", "No partner is taking leave")
  expect tab.count(css(".problem, .out-of-date")) == 0
}

test "answers outlast a reload, and reach another tab" {
  tab = open_tab("/")
  other = open_tab("/")
  expect tab.count(css(".example-note")) == 1
  tab.type("Vacation days saved", "5")
  expect other.value("Vacation days saved") == "5"
  other.type("Yearly pay ($)", "39000")
  tab.reload()
  expect headline(tab) == "23 weeks off | $9,300 | $7,950"
  expect tab.count(css(".example-note")) == 0
}

test "answers given while another is blank outlast a reload, and a change in another tab" {
  tab = open_tab("/")
  tab.type("Yearly pay ($)", "")
  tab.type("Due date", "2027-08-02")
  if each(true, false) { tab.reload() } else { open_tab("/").type("Days from the due date", "3") }
  expect tab.value("Due date") == "2027-08-02"
  expect tab.value("Yearly pay ($)") == "" and is_marked(tab)
}

test "a partner's weeks are kept while they're hidden" {
  tab = open_tab("/")
  tab.type("Weeks after yours", "9")
  tab.type("Where your partner works", "No partner is taking leave")
  tab.reload()
  tab.type("Where your partner works", "My partner works elsewhere")
  expect tab.value("Weeks after yours") == "9"
}

table Edit     | field: Str                          | text: Str {
  due          | "Due date"                          | "2027-08-02"
  no_due       | "Due date"                          | ""
  cesarean     | "Who is giving birth?"              | "I am, by cesarean"
  other_parent | "Who is giving birth?"              | "Someone else is"
  stop_work    | "When would you like to stop work?" | "When the baby arrives"
  hired        | "Hire date"                         | "2027-07-01"
  half_a_year  | "Hire date"                         | "0020-05-31"
  salary       | "Yearly pay ($)"                    | "$39000"
  bad_salary   | "Yearly pay ($)"                    | "39k"
  vacation     | "Vacation days saved"               | "5"
  bad_vacation | "Vacation days saved"               | "70"
  no_partner   | "Where your partner works"          | "No partner is taking leave"
  colleague    | "Where your partner works"          | "My partner works here too"
  weeks        | "Weeks after yours"                 | "9"
  bad_weeks    | "Weeks off at birth"                | "53"
}

fn Edit.is_offered(self, tab: BrowserTab) -> Bool { tab.count(role(:field, @field)) > 0 }

fn Edit.make(self, tab: BrowserTab) {
  if @is_offered(tab) { tab.type(@field, @text) }
  tab.focus("Start over")
}

// A date field gives the page nothing for a half-typed year, so that counts as a blank.
fn form_and_plan(tab: BrowserTab) -> List<Text> {
  values = Edit.all.filter(it => it.is_offered(tab)).map(it => tab.value(it.field))
  values.map(value => value.replace(Edit.half_a_year.text, ""))
    + tab.texts(css(".example-note, .problem, .needs-fixing, .overview"))
}

test "whatever is typed, an interrupted visit shows just what an unbroken one does" {
  set_time_limit(120s)
  reloads = each(true, false)
  var changes: List<Edit> = Edit.all, order = random.new(each(1, 2))
  order.shuffle(edit changes)

  (unbroken, tab, other) = (open_tab("/", browser: "unbroken"), open_tab("/"), open_tab("/"))
  for change in changes {
    change.make(unbroken)
    change.make(tab)
    if reloads {
      tab.reload()
    } else {
      other.type("Days from the due date", "3")
      other.click("Use due date")
    }

    expect form_and_plan(tab) == form_and_plan(unbroken)
  }
}
