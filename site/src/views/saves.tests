// What older builds of the page saved. It's written out by hand, and must never be made from
// today's types, which would add the fields that those builds didn't have.
import test_tabs { BrowserTab, open_blank_tab }

pub fn open_save(saved: Str) -> BrowserTab {
  tab = open_blank_tab()
  tab.store(:local, "leave-plan", saved)
  tab.visit("/")
  tab
}

// The example with its vacation ticked, from before a tick had days.
pub const example_with_undated_tick = `{"shift":0,"notices_given":["vacation"]}`

// The example with a birth 8 weeks early, from before a typed birth date was kept.
pub const example_with_shift = `{"shift":-56}`

// The next two saves are from before the form was kept. This parent has 5 vacation days.
const formless_answers = `
  "answers":{
    "due":20976,"role":"gives_birth","stop_work":"two_weeks_before","hired":20604,"salary":78000,
    "workweek":{"is_worked":[true,true,true,true,true,false,false]},"vacation_days":5,
    "partner":"nobody","partner_weeks_at_birth":0,"partner_weeks_after":0,"priority":"time"
  }
  `

pub const answers_alone = `{` + formless_answers + `}`

pub const answers_with_undated_ticks =
  `{` + formless_answers + `,"shift":-14,"notices_given":["vacation","family"]}`

// The other parent, whose partner works here and takes 10 weeks from the birth.
pub const before_bonding_weeks = `
  {
    "answers":{
      "role":"other_parent","stop_work":"two_weeks_before","partner":"colleague",
      "due":20976,"hired":20604,"salary":78000,"vacation_days":12,"priority":"balance",
      "partner_weeks_at_birth":10,"partner_weeks_after":0,
      "workweek":{"is_worked":[true,true,true,true,true,false,false]}
    },
    "form":{
      "role":"other_parent","stop_work":"two_weeks_before","partner":"colleague",
      "due":"2027-06-07","hired":"2026-05-31","salary":"78,000","vacation_days":"12",
      "partner_weeks_at_birth":"10","partner_weeks_after":"0",
      "is_worked":[true,true,true,true,true,false,false]
    }
  }
  `

// "Pay" with 5 vacation days. The vacation and the return are ticked.
pub const before_five_choices = `
  {
    "answers":{
      "role":"gives_birth","stop_work":"two_weeks_before","partner":"works_elsewhere",
      "due":20976,"hired":20604,"salary":78000,"vacation_days":5,"priority":"pay",
      "partner_weeks_at_birth":2,"partner_weeks_after":4,
      "workweek":{"is_worked":[true,true,true,true,true,false,false]}
    },
    "form":{
      "role":"gives_birth","stop_work":"two_weeks_before","partner":"works_elsewhere",
      "due":"2027-06-07","hired":"2026-05-31","salary":"78,000","vacation_days":"5",
      "partner_weeks_at_birth":"2","partner_weeks_after":"4","partner_bonding_weeks":"",
      "is_worked":[true,true,true,true,true,false,false]
    },
    "ticks":{"days_told":[["vacation",[20976,20977,20978,20979,20980]],["going_back",[21074]]]}
  }
  `
