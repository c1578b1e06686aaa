// The layout of what the browser stores, and how a draft is read from it and written to it.
import json { Json }
import ./answers { Answers, Shift }
import ./choice_draft { ChoiceDraft }
import ./drafts { Accepted, BirthDraft, Draft }
import ./form_draft { FormDraft }
import ./notices { Notice }
import ./ticks { Ticks }

pub data Saved {
  // The last answers that were accepted, or none until someone changes the example.
  answers: Answers? = none,
  // The three drafts as they were left. One that's none is filled in from `answers` or `shift`.
  form: FormDraft? = none,
  choices: ChoiceDraft? = none,
  birth: BirthDraft? = none,
  // The days from the due date to the last birth that was accepted.
  shift: Shift = 0,
  ticks: Ticks = Ticks(),
  // An older save has its ticks here, until older_saves.stet has given them their days.
  undated_ticks: List<Notice> = [],
}

pub Saved is Json { undated_ticks as "notices_given" }

// The example stands in for the answers, if none have been saved.
pub fn Saved.draft(self, example: Answers) -> Draft {
  answers = @answers else example
  Draft {
    form: @form else FormDraft(answers),
    choice: @choices else ChoiceDraft(answers.priority),
    birth: @birth else :from_due(@shift),
    fallback: Accepted { answers, shift: @shift },
    is_example: @answers is none and @form is none and @choices is none,
  }
}

// What the draft gives now is stored with it, to fall back on if a later change is a mistake.
pub fn Saved.store(edit self, draft: Draft) {
  accepted = draft.accepted()
  @birth = draft.birth
  @shift = accepted.shift

  // The example isn't stored, so that it can move on each week.
  if draft.is_example { return }
  @answers = accepted.answers
  @form = draft.form
  @choices = draft.choice
}
