// Brings an older save's ticks up to date. Any other field that it lacks just takes its default.
import ./drafts { Accepted }
import ./notices
import ./planner { Plan }
import ./saved { Saved }
import ./ticks { Ticks }

// Ticks that have no days count as given for the plan that was saved with them.
pub fn dated_ticks(save: Saved, saved_with: Accepted) -> Ticks {
  if save.undated_ticks.is_empty() { return save.ticks }
  answers = saved_with.answers
  (expected, plan) = (Plan(answers, answers.due), Plan(answers, answers.due + saved_with.shift))
  Ticks.given_for(save.undated_ticks, notices.deadlines(expected, plan))
}

pub fn upgrade(edit save: Saved, saved_with: Accepted) {
  save.ticks = dated_ticks(save, saved_with)
  save.undated_ticks = []
}
