// The notices that have been given. A tick only holds for the days that it was given for.
import json { Json }
import ./days { Day }
import ./notices { Deadline, Notice }

pub type Ticks { days_told: Map<Notice, List<Day>> }
pub Ticks is Json

pub type Standing = not_ticked | done | dates_changed

pub fn Ticks.new() -> Ticks {
  claim every deadline: Deadline { result.standing(deadline) == :not_ticked }

  Ticks { days_told: Map() }
}

// Takes ticks that have no days as given for these deadlines. One that isn't among them is for no
// days at all.
pub fn Ticks.given_for(ticked: [Notice], deadlines: [Deadline]) -> Ticks {
  claim every other: Deadline {
    if result.standing(other) == :done and not other.covers.is_empty() {
      ticked.has(other.notice)
        and deadlines.any(it => it.notice == other.notice and it.covers == other.covers)
    }
  }

  var ticks = Ticks()
  for notice in ticked {
    ticks.days_told[notice] = deadlines.first_where(it => it.notice == notice)?.covers else []
  }

  ticks
}

pub fn Ticks.standing(self, deadline: Deadline) -> Standing {
  days = @days_told.get(deadline.notice) else return :not_ticked
  if days == deadline.covers { :done } else { :dates_changed }
}

pub fn Ticks.mark(edit self, deadline: Deadline, is_ticked: Bool) {
  // In any later plan, the notice is done for just these days, whatever it was ticked for before.
  claim every later: Deadline {
    @standing(later)
      == if later.notice != deadline.notice {
        (old self).standing(later)
      } else if not is_ticked {
        Standing.not_ticked
      } else if later.covers == deadline.covers {
        Standing.done
      } else {
        Standing.dates_changed
      }
  }

  if is_ticked {
    @days_told[deadline.notice] = deadline.covers
  } else {
    _ = @days_told.swap_remove(deadline.notice)
  }
}
