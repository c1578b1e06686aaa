// The notices to give, as a list to tick off.
import ../rules/notices { Deadline, grace_days }
import ../state
import ../words

const soon_days = 14

pub view Deadlines() {
  if state.deadlines.is_empty() {
    <p class="empty">"With no leave, there's no notice to give."</p>
  }
  <ul class="deadlines">
    for deadline in state.deadlines { <DeadlineRow deadline={deadline}/> }
  </ul>
}

view DeadlineRow(deadline: Deadline) {
  live standing = state.ticked.standing(deadline)

  <li class="deadline">
    <input
      type="checkbox"
      id="notice-{deadline.notice.name}"
      checked={@standing == :done}
      on.change={state.mark_notice(deadline, checked)}
    />
    <div class="what">
      <label for="notice-{deadline.notice.name}">{deadline.notice.title}</label>
      <small>{explain(deadline)}</small>
      if @standing == :dates_changed {
        <small class="changed">"Its dates have changed since you ticked it."</small>
      }
    </div>
    <strong>{words.full_date(deadline.day)}</strong>
    <div class="urgency">
      if @standing == :done {
        <span class="badge success">"Done"</span>
      } else {
        <Countdown days={deadline.day - state.today}/>
      }
    </div>
  </li>
}

view Countdown(days: Int) {
  <span class="badge" class.danger={days < 0} class.warning={0 <= days <= soon_days}>
    if days < 0 {
      "Overdue"
    } else if days == 0 {
      "Today"
    } else {
      "In {days.with_noun("day", "days")}"
    }
  </span>
}

fn explain(deadline: Deadline) -> Text {
  match deadline.basis {
    :due_date => "{words.notice_period(deadline.notice)}, going by your due date."
    :birth_date => "{words.notice_period(deadline.notice)}."
    :hire_date => "On the day you're hired, since it can't be any sooner."
    :grace => "Put back until {grace_days} days after the birth."
  }
}
