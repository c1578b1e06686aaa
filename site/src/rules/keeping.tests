import ./answers { Priority }
import ./samples { ada, day }

fn bonds(answers: Answers, vacation_kept: VacationDays) -> Bool {
  Plan(Answers { ..answers, vacation_kept }, answers.due).ledger.days_used(:bonding) > 0
}

test "the most vacation to keep is the most that leaves any bonding leave, under every choice" {
  priority =
    each(Priority.pay, :balance, :time, :return_date(day("2027-06-18")), :budget(0), :budget(60))
  for service in 155..=181 {
    parent = Answers { ..ada(), role: :other_parent, hired: ada().due - service, priority }
    most = List.filled_by(13, kept => kept).last_where(kept => bonds(parent, kept))
    for vacation_kept in 0..=12 {
      // Leave that "Time" has is at worst cut out by the return, which isn't a loss.
      is_lost = not bonds(Answers { ..parent, priority: :time }, vacation_kept)
      plan = Plan(Answers { ..parent, vacation_kept }, parent.due)
      expect most_to_keep_for_bonding(plan) == if is_lost { most } else { none }
    }
  }
}
