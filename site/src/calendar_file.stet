// Writes a plan and its deadlines as all-day events in an iCalendar file (RFC 5545).
import zone
import ./rules/days { Day, date_of }
import ./rules/notices { Deadline }
import ./rules/planner { Plan }
import ./rules/schedule { stages }

// The start of 2025. A SEQUENCE has 31 bits, which hold the seconds from then until 2093.
const sequence_start = 1_735_689_600

// Every title is short and has no comma or semicolon, so none has to be folded or escaped.
data Event { id: Text, title: Text, first: Day, last: Day }

pub fn write(plan: Plan, deadlines: [Deadline], now: Moment) -> Text {
  // Of two events with one id, a calendar keeps the one with the higher SEQUENCE.
  sequence = max(0, now.seconds() - sequence_start)
  var lines: List<Text> = ["BEGIN:VCALENDAR", "VERSION:2.0", "PRODID:-//Plan My Parental Leave//EN"]
  for event in events(plan, deadlines) {
    lines.append([
      "BEGIN:VEVENT",
      "UID:parental-leave-{stamp(plan.ledger.answers.hired)}-{stamp(plan.ledger.answers.due)}-{event.id}",
      "DTSTAMP:{zone.format("%Y%m%dT%H%M%SZ", now)}",
      "SEQUENCE:{sequence}",
      "DTSTART;VALUE=DATE:{stamp(event.first)}",
      // An event's end is the first day that it doesn't cover.
      "DTEND;VALUE=DATE:{stamp(event.last + 1)}",
      "SUMMARY:{event.title}",
      "END:VEVENT",
    ])
  }

  lines.join("\r\n") + "\r\nEND:VCALENDAR\r\n"
}

fn events(plan: Plan, deadlines: [Deadline]) -> List<Event> {
  var found =
    deadlines.map(due => one_day(due.notice.name, "Deadline: {due.notice.title}", due.day))
  for i, stage in stages(plan) {
    title = stage.kinds.map(kind => kind.title).join(" + ")
    found.push(Event { id: "stage-{i + 1}", title, first: stage.first, last: stage.last })
  }

  found.push(one_day("back", "Back at work", plan.back_at_work()))
  found
}

fn one_day(id: Str, title: Str, day: Day) -> Event { Event { id, title, first: day, last: day } }

fn stamp(day: Day) -> Text { "{date_of(day)}".replace("-", "") }
