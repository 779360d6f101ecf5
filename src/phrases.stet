// Dates and facts in the words that the leader reads.
import time { Date }
import unicode
import ./follow_up { Subject }
import ./plan { Reason }
import ./request { News, Request }

pub fn long_date(date: Date) -> Text { "{date.day} {time.month_names[date.month - 1]} {date.year}" }

pub fn days(count: Int) -> Text { count.with_noun("day", "days") }

pub fn relative_day(date: Date, today: Date) -> Text {
  ahead = time.days_between(today, date)
  match ahead {
    -1 => "yesterday"
    0 => "today"
    1 => "tomorrow"
    _ if ahead > 0 => "in {days(ahead)}"
    else => "{days(-ahead)} ago"
  }
}

pub fn waiting(held: Request, today: Date) -> Text {
  waited = time.days_between(held.waiting_since(), today)
  if waited > 0 { "waiting {days(waited)}" } else { "waiting since today" }
}

pub fn reason(why: Reason, held: Request, today: Date) -> Text {
  match why {
    :longest_waiting => "waited longest"
    :chosen => "chosen"
    // The date may have been removed since the sitting was planned.
    :dated => if held.details.event is some(event) {
      "event {relative_day(event, today)}"
    } else {
      ""
    }
    :urgent => "urgent"
    :waiting => waiting(held, today)
  }
}

pub fn status(held: Request, today: Date) -> Text {
  if held.is_active(today) { return waiting(held, today) }
  if held.standing.status is :answered {
    "answered"
  } else {
    "back in {days(held.rest_left(today))}"
  }
}

pub fn facts(held: Request, today: Date) -> List<Text> {
  var known: List<Text> = [status(held, today)]
  if held.counts_as_chosen(today) { known.push("chosen for the next sitting") }
  if held.counts_as_urgent(today) { known.push("urgent") }
  if held.has_urgency_lapsed(today) { known.push("urgency has lapsed") }
  if held.details.event is some(event) {
    known.push("event on {long_date(event)} ({relative_day(event, today)})")
  }

  if not held.details.topic.is_empty() { known.push("topic: {held.details.topic}") }
  if held.standing.needs_call { known.push("needs a call") }
  known
}

// Makes each run of line breaks one space, since a label would draw them as question marks.
pub fn on_one_row(need: Str) -> Text {
  lines =
    unicode.split_where(need, char => char is '\n'..='\r' | '\u{85}' | '\u{2028}' | '\u{2029}')
  lines.filter(line => not line.is_empty()).join(" ")
}

pub fn news(entry: News) -> Text { "{long_date(entry.heard)}: {entry.words}" }

pub fn question(subject: Subject, held: Request) -> Text {
  match subject {
    :event => "How did it go for {held.details.who}?"
    :urgency => "Is {held.details.who}'s need still urgent?"
  }
}

expect long_date(Date { year: 2027, month: 12, day: 1 }) == "1 December 2027"
