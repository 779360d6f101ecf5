// The take-home sheet.
import printf
import time { Date }
import unicode
import unicode/wrapping
import ./circle { Circle }
import ./phrases
import ./request { Request }

const text_columns = 68.0

// The words that a request puts on the sheet, if any.
spec fn printable(held: Request, today: Date) -> Text? {
  permission = held.permission else return none
  is_current =
    permission.given.day_number() <= today.day_number() <= permission.last_day.day_number()
  if is_current and held.is_active(today) { permission.wording } else { none }
}

pub fn text(requests: Circle, today: Date) -> Text {
  claim result == lay_out(requests.requests.filter_map(held => printable(held, today)), today)

  lay_out(allowed_wordings(requests.requests, today), today)
}

// These stay in the order that they were added. Grouping them would give away their topics.
fn allowed_wordings(requests: [Request], today: Date) -> List<Text> {
  claim result == requests.filter_map(held => printable(held, today))

  // Whatever is printed, someone has allowed, and their last day hasn't passed.
  claim every wording in result {
    any held in requests {
      held.permission is some(allowed) and allowed.wording == wording and today <= allowed.last_day
    }
  }

  requests.filter_map(held => held.shared_wording(today))
}

// This is given nothing but the wordings, so it can't print a name, a note or a status.
fn lay_out(wordings: [Text], today: Date) -> Text {
  var page = "For your prayers\n{phrases.long_date(today)}\n"
  if wordings.is_empty() { page.add("\nThere are no requests to take home today.\n") }

  for wording in wordings {
    page.add("\n")
    for number, row in wrapped(wording) {
      page.add("{if number == 0 { "*" } else { " " }} {row}\n")
    }
  }

  page
}

fn wrapped(wording: Str) -> List<Text> {
  wording.lines().flat_map(line => {
    safe = printf.replace_control_chars(line.replace("\t", " "))
    wrapping.at_spaces(safe, text_columns, word => F64(unicode.display_width(word)))
  })
}
