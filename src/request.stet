// One prayer request.
import time { Date }
import unicode

const rest_days = 28
const urgent_days = 14

pub type Words = Text where not it.is_blank(), "can't be blank"

// What the leader knows. None of it is ever printed.
pub data Details {
  who: Words,
  need: Words,
  // Requests that have the same topic are related.
  topic: Text = "",
  // The day of an operation, an exam or another event.
  event: Date? = none,
  // Whether the box is ticked. It stays so when the urgency lapses.
  is_urgent: Bool = false,
}

pub type Status = open | resting(since: Date) | answered

// What the leader can say about a request when it comes up. Only the first two are a turn, which
// sends a request to the back of the line.
pub table Mark | caption: Str {
  prayed       | "prayed for"
  needs_call   | "needs a call"
  answered     | "answered"
  resting      | "resting"
  skipped      | "skipped"
}

pub data Urgency {
  since: Date,
  // Whether the request has gone on to have a turn on a later day. `last_turn` can't tell, since a
  // wrong clock could have dated an earlier turn after `since`.
  has_had_turn: Bool = false,
}

// Where a request stands in the line.
pub data Standing {
  // A lower ticket has waited longer. Dates can't order the line, since many requests have their
  // turn on one day, and a wrong clock could send someone to the back for years.
  ticket: Size,
  added: Date,
  last_turn: Date? = none,
  status: Status = :open,
  needs_call: Bool = false,
  // It's none unless Urgent is ticked, and in a file that was saved before urgency could lapse.
  urgency: Urgency? = none,
  // Whether the leader has chosen it for the next sitting.
  is_chosen: Bool = false,
}

// A person's leave to share these exact words, on the days from `given` to `last_day`.
pub data Permission { wording: Words, given: Date, last_day: Date }

// Something that the leader has heard. It's never printed.
pub data News { heard: Date, words: Words }

pub data Request {
  details: Details,
  standing: Standing,
  // A request with no permission is private. To see what may be shared, ask `wishes`.
  permission: Permission? = none,
  // The latest is first.
  news: List<News> = [],
}

// Returns how many more days the request rests for. It's 0 once the rest is over, or if a
// wrong clock dated it after today, which would otherwise hide the request for years.
pub fn Request.rest_left(self, today: Date) -> Int {
  claim 0 <= result <= 28

  :resting(since) = @standing.status else return 0
  if today < since { return 0 }
  max(rest_days - time.days_between(since, today), 0)
}

pub fn Request.is_active(self, today: Date) -> Bool {
  claim result == match @standing.status {
    :open => true
    :resting(since) => not since.day_number() <= today.day_number() < since.day_number() + 28
    :answered => false
  }

  @standing.status is not :answered and @rest_left(today) == 0
}

pub fn Request.waiting_since(self) -> Date { @standing.last_turn else @standing.added }

pub fn Request.has_urgency_lapsed(self, today: Date) -> Bool {
  claim result
    == (@details.is_urgent
      and @standing.urgency is some(urgency)
      and urgency.has_had_turn
      and today.day_number() >= urgency.since.day_number() + 15)

  urgency = @standing.urgency else return false
  @details.is_urgent
    and urgency.has_had_turn
    and time.days_between(urgency.since, today) > urgent_days
}

// The box stays ticked once urgency has lapsed, but the request is no longer planned as urgent.
pub fn Request.counts_as_urgent(self, today: Date) -> Bool {
  @details.is_urgent and not @has_urgency_lapsed(today)
}

// A change of the clock can put a chosen request back into a rest, which its choice then waits out.
pub fn Request.counts_as_chosen(self, today: Date) -> Bool {
  @standing.is_chosen and @is_active(today)
}

// Whether it has only spaces and characters that take no room, which pasted text can bring along.
pub fn looks_empty(wording: Str) -> Bool {
  // The second test covers the first. But it takes the first to prove that any other wording is
  // valid `Words`, as `SharingForm.permission` claims.
  wording.is_blank()
    or wording.chars.all(
      char => char.is_space() or unicode.char_width(char) == 0 or unicode.is_default_ignorable(char)
    )
}

// Returns none if the request is private. Earlier versions could save a wording that looks empty.
pub fn Request.wishes(self) -> read Permission? {
  if @permission is some(given) and not looks_empty(given.wording) { given } else { none }
}

// A permission dated after today doesn't count either. The clock has been wrong then, so there's no
// telling whether it has expired.
pub fn Permission.holds_on(self, today: Date) -> Bool { @given <= today <= @last_day }

// Returns the words that may go on today's sheet.
pub fn Request.shared_wording(self, today: Date) -> Text? {
  permission = try @wishes()
  if permission.holds_on(today) and @is_active(today) { permission.wording } else { none }
}

pub fn Request.needs_fresh_permission(self, today: Date) -> Bool {
  // An active request that isn't private is either on the sheet or asked about.
  claim if @is_active(today) and @wishes() is not none {
    result == (@shared_wording(today) is none)
  }

  @is_active(today) and @wishes() is some(permission) and not permission.holds_on(today)
}
