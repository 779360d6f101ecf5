// What the leader has typed into a form, and how it's checked.
import time { Date }
import unicode
import ./request { Details, News, Permission, Words, looks_empty }

pub const usual_permission_days = 90

pub table Mistake | message: Str {
  no_name         | "Say who the request is for."
  no_need         | "Say what the need is."
  bad_date        | "Write the date as year-month-day, such as 2027-03-21."
  past_date       | "That day has passed. Ask how long these words may be shared."
}

pub data DetailsForm {
  who: Text = "",
  need: Text = "",
  topic: Text = "",
  event: Text = "",
  is_urgent: Bool = false,
}

pub fn DetailsForm.new(details: Details) -> DetailsForm {
  DetailsForm {
    who: details.who,
    need: details.need,
    topic: details.topic,
    event: if details.event is some(event) { "{event}" } else { "" },
    is_urgent: details.is_urgent,
  }
}

pub fn DetailsForm.details(self) -> Details {
  who = Words.of(copy unicode.trim(@who)) else fail Mistake.no_name
  need = Words.of(copy unicode.trim(@need)) else fail Mistake.no_need
  event: Date? = if @event.is_blank() { none } else { parse_date(@event) }
  Details { who, need, topic: unicode.trim(@topic), event, is_urgent: @is_urgent }
}

pub data SharingForm { wording: Text = "", last_day: Text = "" }

// Keeps the last day that the person chose, so that mending a word doesn't extend their permission.
pub fn SharingForm.new(permission: Permission?, today: Date) -> SharingForm {
  // The form suggests no words but those that the person gave.
  claim result.wording == if permission is some(given) { given.wording } else { "" }

  // Saving it untouched keeps the last day of a permission that still holds.
  claim if permission is some(given) and given.holds_on(today) {
    if result.permission(today) is some(again) { again.last_day == given.last_day }
  }

  // Whatever is done to the words, a permission that has run out stays so until the day is changed.
  claim if permission is some(given) and not given.holds_on(today) {
    every wording: Text {
      not (SharingForm { ..result, wording }.permission(today) returns some(_))
    }
  }

  held = permission else return SharingForm {}

  // One that a wrong clock dated after today counts as having run out, whatever its last day says.
  last_day = if today < held.given {
    today.plus_days(-1) else panic("the year is after 0")
  } else {
    held.last_day
  }

  SharingForm { wording: held.wording, last_day: "{last_day}" }
}

// Whether this is the permission that was typed: those words, from today to that day, or for 90
// days if no day was typed. With no words, there's no permission.
pub spec fn SharingForm.says(self, permission: Permission?, today: Date) -> Bool {
  given = permission else return looks_empty(@wording)
  not looks_empty(@wording)
    and given.wording == unicode.trim(@wording)
    and given.given == today
    and if @last_day.is_blank() {
      given.last_day.day_number() == today.day_number() + 90
    } else {
      time.date_text(given.last_day) == @last_day.trim()
    }
}

// Returns none if there's no wording, which keeps the request private.
pub fn SharingForm.permission(self, today: Date) -> Permission? {
  claim if succeeds { @says(result, today) }

  // Only a last day that's mistyped or past is refused, and it can't stop words being withdrawn.
  claim succeeds
    == (looks_empty(@wording)
      or @last_day.is_blank()
      or (time.parsed_date(@last_day.trim()) is some(typed)
        and today.day_number() <= typed.day_number()))

  // Whatever doesn't look empty is accepted as words.
  claim never panics except [usual_permission]

  if looks_empty(@wording) { return none }

  wording: Words = unicode.trim(@wording)
  if @last_day.is_blank() { return usual_permission(wording, today) }

  last_day = parse_date(@last_day)
  if last_day < today { fail Mistake.past_date }
  Permission { wording, given: today, last_day }
}

pub fn usual_permission(wording: Words, today: Date) -> Permission {
  last_day = today.plus_days(usual_permission_days) else panic("the year is before 9999")
  Permission { wording, given: today, last_day }
}

// The line for a new entry, and which of the earlier ones is selected.
pub data NewsForm { words: Text = "", selected: Size = 0 }

pub fn NewsForm.entry(self, today: Date) -> News? {
  claim (result is none) == @words.is_blank()
  claim if result is some(entry) { entry.heard == today and entry.words == unicode.trim(@words) }

  News { heard: today, words: try Words.of(copy unicode.trim(@words)) }
}

fn parse_date(typed: Str) -> Date { Date.parse(typed.trim()) else fail Mistake.bad_date }
