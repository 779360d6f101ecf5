// What the leader has typed into a form, and how it's checked.
import time { Date }
import unicode
import ./request { Details, Permission, Words }

pub const usual_permission_days = 90

pub table Mistake | message: Str {
  no_name         | "Say who the request is for."
  no_need         | "Say what the need is."
  bad_date        | "Write the date as year-month-day, such as 2027-03-21."
  past_date       | "That day has passed. Ask how long these words may be shared."
}

pub data DetailsForm {
  who: Text = "",
  need: Text = "",
  topic: Text = "",
  event: Text = "",
  is_urgent: Bool = false,
}

pub fn DetailsForm.new(details: Details) -> DetailsForm {
  DetailsForm {
    who: details.who,
    need: details.need,
    topic: details.topic,
    event: if details.event is some(event) { "{event}" } else { "" },
    is_urgent: details.is_urgent,
  }
}

pub fn DetailsForm.details(self) -> Details {
  who = Words.of(copy unicode.trim(@who)) else fail Mistake.no_name
  need = Words.of(copy unicode.trim(@need)) else fail Mistake.no_need
  event: Date? = if @event.is_blank() { none } else { parse_date(@event) }
  Details { who, need, topic: unicode.trim(@topic), event, is_urgent: @is_urgent }
}

pub data SharingForm { wording: Text = "", last_day: Text = "" }

// Keeps the last day that the person chose, if it's still ahead, so that mending a word doesn't
// extend their permission.
pub fn SharingForm.new(permission: Permission?, today: Date) -> SharingForm {
  held = permission else return SharingForm {}
  SharingForm {
    wording: held.wording,
    last_day: if held.holds_on(today) { "{held.last_day}" } else { "" },
  }
}

// Returns none if there's no wording, which keeps the request private.
pub fn SharingForm.permission(self, today: Date) -> Permission? {
  wording = try Words.of(copy unicode.trim(@wording))
  if @last_day.is_blank() { return usual_permission(wording, today) }

  last_day = parse_date(@last_day)
  if last_day < today { fail Mistake.past_date }
  Permission { wording, given: today, last_day }
}

pub fn usual_permission(wording: Words, today: Date) -> Permission {
  last_day = today.plus_days(usual_permission_days) else panic("the year is before 9999")
  Permission { wording, given: today, last_day }
}

fn parse_date(typed: Str) -> Date { Date.parse(typed.trim()) else fail Mistake.bad_date }
