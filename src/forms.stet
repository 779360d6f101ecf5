// What the leader has typed into a form, and how it's checked.
import time { Date }
import unicode
import ./request { Details, Words }

pub table Mistake | message: Str {
  no_name         | "Say who the request is for."
  no_need         | "Say what the need is."
  bad_date        | "Write the date as year-month-day, such as 2027-03-21."
}

pub data DetailsForm {
  who: Text = "",
  need: Text = "",
  topic: Text = "",
  event: Text = "",
  is_urgent: Bool = false,
}

pub fn DetailsForm.details(self) -> Details {
  who = Words.of(copy unicode.trim(@who)) else fail Mistake.no_name
  need = Words.of(copy unicode.trim(@need)) else fail Mistake.no_need
  event: Date? = if @event.is_blank() { none } else { parse_date(@event) }
  Details { who, need, topic: unicode.trim(@topic), event, is_urgent: @is_urgent }
}

fn parse_date(typed: Str) -> Date { Date.parse(typed.trim()) else fail Mistake.bad_date }
