// One prayer request.
import time { Date }

pub type Words = Text where not it.is_blank(), "can't be blank"

// What the leader knows. None of it is ever printed.
pub data Details {
  who: Words,
  need: Words,
  // Requests that have the same topic are related.
  topic: Text = "",
  // The day of an operation, an exam or another event.
  event: Date? = none,
  is_urgent: Bool = false,
}

// Where a request stands in the line.
pub data Standing {
  // A lower ticket has waited longer. Dates can't order the line, since many requests have their
  // turn on one day, and a wrong clock could send someone to the back for years.
  ticket: Size,
  added: Date,
}

pub data Request { details: Details, standing: Standing }
