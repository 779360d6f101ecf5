// Which requests the list screen shows.
import text_search
import time { Date }
import ./circle { Circle }
import ./request { Request }

pub table Shelf | title: Str {
  active        | "Active"
  calls         | "Calls"
  resting       | "Resting"
  answered      | "Answered"
}

pub fn Shelf.holds(self, held: Request, today: Date) -> Bool {
  match self {
    :active => held.is_active(today)
    :calls => held.standing.needs_call
    :resting => held.rest_left(today) > 0
    :answered => held.standing.status is :answered
  }
}

// Every request can be found on some shelf.
claim every held: Request {
  every today: Date { Shelf.all.any(shelf => shelf.holds(held, today)) }
}

pub data Listing {
  shelf: Shelf = :active,
  selected: Size = 0,
  query: Text = "",
  is_typing_query: Bool = false,
}

// Returns whether the request is on this shelf, and matches what has been typed.
pub fn Listing.shows(self, held: Request, shelf: Shelf, today: Date) -> Bool {
  if not shelf.holds(held, today) { return false }
  if @query.is_empty() { return true }

  details = held.details
  [details.who[..], details.need[..], details.topic[..]].any(
    text => text_search.contains(text, @query)
  ) or held.news.any(entry => text_search.contains(entry.words, @query))
}

// Returns the indexes of the requests to show, with the longest-waiting first.
pub fn Listing.rows(self, circle: Circle, today: Date) -> List<Size> {
  var rows = List<Size>()
  for index, held in circle.requests {
    if @shows(held, @shelf, today) { rows.push(index) }
  }

  rows.sort_by_int(index => circle.requests[index].standing.ticket)
  rows
}
