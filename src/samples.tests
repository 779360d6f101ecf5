// Values that several modules' tests use.
import time { Date }
import ./circle { Circle }
import ./plan
import ./request { Details, News, Permission, Request }

// Day 0 is Friday, 8 January 2027.
pub fn day(number: Int) -> Date {
  Date.of(2027, 1, 8)?.plus_days(number) else panic("tests stay near 2027")
}

pub fn quiet(who: Str) -> Details { Details { who, need: "A need of {who}'s" } }
pub fn urgent(who: Str) -> Details { Details { ..quiet(who), is_urgent: true } }
pub fn dated(who: Str, on: Int) -> Details { Details { ..quiet(who), event: day(on) } }
pub fn about(who: Str, topic: Str) -> Details { Details { ..quiet(who), topic } }
pub fn quiet_ones(people: Str) -> List<Details> { people.words().map(who => quiet(who)) }

// Adds the requests on day 0, in this order.
pub fn circle_of(requests: [Details]) -> Circle {
  var made = Circle()
  for details in requests { made.add(details, day(0)) }
  made
}

pub fn three() -> Circle { circle_of(quiet_ones("Ann Bo Cy")) }

pub fn with_room(places: circle.Places, requests: [Details]) -> Circle {
  var made = circle_of(requests)
  made.places = places
  made
}

// Records a permission that was given on day -30.
pub fn share(edit circle: Circle, index: Size, wording: Str, last_day: Int = 60) {
  circle.set_permission(index, Permission { wording, given: day(-30), last_day: day(last_day) })
}

pub fn hear(edit circle: Circle, index: Size, words: Str, on: Int = 0) {
  circle.add_news(index, News { heard: day(on), words })
}

pub fn names(requests: [Request]) -> Text { requests.map(held => copy held.details.who).join(" ") }

// Returns who is in that day's sitting, in the order that they're read.
pub fn planned_names(circle: Circle, on: Date = day(0)) -> Text {
  names(plan.next_sitting(circle, on).map(place => circle.requests[place.index]))
}
