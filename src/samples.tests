// Values that several modules' tests use.
import time { Date }
import ./circle { Circle }
import ./request { Details, News, Permission }

// Day 0 is Friday, 8 January 2027.
pub fn day(number: Int) -> Date {
  Date.of(2027, 1, 8)?.plus_days(number) else panic("tests stay near 2027")
}

pub fn quiet(who: Str) -> Details { Details { who, need: "A need of {who}'s" } }
pub fn urgent(who: Str) -> Details { Details { ..quiet(who), is_urgent: true } }
pub fn dated(who: Str, on: Int) -> Details { Details { ..quiet(who), event: day(on) } }

// Adds the requests on day 0, in this order.
pub fn circle_of(requests: [Details]) -> Circle {
  var made = Circle()
  for details in requests { made.add(details, day(0)) }
  made
}

// Records a permission that was given on day -30.
pub fn share(edit requests: Circle, index: Size, wording: Str, last_day: Int = 60) {
  requests.set_permission(index, Permission { wording, given: day(-30), last_day: day(last_day) })
}

pub fn hear(edit requests: Circle, index: Size, words: Str, on: Int = 0) {
  requests.add_news(index, News { heard: day(on), words })
}
