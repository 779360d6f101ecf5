import ./request { Details, Mark }
import ./samples { about, circle_of, dated, day, planned_names, quiet, three, urgent, with_room }

test "the longest-waiting request has a place, however many are urgent" {
  var circle = with_room(3, [quiet("Ann"), quiet("Bo"), urgent("Cy"), urgent("Di"), urgent("Ed")])
  expect planned_names(circle) == "Ann Cy Di"
  expect pressing_left_out(circle, next_sitting(circle, day(0)), day(0)) == 1
  circle.places = 1
  expect planned_names(circle) == "Ann"
}

test "dates come first, the soonest leading, then urgent needs, then the longest waits" {
  circle = circle_of([quiet("Ann"), quiet("Bo"), urgent("Cy"), dated("Di", 7), dated("Ed", 0)])
  expect planned_names(circle) == "Ann Ed Di Cy Bo"
}

test "a date counts only if it falls by the next gathering" {
  var circle = circle_of([quiet("Ann"), dated("Bo", -1), dated("Cy", 900_000), dated("Di", 8)])
  expect planned_names(circle) == "Ann Bo Cy Di"
  circle.rhythm = :fortnightly
  expect planned_names(circle) == "Ann Di Bo Cy"
}

test "related requests are read together, and take nobody's place" {
  var circle = with_room(5, [
    about("Ann", "Health"),
    quiet("Bo"),
    about("Cy", "Work"),
    quiet("bo"),
    about("Di", "HEALTH"),
    about("Ed", "Health"),
  ])
  expect planned_names(circle) == "Ann Di Bo bo Cy"
}

test "a second sitting on one day reaches new people" {
  var circle = with_room(2, [urgent("Ann"), dated("Bo", 2), quiet("Cy"), quiet("Di")])
  for index in 0..2 { circle.mark(index, :prayed, day(0)) }
  expect planned_names(circle) == "Cy Di"
  expect planned_names(circle, on: day(1)) == "Cy Bo"
}

test "answered and resting requests are left out, and a rested one is first when it returns" {
  var circle = circle_of([urgent("Ann"), quiet("Bo"), quiet("Cy")])
  circle.mark(0, :answered, day(0))
  circle.mark(1, :resting, day(0))
  expect planned_names(circle) == "Cy" and planned_names(circle, on: day(28)) == "Bo Cy"
  expect planned_names(Circle()) == ""
}

test "a request whose urgency has lapsed is planned and counted as not urgent" {
  var circle = with_room(2, [quiet("Ann"), quiet("Bo"), urgent("Cy"), urgent("Di")])
  for index in 2..4 { circle.mark(index, :prayed, day(7)) }
  for (on, planned, left_out) in [(14, "Ann Cy", 1), (15, "Ann Bo", 0)] {
    expect planned_names(circle, on: day(on)) == planned
    expect pressing_left_out(circle, next_sitting(circle, day(on)), day(on)) == left_out
  }
}

test "chosen requests come just before dated ones, by their wait alone" {
  var circle = circle_of([quiet("Ann"), dated("Bo", 0), quiet("Cy"), urgent("Di"), dated("Ed", 1)])
  for index in reverse 2..5 { circle.set_chosen(index, true) }
  expect planned_names(circle) == "Ann Cy Di Ed Bo"
}

test "the longest-waiting request has a place, however many are chosen" {
  var circle = circle_of([quiet("Ann"), quiet("Bo"), urgent("Cy")])
  for index in 1..3 { circle.set_chosen(index, true) }
  for (places, planned, left_out) in [(1, "Ann", 2), (2, "Ann Bo", 1), (3, "Ann Bo Cy", 0)] {
    circle.places = places
    sitting = next_sitting(circle, day(0))
    expect planned_names(circle) == planned and chosen_left_out(circle, sitting, day(0)) == left_out
    expect pressing_left_out(circle, sitting, day(0)) == 0
  }
}

test "a choice waits out a rest that a change of the clock brings back" {
  var circle = three()
  circle.mark(2, :resting, day(0))
  expect planned_names(circle, on: day(28)) == "Ann Bo Cy"
  circle.set_chosen(2, true)
  expect planned_names(circle, on: day(27)) == "Ann Bo"
    and planned_names(circle, on: day(28)) == "Ann Cy Bo"
  expect chosen_left_out(circle, next_sitting(circle, day(27)), day(27)) == 0
}

type Small = Int where 0 <= it <= 9

data Entry {
  days_old: Small,
  event: Small?,
  is_urgent: Bool,
  topic: Small,
  mark: Mark,
  marked_on: Small,
  is_chosen: Bool,
}

fn Entry.is_urgent_on(self, today: Int) -> Bool {
  has_had_turn = @mark is :prayed | :needs_call and @marked_on > -@days_old
  @is_urgent and not (has_had_turn and today + @days_old > 14)
}

fn circle_from(entries: [Entry], places: Small) -> Circle {
  var circle = Circle()
  circle.places = places + 1
  for index, entry in entries {
    details = about("Person {index}", "Topic {entry.topic % 3}")
    event = entry.event.map(on => day(on * 2))
    circle.add(Details { ..details, event, is_urgent: entry.is_urgent }, day(-entry.days_old))
  }

  for index, entry in reverse entries { circle.mark(index, entry.mark, day(entry.marked_on)) }
  for index, entry in entries {
    if entry.mark is not :answered | :resting { circle.set_chosen(index, entry.is_chosen) }
  }

  circle
}

test "a sitting has the requests that a plain reading of the rules picks" (
  entries: List<Entry>,
  places: Small,
) {
  circle = circle_from(entries, places)
  all = circle.requests

  // Those with no turn yet are in the order that they came, and the rest as they were marked.
  var line = List<Int>(), fresh = List<Int>()
  for index, entry in entries {
    if entry.mark is :skipped { line.push(index) }
  }

  for index, entry in reverse entries {
    if entry.mark is :prayed | :needs_call { line.push(index) }
  }

  for index in line {
    if entries[index].mark is :skipped or entries[index].marked_on != 9 { fresh.push(index) }
  }

  var wanted = copy line.first_items(1)
  chosen = line.filter(index => entries[index].is_chosen)
  var pressing = List<Int>()
  for on in 9..=16 {
    pressing.extend(fresh.filter(index => all[index].details.event == day(on)))
  }

  pressing.extend(fresh.filter(index => entries[index].is_urgent_on(9)))
  wanted.extend(chosen + pressing + line)

  sitting = next_sitting(circle, day(9))
  planned = sitting.map(place => Int(place.index))
  expect planned.sorted() == Set.of(wanted).keys().first_items(places + 1).sorted()

  expect chosen_left_out(circle, sitting, day(9)) == chosen.count(index => not planned.has(index))
  expect pressing_left_out(circle, sitting, day(9))
    == Set.of(pressing).count(index => not planned.has(index) and not chosen.has(index))

  // No topic is left and then come back to.
  var topics = planned.map(index => copy all[index].details.topic)
  topics.dedup()
  expect topics.size == Set.of(topics).size
}

test "everyone is reached within as many sittings as there are requests, in a flood of urgent ones" (
  entries: List<Entry>,
  places: Small,
) {
  var circle = circle_from(entries, places), reached = Set<Int>()
  for week in 0..entries.size {
    today = day(9 + week * 7)
    for _ in 0..3 { circle.add(urgent("Newcomer"), today) }
    for place in next_sitting(circle, today) {
      reached.add(place.index)
      circle.mark(place.index, :prayed, today)
    }
  }

  for index, entry in entries {
    expect entry.mark is :answered | :resting or reached.has(index)
  }
}
