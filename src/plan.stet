// Chooses the requests for a sitting, and the order that they're read in.
import time { Date }
import unicode
import ./circle { Circle, Rhythm }
import ./request { Request }

// Why a request is in a sitting, from the strongest reason to the weakest.
pub type Reason = longest_waiting | chosen | dated | urgent | waiting

pub data Place { index: Size, reason: Reason }

// Who has the better right to a place, with the lower going first: chosen requests, then events by
// the next gathering, the soonest leading, then urgent needs, and then the rest. The longer wait
// settles a tie.
spec fn rank(held: Request, rhythm: Rhythm, today: Date) -> (Int, Int, Int) {
  days_ahead = match rhythm {
    :weekly => 7
    :fortnightly => 14
    :monthly => 35
  }

  if held.standing.is_chosen { return (1, 0, held.standing.ticket) }

  if held.standing.last_turn != today {
    if held.details.event is some(event)
        and 0 <= event.day_number() - today.day_number() <= days_ahead {
      return (2, event.day_number(), held.standing.ticket)
    }

    has_lapsed = held.standing.urgency is some(urgency)
      and urgency.has_had_turn
      and today.day_number() - urgency.since.day_number() > 14
    if held.details.is_urgent and not has_lapsed { return (3, 0, held.standing.ticket) }
  }

  (4, 0, held.standing.ticket)
}

pub fn next_sitting(circle: Circle, today: Date) -> List<Place> {
  // There's a sitting whenever anyone is waiting.
  claim result.is_empty() == not circle.requests.any(held => held.is_active(today))

  // It fills its room as far as it can, and no further, and nobody has two places.
  claim result.size == min(circle.places, circle.requests.count(held => held.is_active(today)))
  claim result.all_distinct(place => place.index)

  // It has only active requests.
  claim every place in result {
    place.index < circle.requests.size and circle.requests[place.index].is_active(today)
  }

  // Nobody has waited longer than its first request.
  claim if result.first() is some(first) {
    every held in circle.requests {
      if held.is_active(today) {
        circle.requests[first.index].standing.ticket <= held.standing.ticket
      }
    }
  }

  // Nobody is left out who has a better right than the holder of one of the other places.
  claim every index, held in circle.requests {
    if held.is_active(today) and not result.any(place => place.index == index) {
      every place in result {
        place == result[0]
          or rank(circle.requests[place.index], circle.rhythm, today)
            <= rank(held, circle.rhythm, today)
      }
    }
  }

  // A chosen request loses no place but the reserved one to a request that wasn't chosen, or to one
  // that has waited less.
  claim every index, held in circle.requests {
    if held.is_active(today)
        and held.standing.is_chosen
        and not result.any(place => place.index == index) {
      every place in result {
        place == result[0]
          or (circle.requests[place.index].standing.is_chosen
            and circle.requests[place.index].standing.ticket <= held.standing.ticket)
      }
    }
  }

  reserved = longest_waiting(circle.requests, today) else return []
  first = Place { index: reserved, reason: :longest_waiting }
  others = by_priority(circle, reserved, today)
  with_related_together(circle.requests, first, others.first_items(circle.places - 1))
}

fn longest_waiting(requests: [Request], today: Date) -> Size? {
  claim (result is none) == every held in requests { not held.is_active(today) }
  claim if result is some(index) {
    index < requests.size and requests[index].is_active(today) and every held in requests {
      if held.is_active(today) { requests[index].standing.ticket <= held.standing.ticket }
    }
  }

  var found: Size? = none
  for index, held in requests {
    if not held.is_active(today) { continue }
    if found is some(best) and requests[best].standing.ticket <= held.standing.ticket { continue }
    found = index
  }

  found
}

// Lists the active requests apart from the reserved one, with the most pressing first.
fn by_priority(circle: Circle, reserved: Size, today: Date) -> List<Place> {
  claim every place in result {
    place.index < circle.requests.size and circle.requests[place.index].is_active(today)
  }

  claim result.all_distinct(place => place.index)
    and every place in result { place.index != reserved }
  claim if reserved < circle.requests.size and circle.requests[reserved].is_active(today) {
    result.size + 1 == circle.requests.count(held => held.is_active(today))
  }

  claim every index, held in circle.requests {
    if index != reserved and held.is_active(today) {
      result.has(Place { index, reason: reason_for(held, circle.rhythm, today) })
    }
  }

  claim every later in 0..result.size {
    every earlier in 0..later {
      rank(circle.requests[result[earlier].index], circle.rhythm, today)
        <= rank(circle.requests[result[later].index], circle.rhythm, today)
    }
  }

  var places = List<Place>()
  for index, held in circle.requests {
    invariant every place in places {
      priority(circle.requests[place.index], place.reason)
        == rank(circle.requests[place.index], circle.rhythm, today)
    }

    invariant if reserved < circle.requests.size and circle.requests[reserved].is_active(today) {
      places.size + Int(reserved < index)
        == circle.requests[..index].count(other => other.is_active(today))
    }

    if index != reserved and held.is_active(today) {
      places.push(Place { index, reason: reason_for(held, circle.rhythm, today) })
    }
  }

  places.sorted_by(place => priority(circle.requests[place.index], place.reason))
}

fn reason_for(held: Request, rhythm: Rhythm, today: Date) -> Reason {
  if held.standing.is_chosen { return :chosen }

  // A second sitting on one day reaches new people.
  if held.standing.last_turn == today { return :waiting }

  if held.details.event is some(event) and 0 <= time.days_between(today, event) <= rhythm.days {
    return :dated
  }

  if held.counts_as_urgent(today) { :urgent } else { :waiting }
}

// A lower key goes first.
fn priority(held: Request, reason: Reason) -> (Int, Int, Int) {
  event_day = if reason is :dated and held.details.event is some(event) {
    event.day_number()
  } else {
    0
  }

  (Int(reason), event_day, held.standing.ticket)
}

// Moves each request up behind the first one that it's related to. The reserved place stays first,
// so that it's reached even if the sitting is cut short.
fn with_related_together(requests: [Request], first: Place, others: [Place]) -> List<Place> {
  claim result.size == others.size + 1 and result[0] == first
  claim every place in result { place == first or others.has(place) }
  claim is_permutation(result, [first] + others)

  var groups = Map.of_pairs([(group_of(requests[first.index]), 0)])
  for position, place in others {
    _ = groups.get_or_insert(group_of(requests[place.index]), position + 1)
  }

  [first] + others.sorted_by(place => groups[group_of(requests[place.index])])
}

// Requests are related by their topic. One that has none goes by the person's name.
fn group_of(held: Request) -> Text {
  unicode.name_key(
    if held.details.topic.is_empty() { held.details.who } else { held.details.topic }
  )
}

// Counts the chosen requests that the sitting has no room for.
pub fn chosen_left_out(circle: Circle, sitting: [Place], today: Date) -> Int {
  circle.requests.count(held => held.counts_as_chosen(today))
    - sitting.count(place => circle.requests[place.index].counts_as_chosen(today))
}

// Counts the dated and urgent requests that the sitting has no room for, apart from chosen ones.
pub fn pressing_left_out(circle: Circle, sitting: [Place], today: Date) -> Int {
  circle.requests.count(held => is_pressing(held, circle.rhythm, today))
    - sitting.count(place => is_pressing(circle.requests[place.index], circle.rhythm, today))
}

fn is_pressing(held: Request, rhythm: Rhythm, today: Date) -> Bool {
  held.is_active(today) and reason_for(held, rhythm, today) is :dated | :urgent
}
