// All of a circle's requests, and the changes that can be made to them.
import json { Json }
import time { Date }
import ./request { Details, Mark, News, Permission, Request, Standing, Urgency }

pub type Places = Size where it >= 1

// How often the circle meets. `days` is the longest gap between two gatherings.
pub table Rhythm | days: Int | caption: Str {
  weekly         | 7         | "every week"
  fortnightly    | 14        | "every two weeks"
  monthly        | 35        | "every month"
}

pub fn Rhythm.next(self) -> Rhythm { Rhythm.all[(Int(self) + 1) % Rhythm.all.size] }

// A request is known by its index in `requests`, which are in the order that they were added.
pub type Circle {
  pub readonly requests: List<Request> = [],
  // How many requests one sitting has room for.
  pub places: Places = 6,
  pub rhythm: Rhythm = :weekly,
}
  // These cover methods that are added later too. Each exception claims just what it changes.
  claim every method except [mark, mark_for_undo, take_back, erase] {
    keeps_waiting_times(old @requests, @requests)
  }
  claim every method except [set_permission, erase] { keeps_permissions(old @requests, @requests) }
  claim every method except [set_details, erase] { keeps_details(old @requests, @requests) }
  claim every method except [add_news, remove_news, erase] { keeps_news(old @requests, @requests) }
  claim every method except [mark, mark_for_undo, take_back, erase] {
    lapses_no_urgency(old @requests, @requests)
  }
  claim every method except [set_chosen, mark, mark_for_undo, take_back, erase] {
    keeps_choices(old @requests, @requests)
  }

pub Circle is Json { is_saved = true }

// A waiting time is both a place in the line, and the day that the screens count from.
pub spec fn keeps_waiting_times(was: [Request], now: [Request]) -> Bool {
  was.size <= now.size and every index, held in was {
    now[index].standing.ticket == held.standing.ticket
      and now[index].standing.added == held.standing.added
      and now[index].standing.last_turn == held.standing.last_turn
  }
}

pub spec fn keeps_permissions(was: [Request], now: [Request]) -> Bool {
  was.size <= now.size and every index, held in was { now[index].permission == held.permission }
}

spec fn keeps_details(was: [Request], now: [Request]) -> Bool {
  was.size <= now.size and every index, held in was { now[index].details == held.details }
}

pub spec fn keeps_news(was: [Request], now: [Request]) -> Bool {
  was.size <= now.size and every index, held in was { now[index].news == held.news }
}

pub spec fn keeps_choices(was: [Request], now: [Request]) -> Bool {
  was.size <= now.size and every index, held in now {
    held.standing.is_chosen == (index < was.size and was[index].standing.is_chosen)
  }
}

// No urgency can lapse, on any day, unless it would have done so anyway.
pub spec fn lapses_no_urgency(was: [Request], now: [Request]) -> Bool {
  every index, held in now {
    every day: Date {
      if held.has_urgency_lapsed(day) { index < was.size and was[index].has_urgency_lapsed(day) }
    }
  }
}

pub spec fn keeps_others(was: [Request], now: [Request], index: Int) -> Bool {
  was.size == now.size and every other, held in was { other == index or now[other] == held }
}

pub fn Circle.new() -> Circle { Circle {} }

fn Circle.next_ticket(self) -> Size {
  claim every held in @requests { held.standing.ticket < result }

  var next: Size = 0
  for held in @requests { next = max(next, held.standing.ticket + 1) }
  next
}

fn new_urgency(details: Details, today: Date) -> Urgency? {
  if details.is_urgent { Urgency { since: today } } else { none }
}

pub fn Circle.add(edit self, details: Details, today: Date) {
  claim @requests.size == (old @requests).size + 1
  claim @requests[..@requests.size - 1] == old @requests
  claim @requests[@requests.size - 1].details == details
  claim @requests[@requests.size - 1].standing.status is :open

  // A request is private until its person says otherwise.
  claim @requests[@requests.size - 1].permission is none

  // A newcomer never goes ahead of someone who is already waiting.
  claim every earlier in old @requests {
    earlier.standing.ticket < @requests[@requests.size - 1].standing.ticket
  }

  claim if details.is_urgent {
    @requests[@requests.size - 1].standing.urgency == Urgency { since: today }
  }

  standing = Standing { ticket: @next_ticket(), added: today, urgency: new_urgency(details, today) }
  @requests.push(Request { details, standing })
}

pub fn Circle.mark(edit self, index: Size, mark: Mark, today: Date) {
  require index < @requests.size

  // A skipped request keeps its waiting time, and everything else.
  claim if mark is :skipped { identical(self, old self) }

  // A request that has had its turn goes behind all of the others.
  claim if mark is :prayed | :needs_call {
    every other in 0..@requests.size {
      other == index or @requests[other].standing.ticket < @requests[index].standing.ticket
    }
  }

  claim if mark is :prayed | :needs_call {
    @requests[index].waiting_since() == today and @requests[index].standing.status is :open
  } else {
    keeps_waiting_times(old @requests, @requests)
  }

  claim if mark is :answered { @requests[index].standing.status is :answered }
  claim if mark is :resting { @requests[index].standing.status == :resting(today) }

  // No mark takes a call off the list.
  claim @requests[index].standing.needs_call
    == (mark is :needs_call or (old @requests)[index].standing.needs_call)

  // Only a turn on a later day lets urgency lapse, and no mark restarts it.
  claim @requests[index].standing.urgency == match (old @requests)[index].standing.urgency {
    some(was) if mark is :prayed | :needs_call and was.since.day_number() < today.day_number() =>
      some(Urgency { ..was, has_had_turn: true })
    else => (old @requests)[index].standing.urgency
  }

  // A turn, a rest or an answer ends the choice, and no mark makes one.
  claim @requests[index].standing.is_chosen
    == (mark is :skipped and (old @requests)[index].standing.is_chosen)

  // Nobody else is affected.
  claim keeps_others(old @requests, @requests, index)

  back = @next_ticket()
  edit standing = @requests[index].standing
  if mark is not :skipped { standing.is_chosen = false }
  match mark {
    :prayed | :needs_call => {
      standing.ticket = back
      standing.last_turn = today
      standing.status = :open
      if mark is :needs_call { standing.needs_call = true }
      if edit standing.urgency is some(urgency) and urgency.since < today {
        urgency.has_had_turn = true
      }
    }
    :answered => standing.status = :answered
    :resting => standing.status = :resting(today)
    :skipped => {}
  }
}

// A mark of any kind that can be taken back. Only `mark_for_undo` makes one, so no caller can make
// up a standing.
pub type Marking {
  pub readonly index: Size,
  pub readonly mark: Mark,
  pub readonly before: Standing,
  pub readonly after: Standing,
}

// The circle as it would be after a mark, for claims to compare with.
pub fn Circle.marked(self, index: Size, mark: Mark, today: Date) -> Circle {
  require index < @requests.size

  var changed = copy self
  changed.mark(index, mark, today)
  changed
}

pub fn Circle.mark_for_undo(edit self, index: Size, mark: Mark, today: Date) -> Marking {
  require index < @requests.size
  claim self == (old self).marked(index, mark, today)
  claim result.index == index and result.mark == mark
  claim result.before == (old @requests)[index].standing
  claim result.after == @requests[index].standing

  before = @requests[index].standing
  @mark(index, mark, today)
  Marking { index, mark, before, after: @requests[index].standing }
}

// The request has to stand as the mark left it, or this would lose a later change, or give one
// person's wait to another after an erasure.
pub fn Circle.take_back(edit self, marking: Marking) {
  require marking.index < @requests.size and @requests[marking.index].standing == marking.after
  claim @requests[marking.index].standing == marking.before
  claim keeps_others(old @requests, @requests, marking.index)

  @requests[marking.index].standing = marking.before
}

// With none, the request becomes private, and its old wording is forgotten.
pub fn Circle.set_permission(edit self, index: Size, permission: Permission?) {
  require index < @requests.size
  claim @requests[index].permission == permission
  claim @requests[index].standing == (old @requests)[index].standing
  claim keeps_others(old @requests, @requests, index)

  @requests[index].permission = permission
}

// Unlike the mark of a call in a sitting, this isn't a turn, so the request keeps its waiting time.
pub fn Circle.set_needs_call(edit self, index: Size, needs_call: Bool) {
  require index < @requests.size
  claim @requests[index].standing == Standing { ..(old @requests)[index].standing, needs_call }
  claim keeps_others(old @requests, @requests, index)

  @requests[index].standing.needs_call = needs_call
}

// Chooses the request for the next sitting, or takes that back.
pub fn Circle.set_chosen(edit self, index: Size, is_chosen: Bool) {
  require index < @requests.size

  spec was = (old @requests)[index]
  claim @requests[index] == Request { ..was, standing: Standing { ..was.standing, is_chosen } }
  claim keeps_others(old @requests, @requests, index)

  @requests[index].standing.is_chosen = is_chosen
}

// Makes an answered or resting request active again, with the waiting time that it had.
pub fn Circle.bring_back(edit self, index: Size) {
  require index < @requests.size
  claim @requests[index].standing == Standing { ..(old @requests)[index].standing, status: :open }
  claim keeps_others(old @requests, @requests, index)

  @requests[index].standing.status = :open
}

// This changes neither the waiting time nor what may be shared.
pub fn Circle.set_details(edit self, index: Size, details: Details, today: Date) {
  require index < @requests.size

  // Urgency starts when the box is ticked, and an edit that leaves the box alone doesn't restart
  // it.
  spec was = (old @requests)[index]
  spec urgency = match (was.details.is_urgent, details.is_urgent) {
    (false, true) => some(Urgency { since: today })
    (true, false) => none
    else => was.standing.urgency
  }

  claim @requests[index]
    == Request { ..was, details, standing: Standing { ..was.standing, urgency } }
  claim keeps_others(old @requests, @requests, index)

  edit held = @requests[index]
  if details.is_urgent != held.details.is_urgent {
    held.standing.urgency = new_urgency(details, today)
  }

  held.details = details
}

pub fn Circle.restart_urgency(edit self, index: Size, today: Date) {
  require index < @requests.size and @requests[index].details.is_urgent
  claim @requests[index].standing
    == Standing { ..(old @requests)[index].standing, urgency: Urgency { since: today } }
  claim keeps_others(old @requests, @requests, index)

  @requests[index].standing.urgency = Urgency { since: today }
}

// A file that was saved before urgency could lapse doesn't say when it started.
pub fn Circle.start_undated_urgency(edit self, today: Date) {
  claim @requests.size == (old @requests).size and every index, was in old @requests {
    @requests[index]
      == if was.details.is_urgent and was.standing.urgency is none {
        Request { ..was, standing: Standing { ..was.standing, urgency: Urgency { since: today } } }
      } else {
        was
      }
  }

  for edit held in @requests {
    if held.standing.urgency is none { held.standing.urgency = new_urgency(held.details, today) }
  }
}

pub fn Circle.add_news(edit self, index: Size, entry: News) {
  require index < @requests.size

  spec was = (old @requests)[index]
  claim @requests[index].news == [entry] + was.news and @requests[index].standing == was.standing
  claim keeps_others(old @requests, @requests, index)

  @requests[index].news.insert(0, entry)
}

pub fn Circle.remove_news(edit self, index: Size, position: Size) {
  require index < @requests.size and position < @requests[index].news.size

  spec was = (old @requests)[index]
  claim @requests[index].news == was.news.without(position)
    and @requests[index].standing == was.standing
  claim keeps_others(old @requests, @requests, index)

  @requests[index].news.remove(position)
}

// Later requests move down by one, so don't hold an index across this call.
pub fn Circle.erase(edit self, index: Size) {
  require index < @requests.size

  // Everyone else stays as they were, with their own waiting time and permission.
  claim @requests == (old @requests).without(index)

  @requests.remove(index)
}
