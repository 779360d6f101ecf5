// A sitting that's under way. Its plan is fixed when it begins.
import time { Date }
import ./circle {
  Circle, Marking, keeps_news, keeps_others, keeps_permissions, keeps_waiting_times,
}
import ./plan { Place }
import ./request { Mark, Request }

pub type Sitting { pub readonly places: List<Place>, pub readonly markings: List<Marking> = [] }
  // The marks follow the plan, so nobody is passed over without a mark.
  claim @markings.size <= @places.size
    and every position, marking in @markings { marking.index == @places[position].index }
  claim every method { @places == old @places }

pub fn Sitting.new(circle: Circle, today: Date) -> Sitting {
  claim result.places == plan.next_sitting(circle, today) and result.markings.is_empty()

  // Whoever is waiting, the sitting opens with an active request that has waited at least as long.
  claim every held in circle.requests {
    if held.is_active(today) {
      result.current() is some(first)
        and circle.requests[first.index].is_active(today)
        and circle.requests[first.index].standing.ticket <= held.standing.ticket
    }
  }

  Sitting { places: plan.next_sitting(circle, today) }
}

// Returns none once every request has been marked or skipped.
pub fn Sitting.current(self) -> Place? {
  claim result == if @markings.size < @places.size { some(@places[@markings.size]) } else { none }

  @places.get(@markings.size)
}

pub fn Sitting.mark(edit self, edit circle: Circle, mark: Mark, today: Date) {
  // The mark goes to the current request, and the sitting moves on by one.
  claim if (old self).current() is some(place) {
    circle == (old circle).marked(place.index, mark, today)
      and @markings.size == (old @markings).size + 1
  } else {
    circle == old circle and self == old self
  }

  // Only a request that was prayed for or needs a call loses its waiting time.
  claim if mark is :skipped { identical(circle, old circle) }
  claim if mark is not :prayed | :needs_call {
    keeps_waiting_times(old circle.requests, circle.requests)
  }

  place = @current() else return
  @markings.push(circle.mark_for_undo(place.index, mark, today))
}

pub fn Sitting.undo(edit self, edit circle: Circle) {
  // The request that was marked last stands as it did before, and comes up again.
  claim if (old @markings).last() is some(last) {
    @markings + [last] == old @markings
      and circle.requests[last.index]
        == Request { ..(old circle).requests[last.index], standing: last.before }
      and keeps_others(old circle.requests, circle.requests, last.index)
  } else {
    circle == old circle and self == old self
  }

  // Words that were withdrawn since the mark don't come back.
  claim keeps_permissions(old circle.requests, circle.requests)

  // News that was heard since isn't lost.
  claim keeps_news(old circle.requests, circle.requests)

  last = @markings.pop() else return
  circle.take_back(last)
}

// An undo leaves the circle and the sitting exactly as they were before the mark. This is only here
// for its claim, which can't itself call methods that edit.
pub fn undo_reverses_mark(begun: Sitting, was: Circle, mark: Mark, today: Date) -> Bool {
  require begun.current() is not none
  claim result

  var current = copy begun, circle = copy was
  current.mark(edit circle, mark, today)
  current.undo(edit circle)
  current == begun and circle == was
}
