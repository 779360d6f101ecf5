// A sitting that's under way. Its plan is fixed when it begins.
import time { Date }
import ./circle { Circle }
import ./plan { Place }
import ./request { Mark, Standing }

pub data Turn { index: Size, mark: Mark, before: Standing }

pub type Sitting { pub readonly places: List<Place>, pub readonly turns: List<Turn> = [] }

pub fn Sitting.new(requests: Circle, today: Date) -> Sitting {
  Sitting { places: plan.next_sitting(requests, today) }
}

// Returns none once every request has had its turn.
pub fn Sitting.current(self) -> Place? { @places.get(@turns.size) }

pub fn Sitting.mark(edit self, edit requests: Circle, mark: Mark, today: Date) {
  place = @current() else return
  @turns.push(Turn { index: place.index, mark, before: requests.requests[place.index].standing })
  requests.mark(place.index, mark, today)
}

pub fn Sitting.undo(edit self, edit requests: Circle) {
  last = @turns.pop() else return
  requests.put_back(last.index, last.before)
}
