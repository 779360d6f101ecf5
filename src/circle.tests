import sim
import tasks
import ./samples { circle_of, day, names, quiet, three, urgent }

fn Circle.line(self) -> Text { names(@requests.sorted_by(held => held.standing.ticket)) }

test "a turn sends a request to the back of the line, and its wait starts again" {
  var requests = three()
  mark = each(Mark.prayed, Mark.needs_call)
  requests.mark(0, mark, day(7))
  expect requests.line() == "Bo Cy Ann"
  expect requests.requests[0].waiting_since() == day(7)
  expect requests.requests[0].is_active(day(7))
  expect requests.requests[0].standing.needs_call == (mark is :needs_call)
}

test "any other mark keeps the waiting time" {
  var requests = three()
  requests.mark(0, each(Mark.skipped, Mark.resting, Mark.answered), day(7))
  expect requests.line() == "Ann Bo Cy"
  expect requests.requests[0].waiting_since() == day(0)
}

test "a clock that was wrong doesn't change the order of the line" {
  var requests = three()
  requests.mark(0, :prayed, day(30_000))
  requests.mark(1, :prayed, day(-20_000))
  expect requests.line() == "Cy Ann Bo"
}

test "a rest ends after four weeks, and an answer doesn't" {
  var requests = three()
  requests.mark(0, :resting, day(1))
  requests.mark(1, :answered, day(1))
  expect requests.requests.map(held => held.is_active(day(28))) == [false, false, true]
  expect requests.requests.map(held => held.is_active(day(29))) == [true, false, true]
}

test "praying for a request doesn't cancel its call" {
  var requests = three()
  requests.mark(0, :needs_call, day(0))
  requests.mark(0, :prayed, day(7))
  expect requests.requests[0].standing.needs_call
}

test "a rest that a wrong clock dated in the future doesn't hide the request" {
  var requests = three()
  requests.mark(0, :resting, day(30_000))
  expect requests.requests[0].is_active(day(0))
}

test "a turn can't be taken back onto another request" {
  var requests = three()
  turn = requests.take_turn(0, each(Mark.all), day(7))
  requests.erase(0)
  sim.allow_panics(1)
  expect tasks.isolated(() => {
    var changed = copy requests
    changed.take_back(turn)
    changed
  }) fails tasks.StopReport { .. }
}

fn Circle.has_lapsed_on(self, number: Int) -> Bool { @requests[0].has_urgency_lapsed(day(number)) }

test "urgency lapses after 14 days, but only with a turn on a later day than it started" {
  var requests = circle_of([urgent("Cy")])
  mark = each(Mark.all)
  marked_on = each(-1, 0, 1, 14)
  requests.mark(0, mark, day(marked_on))
  expect not requests.has_lapsed_on(14)
  expect requests.has_lapsed_on(each(15, 30_000))
    == (mark is :prayed | :needs_call and marked_on > 0)
}

test "an edit restarts urgency only by ticking the box anew" {
  var requests = circle_of([urgent("Cy")])
  requests.mark(0, :prayed, day(7))
  requests.set_details(0, urgent("Cyril"), day(15))
  expect requests.has_lapsed_on(15)

  requests.set_details(0, quiet("Cy"), day(15))
  expect not requests.has_lapsed_on(15)
  requests.set_details(0, urgent("Cy"), day(16))
  expect not requests.has_lapsed_on(100)
  requests.mark(0, :prayed, day(17))
  expect not requests.has_lapsed_on(30) and requests.has_lapsed_on(31)
}

test "a turn from before urgency started doesn't count, though a wrong clock dated it later" {
  var requests = circle_of([quiet("Cy")])
  requests.mark(0, :prayed, day(each(1, 30_000)))
  requests.set_details(0, urgent("Cy"), day(0))
  expect not requests.has_lapsed_on(15)
}

test "a turn still counts after another that a wrong clock dated earlier" {
  var requests = circle_of([urgent("Cy")])
  for on in [7, -20_000] { requests.mark(0, :prayed, day(on)) }
  expect requests.has_lapsed_on(15)
}

fn Circle.choices(self) -> List<Bool> { @requests.map(held => held.standing.is_chosen) }

test "every mark but a skip ends a choice, and only an undo restores it" {
  var requests = three()
  for index in 0..2 { requests.set_chosen(index, true) }
  mark = each(Mark.all)
  turn = requests.take_turn(1, mark, day(7))
  expect requests.choices() == [true, mark is :skipped, false]

  var brought_back = copy requests
  brought_back.bring_back(1)
  expect brought_back.choices() == requests.choices()

  requests.take_back(turn)
  expect requests.choices() == [true, true, false]
}
