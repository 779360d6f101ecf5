import sim
import tasks
import ./samples { circle_of, day, names, quiet, three, urgent }

fn Circle.line(self) -> Text { names(@requests.sorted_by(held => held.standing.ticket)) }

test "a turn sends a request to the back of the line, and its wait starts again" {
  var circle = three()
  mark = each(Mark.prayed, Mark.needs_call)
  circle.mark(0, mark, day(7))
  expect circle.line() == "Bo Cy Ann"
  expect circle.requests[0].waiting_since() == day(7)
  expect circle.requests[0].is_active(day(7))
  expect circle.requests[0].standing.needs_call == (mark is :needs_call)
}

test "any other mark keeps the waiting time" {
  var circle = three()
  circle.mark(0, each(Mark.skipped, Mark.resting, Mark.answered), day(7))
  expect circle.line() == "Ann Bo Cy"
  expect circle.requests[0].waiting_since() == day(0)
}

test "a clock that was wrong doesn't change the order of the line" {
  var circle = three()
  circle.mark(0, :prayed, day(30_000))
  circle.mark(1, :prayed, day(-20_000))
  expect circle.line() == "Cy Ann Bo"
}

test "a rest ends after four weeks, and an answer doesn't" {
  var circle = three()
  circle.mark(0, :resting, day(1))
  circle.mark(1, :answered, day(1))
  expect circle.requests.map(held => held.is_active(day(28))) == [false, false, true]
  expect circle.requests.map(held => held.is_active(day(29))) == [true, false, true]
}

test "praying for a request doesn't cancel its call" {
  var circle = three()
  circle.mark(0, :needs_call, day(0))
  circle.mark(0, :prayed, day(7))
  expect circle.requests[0].standing.needs_call
}

test "a rest that a wrong clock dated in the future doesn't hide the request" {
  var circle = three()
  circle.mark(0, :resting, day(30_000))
  expect circle.requests[0].is_active(day(0))
}

test "a mark can't be taken back onto another request" {
  var circle = three()
  marking = circle.mark_for_undo(0, each(Mark.all), day(7))
  circle.erase(0)
  sim.allow_panics(1)
  expect tasks.isolated(() => {
    var changed = copy circle
    changed.take_back(marking)
    changed
  }) fails tasks.StopReport { .. }
}

fn Circle.has_lapsed_on(self, number: Int) -> Bool { @requests[0].has_urgency_lapsed(day(number)) }

test "urgency lapses after 14 days, but only with a turn on a later day than it started" {
  var circle = circle_of([urgent("Cy")])
  mark = each(Mark.all)
  marked_on = each(-1, 0, 1, 14)
  circle.mark(0, mark, day(marked_on))
  expect not circle.has_lapsed_on(14)
  expect circle.has_lapsed_on(each(15, 30_000)) == (mark is :prayed | :needs_call and marked_on > 0)
}

test "an edit restarts urgency only by ticking the box anew" {
  var circle = circle_of([urgent("Cy")])
  circle.mark(0, :prayed, day(7))
  circle.set_details(0, urgent("Cyril"), day(15))
  expect circle.has_lapsed_on(15)

  circle.set_details(0, quiet("Cy"), day(15))
  expect not circle.has_lapsed_on(15)
  circle.set_details(0, urgent("Cy"), day(16))
  expect not circle.has_lapsed_on(100)
  circle.mark(0, :prayed, day(17))
  expect not circle.has_lapsed_on(30) and circle.has_lapsed_on(31)
}

test "a turn from before urgency started doesn't count, though a wrong clock dated it later" {
  var circle = circle_of([quiet("Cy")])
  circle.mark(0, :prayed, day(each(1, 30_000)))
  circle.set_details(0, urgent("Cy"), day(0))
  expect not circle.has_lapsed_on(15)
}

test "a turn still counts after another that a wrong clock dated earlier" {
  var circle = circle_of([urgent("Cy")])
  for on in [7, -20_000] { circle.mark(0, :prayed, day(on)) }
  expect circle.has_lapsed_on(15)
}

fn Circle.choices(self) -> List<Bool> { @requests.map(held => held.standing.is_chosen) }

test "every mark but a skip ends a choice, and only an undo restores it" {
  var circle = three()
  for index in 0..2 { circle.set_chosen(index, true) }
  mark = each(Mark.all)
  marking = circle.mark_for_undo(1, mark, day(7))
  expect circle.choices() == [true, mark is :skipped, false]

  var brought_back = copy circle
  brought_back.bring_back(1)
  expect brought_back.choices() == circle.choices()

  circle.take_back(marking)
  expect circle.choices() == [true, true, false]
}
