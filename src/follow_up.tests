import ./request { Mark }
import ./samples { circle_of, dated, day, hear, quiet, share, urgent }

test "a date needs following up from the next day, until there's news from after it" {
  var circle = circle_of([dated("Bo", 3)])
  expect due(circle.requests, day(each(-20_000, 3))).is_empty()
  hear(edit circle, 0, "Went in at nine", on: 3)
  expect due(circle.requests, day(each(4, 30_000))) == [0]

  // It needn't be the latest entry, if the clock has been set back since.
  for on in [4, 2] { hear(edit circle, 0, "Home", on: on) }
  expect due(circle.requests, day(4)).is_empty()
}

test "private and expired requests are followed up, with the longest wait first" {
  var circle = circle_of([urgent("Ann"), dated("Bo", 3), quiet("Cy"), dated("Di", 2), urgent("Ed")])
  share(edit circle, 1, "Bo's job", last_day: 0)
  for index in [1, 0] { circle.mark(index, :prayed, day(1)) }
  expect due(circle.requests, day(14)) == [3, 1]
  expect due(circle.requests, day(15)) == [3, 1, 0]
}

test "answered and resting requests aren't followed up, until a rest ends" {
  var circle = circle_of([each(urgent("Ann"), dated("Ann", 3))])
  mark = each(Mark.answered, Mark.resting)
  circle.mark(0, :prayed, day(1))
  circle.mark(0, mark, day(1))
  expect due(circle.requests, day(28)).is_empty()
  expect is_needed(circle.requests[0], day(29)) == (mark is :resting)
}
