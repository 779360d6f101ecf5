import ./samples { circle_of, day, quiet_ones }

type Step = mark(Mark) | undo

test "each undo goes back to the circle as it was, in any mix of marks and undos" (
  steps: List<Step>,
) {
  var circle = circle_of(quiet_ones("Ann Bo Cy Di"))
  circle.mark(1, :needs_call, day(0))
  circle.mark(2, :resting, day(0))
  var current = Sitting(circle, day(28)), earlier = List<Circle>()
  for number, step in steps {
    var expected = copy circle
    match step {
      :mark(mark) => {
        if earlier.size < 4 {
          expected.mark([0, 2, 3, 1][earlier.size], mark, day(28 + number))
          earlier.push(circle)
        }

        current.mark(edit circle, mark, day(28 + number))
      }
      :undo => {
        if earlier.pop() is some(before) { expected = before }
        current.undo(edit circle)
      }
    }

    expect circle == expected and current.markings.size == earlier.size
  }
}
