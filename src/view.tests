import ./circle { Circle }
import ./request { Details }
import ./samples { day }

const escape = "\x1b"

// Someone at the keyboard of an 80 by 24 screen.
type Leader { state: App, session: ui.Session, today: Date }

fn Leader.new(requests: Circle) -> Leader {
  Leader { state: App { circle: requests }, session: ui.Session.new((80, 24)), today: day(0) }
}

// Types the keys, and returns the text on the screen.
fn Leader.press(edit self, keys: Str) -> Text {
  @session.send_keys(keys)
  frame =
    @session.render((edit provider) => with ui.View = edit provider { show(edit @state, @today) })

  frame.text()
}

test "a request is added from the form" {
  var leader = Leader(Circle())
  expect leader.press("").contains("Nobody is waiting")
  expect leader.press("nAnn\tA quiet operation\tHealth\t2027-01-11\t \r").contains("Ann")
  expect leader.state.circle.requests.map(held => held.details) == [
    Details {
      who: "Ann",
      need: "A quiet operation",
      topic: "Health",
      event: day(3),
      is_urgent: true,
    },
  ]

  expect not leader.session.has_quit()
}

test "a form with a mistake stays open, and Esc adds nothing" {
  var leader = Leader(Circle())
  screen = leader.press("nAnn\r")
  expect screen.contains("Say what the need is") and screen.contains("Ann")
  expect leader.press(escape).contains("Nobody is waiting")
  expect not leader.press("n").contains("Say what")
}
