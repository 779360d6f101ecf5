// Presses keys and reads the screen, with no terminal or disk, for the tests in tests/.
import ./samples { circle_of, dated, day, planned_names, quiet_ones, share }

pub const escape = "\x1b"
pub const ctrl_x = "\x18"
pub const down = "\x1b[B"
pub const right = "\x1b[C"
pub const private_warning = "Private. Pray without sharing the details."

// Someone at the keyboard of an 80 by 24 screen.
pub data Leader { state: App, session: ui.Session, today: Date }

pub fn Leader.new(circle: Circle) -> Leader {
  Leader { state: App(circle), session: ui.Session.new((80, 24)), today: day(0) }
}

// Types the keys, and returns the text on the screen.
pub fn Leader.press(edit self, keys: Str) -> Text {
  @session.send_keys(keys)
  frame =
    @session.render((edit provider) => with ui.View = edit provider { show(edit @state, @today) })

  frame.text()
}

// Finds an active request on the list, types the keys there, and goes back to the first screen.
pub fn Leader.on_list(edit self, who: Str, keys: Str) -> Text {
  for typed in ["l/{who}'s\r{keys}", escape] { _ = @press(typed) }
  @press(escape)
}

pub fn Leader.plan(self) -> Text { planned_names(@state.circle, @today) }

pub fn screen_after(circle: Circle, keys: Str) -> Text {
  var leader = Leader(circle)
  leader.press(keys)
}

pub fn shows_in_order(screen: Str, texts: [Str]) -> Bool {
  first = texts.first() else return true
  screen.cut_text(first) is (_, some(rest)) and shows_in_order(rest, texts[1..])
}

// Returns what the first row about this person says at the right.
pub fn remark_on(screen: Str, who: Str) -> Text {
  (_, some(rest)) = screen.cut_text("A need of {who}'s") else panic("{who} isn't shown")
  rest.lines()[0].trim()
}

// Ann's and Cy's permissions ran out yesterday. Bo's holds, and Di's request is private.
pub fn with_expired() -> Leader {
  var circle = circle_of(quiet_ones("Ann Bo Cy Di"))
  for index in 0..3 {
    share(edit circle, index, "Words {index}", last_day: index % 2 - 1)
  }

  Leader(circle)
}

// On day 15, Bo has a past date and a lapsed urgency. Ann has a past date, and a shorter wait.
pub fn with_two_follow_ups() -> Leader {
  var leader = Leader(circle_of([dated("Ann", 3), Details { ..dated("Bo", 3), is_urgent: true }]))
  for (on, marks) in [(1, "pp"), (2, "ps")] {
    leader.today = day(on)
    _ = leader.press("\r{marks}\r")
  }

  leader.today = day(15)
  leader
}
