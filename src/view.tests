// Presses keys and reads the screen, with no terminal or disk, for the tests in tests/.
import random
import ./circle { Circle }
import ./minutes { Minutes }
import ./samples {
  circle_of, dated, day, planned_names, quiet, quiet_ones, share, urgent, with_room,
}

pub const escape = "\x1b"
pub const ctrl_x = "\x18"
pub const down = "\x1b[B"
pub const right = "\x1b[C"

// Someone at the keyboard of an 80 by 24 screen.
pub data Leader { state: App, session: ui.Session, today: Date }

pub fn Leader.new(requests: Circle) -> Leader {
  Leader { state: App(requests), session: ui.Session.new((80, 24)), today: day(0) }
}

// Types the keys, and returns the text on the screen.
pub fn Leader.press(edit self, keys: Str) -> Text {
  @session.send_keys(keys)
  frame =
    @session.render((edit provider) => with ui.View = edit provider { show(edit @state, @today) })

  frame.text()
}

test "the home screen counts the chosen requests that don't fit apart from the urgent ones" {
  var requests = with_room(1, [quiet("Ann"), urgent("Bo"), quiet("Cy"), urgent("Di")])
  for index in 2..4 { requests.set_chosen(index, true) }
  var leader = Leader(requests)
  expect shows_in_order(leader.press(""), [
    "2 chosen requests don't fit. Press + to make room.",
    "1 dated or urgent request doesn't fit. Press + to make room.",
  ])

  expect shows_in_order(leader.press("+"), ["Cy's", "chosen", "1 chosen request doesn't fit."])
}

// Ann's and Cy's permissions ran out yesterday. Bo's holds, and Di's request is private.
pub fn with_expired() -> Leader {
  var requests = circle_of(quiet_ones("Ann Bo Cy Di"))
  for index in 0..3 {
    share(edit requests, index, "Words {index}", last_day: index % 2 - 1)
  }

  Leader(requests)
}

pub fn screen_after(requests: Circle, keys: Str) -> Text {
  var leader = Leader(requests)
  leader.press(keys)
}

pub const private_warning = "Private. Pray without sharing the details."

pub fn shows_in_order(screen: Str, texts: [Str]) -> Bool {
  first = texts.first() else return true
  screen.cut_text(first) is (_, some(rest)) and shows_in_order(rest, texts[1..])
}

const one_follow_up = "1 request needs following up"

pub fn Leader.plan(self) -> Text { planned_names(@state.circle, @today) }

fn is_home_with_no_follow_up(screen: Str) -> Bool {
  screen.contains("The next sitting") and not screen.contains("following up")
}

// There's room for two, and Ann and an urgent Cy are prayed for on this day.
fn after_praying_for_cy(on: Int) -> Leader {
  var leader = Leader(with_room(2, [quiet("Ann"), quiet("Bo"), urgent("Cy")]))
  leader.today = day(on)
  expect leader.plan() == "Ann Cy"
  _ = leader.press("\rpp\r")
  leader
}

test "the first screen says when urgency has lapsed, and the place goes to a quiet need" {
  var leader = after_praying_for_cy(7)
  leader.today = day(14)
  expect is_home_with_no_follow_up(leader.press("")) and leader.plan() == "Bo Cy"
  leader.today = day(15)
  expect leader.press("").contains(one_follow_up) and leader.plan() == "Bo Ann"
}

test "urgency doesn't lapse by a turn on its first day, a skip or a turn that's undone" {
  var leader = after_praying_for_cy(0)
  leader.today = day(35)
  expect is_home_with_no_follow_up(leader.press("")) and leader.plan() == "Bo Cy"

  (marks, lapses) = each(("s", false), ("pu", false), ("cu", false), ("p", true), ("puc", true))
  home = leader.press("\rp{marks}" + escape)
  expect if lapses { home.contains(one_follow_up) } else { is_home_with_no_follow_up(home) }
}

test "urgency stays lapsed through an edit, news and a rest, until the box is ticked anew" {
  var leader = after_praying_for_cy(7)
  leader.today = day(15)
  for keys in ["l{down}{down}", "e\t!\r", "hBetter\r"] {
    expect leader.press(keys).contains("urgency has lapsed")
  }

  expect is_home_with_no_follow_up(leader.press("r" + escape))
  expect leader.press("l{right}{right}b" + escape).contains(one_follow_up)
  home = leader.press("l{down}{down}" + "e\t\t\t\t \r".repeat(2) + escape)
  expect is_home_with_no_follow_up(home) and leader.plan() == "Bo Cy"
}

test "y starts a lapsed urgency afresh, and n unticks it" {
  var leader = after_praying_for_cy(7)
  leader.today = day(15)
  expect leader.press("").contains("{one_follow_up}. Press o to ask.")
  expect shows_in_order(leader.press("o"), [
    "Is Cy's need still urgent?",
    "Private.",
    "A need of Cy's",
  ])

  (answer, planned) = each(("y", "Bo Cy"), ("n", "Bo Ann"))
  expect is_home_with_no_follow_up(leader.press(answer)) and leader.plan() == planned
  expect leader.state.circle.requests[2].details.is_urgent == (answer == "y")
  expect shows_in_order(leader.press("l/Cy"), ["A need of Cy's", "waiting 8 days"])
}

test "a past date is asked about until there's news from after it" {
  var leader = Leader(circle_of([dated("Bo", 3)]))
  leader.today = day(3)
  expect is_home_with_no_follow_up(leader.press("o"))
  _ = leader.press("lhWent in at nine\r" + escape)

  leader.today = day(4)
  expect leader.press("o").contains("How did it go for Bo?")
  expect shows_in_order(leader.press("c"), ["The next sitting", "1 call is", one_follow_up])
  home = leader.press("ohHome and walking\r")
  expect is_home_with_no_follow_up(home) and home.contains("1 call is")
  expect shows_in_order(leader.press("l"), ["waiting 4 days", "Home and walking"])
  expect shows_in_order(leader.press("h"), ["News of Bo", "Home and walking", "Went in at nine"])
  _ = leader.press(ctrl_x + "y" + escape)
  expect leader.press(escape).contains(one_follow_up)
}

// On day 15, Bo has a past date and a lapsed urgency. Ann has a past date, and a shorter wait.
pub fn with_two_follow_ups() -> Leader {
  var leader = Leader(circle_of([dated("Ann", 3), Details { ..dated("Bo", 3), is_urgent: true }]))
  for (on, marks) in [(1, "pp"), (2, "ps")] {
    leader.today = day(on)
    _ = leader.press("\r{marks}\r")
  }

  leader.today = day(15)
  leader
}

const about_bos_date = "How did it go for Bo?"
const about_bos_urgency = "Is Bo's need still urgent?"
const about_anns_date = "How did it go for Ann?"

test "the longest wait is followed up first, and a date before urgency" {
  var leader = with_two_follow_ups()
  expect leader.press("").contains("2 requests need following up. Press o to ask.")
  expect leader.press("o").contains(about_bos_date)
  expect leader.press("d").contains(about_bos_urgency)
  expect leader.press("n").contains(about_anns_date)
  expect is_home_with_no_follow_up(leader.press("e\t\t\t\x15{day(20)}\r"))
  expect leader.state.circle.requests.map(held => held.details) == [dated("Ann", 20), quiet("Bo")]

  leader.today = day(21)
  expect leader.press("").contains(one_follow_up) and leader.press("o").contains(about_anns_date)
}

test "a, c and s go on to the next request from either question, and nobody comes up twice" {
  var leader = with_two_follow_ups()
  answer = each("a", "c", "s")
  expect leader.press(each("o", "od") + answer).contains(about_anns_date)
  expect leader.press("s").contains(if answer == "a" { one_follow_up } else { "2 requests need" })
  standing = leader.state.circle.requests[1].standing
  expect (standing.status is :answered) == (answer == "a")
    and standing.needs_call == (answer == "c")
}

test "after e, w or h, a question stays just if it still applies" {
  var leader = with_two_follow_ups()
  (keys, question) = each(
    ("e\t!\r", about_bos_date),
    ("wA friend\r", about_bos_date),
    ("h\r", about_bos_date),
    ("hHome\x1b", about_bos_date),
    ("hHome\r", about_bos_urgency),
    ("e\t\t\t\x15\r", about_bos_urgency),
    ("e\t\t\t\x15\t \r", about_anns_date),
    ("dhHome\r", about_bos_urgency),
    ("dwA friend\r", about_bos_urgency),
    ("de\t\t\t\t \r", about_anns_date),
    ("hHome\rh\x18y\r", about_bos_urgency),
  )

  expect leader.press("o" + keys).contains(question) and leader.state.dialog is none
}

test "one question's answers do nothing at the other, and Esc leaves the rest for later" {
  var leader = with_two_follow_ups()
  (opening, others, question) =
    each(("o", "yn", about_bos_date), ("ohHome\r", "d", about_bos_urgency))
  _ = leader.press(opening)
  before = copy leader.state.circle
  expect leader.press(others).contains(question)
  expect leader.press(escape).contains("2 requests need") and leader.state.circle == before
}

// Finds an active request on the list, types the keys there, and goes back to the first screen.
pub fn Leader.on_list(edit self, who: Str, keys: Str) -> Text {
  for typed in ["l/{who}'s\r{keys}", escape] { _ = @press(typed) }
  @press(escape)
}

// Returns what the first row about this person says at the right.
pub fn remark_on(screen: Str, who: Str) -> Text {
  (_, some(rest)) = screen.cut_text("A need of {who}'s") else panic("{who} isn't shown")
  rest.lines()[0].trim()
}

// Picks one of the keys or clicks that the screen listens for, other than quitting.
fn Leader.pick(self, choice: Size) -> tui.Event {
  events = @session.active_events().filter(event => event is not :key(:char('q'), _))
  events[choice % events.size]
}

fn shows_a_field(state: App) -> Bool {
  state.dialog is some(:details(_, _) | :sharing(_, _) | :news(_, _))
    or (state.screen is :list(shown) and shown.is_typing_query)
}

// Sends the event, and checks the waits, the permissions, the sheet and any new sitting.
fn Leader.send_checked(edit self, event: tui.Event, edit record: Minutes) {
  was = copy @state
  @session.send_event(event)
  _ = @press("")
  if event is :key(pressed, _) { record.note(pressed, was, @state, @today) }
  record.check(was, @state, @today)

  // While the screen invites typing, no letter is a command.
  if shows_a_field(was) and event is :key(:char(_), :plain) { expect @state.circle == was.circle }

  requests = @state.circle.requests
  expect not sheet.text(@state.circle, @today).contains("A need")
  expect Set.of(requests.map(held => held.standing.ticket)).size == requests.size
}

test "whatever is pressed, at any size, the circle agrees with the minutes" (
  choices: List<u8>,
  columns: u8,
  rows: u8,
) {
  var leader = with_expired()
  var record = Minutes(leader.state.circle.requests)
  leader.session.resize((columns % 100 + 1, rows % 30 + 1))
  _ = leader.press("")
  for choice in choices.first_items(100) {
    if choice % 16 == 15 { leader.today = day(choice) }
    leader.send_checked(leader.pick(choice), edit record)
  }
}

// Single random keys seldom fill in a form, or land on a permission's last day. So this types whole
// fields, and moves the date by a day or so, sometimes backward.
test "over months of use, the circle agrees with the minutes" {
  var rng = random.new(each(0..20)), leader = with_expired(), day_number = 0
  var record = Minutes(leader.state.circle.requests)
  leader.state.circle.places = 3
  _ = leader.press("")
  for step in 0..500 {
    if rng.below(8) == 0 { day_number += [1, 1, 1, 2, -1, 14][rng.below(6)] }
    leader.today = day(day_number)

    if rng.below(2) == 0 and leader.state.dialog is some(:details(_, _) | :sharing(_, _)) {
      typed = match leader.session.focused_name() else "" {
        "Who" | "Need" => "A need\t"
        "Wording" => if rng.below(4) == 0 { "" } else { "Words {step}\t" }
        "Date" | "Last day" => "{day(day_number + rng.below(5) - 1)}\t"
        else => " \t"
      }

      _ = leader.press("\x15" + typed)
    } else {
      leader.send_checked(leader.pick(rng.below(1000)), edit record)
    }
  }
}

// In each round, the date moves by one of `day_steps`, and the leader types an errand's keys and
// goes back to the first screen.
fn check_errands(
  circle: Circle,
  seed: Int,
  rounds: Int,
  day_steps: [Int],
  pick_errand: fn(edit random.Rng, Int) -> Text,
) {
  var rng = random.new(seed), leader = Leader(circle), day_number = 0
  var record = Minutes(circle.requests)
  for _ in 0..rounds {
    day_number += day_steps[rng.below(day_steps.size)]
    leader.today = day(day_number)
    for typed in (pick_errand(edit rng, day_number) + escape + escape).chars {
      leader.send_checked(event_for(typed), edit record)
    }
  }
}

// Single random keys seldom let urgency lapse, so this strings together whole errands.
test "over months of follow-ups, the circle agrees with the minutes" {
  var requests = with_room(3, [
    urgent("Ann"),
    dated("Bo", 3),
    quiet("Cy"),
    Details { ..dated("Di", 20), is_urgent: true },
  ])
  share(edit requests, 0, "Words 0", last_day: 30)
  toggle = "e\t\t\t\t \r"
  check_errands(
    requests,
    seed: each(0..20),
    rounds: 60,
    day_steps: [0, 1, 1, 7, 7, 14, -8],
    (edit rng, day_number) => {
      errands: List<Text> = [
        "\rppp",
        "\rpsc",
        "\rppu",
        "\rp{toggle}u",
        "\rphA need\ru",
        "\rr",
        "oy",
        "osy",
        "on",
        "ocd",
        "ohA need\ry",
        "l{toggle}",
        "lh{ctrl_x}y",
        "le\t\t\t\x15{day(day_number + 1)}\r",
      ]

      errands[rng.below(errands.size)]
    },
  )
}

// Single random keys seldom choose a request and then reach it in a sitting.
test "over months of choices, the circle agrees with the minutes" {
  var requests = with_room(3, [urgent("Ann"), dated("Bo", 3)] + quiet_ones("Cy Di Ed Flo"))
  share(edit requests, 2, "Words 2", last_day: 30)
  check_errands(
    requests,
    seed: each(0..10),
    rounds: 40,
    day_steps: [0, 1, 7, 7, 28, -8],
    (edit rng, _) => {
      row = "l" + "↓".repeat(rng.below(6))
      errands: List<Text> = [
        "\rppp",
        "\rssc",
        "\rspauu",
        "\rsr",
        "\rsce!\ru",
        "oa",
        "fy",
        "{row}c",
        "{row}r",
        "{row}a",
        "{row}xy{escape}nGus\tA need\r",
        "l→i",
        "l→→ib",
        "l→→→ib",
      ]

      "{row}i{escape}{errands[rng.below(errands.size)]}"
    },
  )
}

fn event_for(typed: Char) -> tui.Event {
  match typed {
    '\r' => :key(:enter, :plain)
    '\t' => :key(:tab, :plain)
    '\x1b' => :key(:escape, :plain)
    '\x15' => :key(:char('u'), :ctrl)
    '\x18' => :key(:char('x'), :ctrl)
    '↓' => :key(:down, :plain)
    '→' => :key(:right, :plain)
    else => :key(:char(typed), :plain)
  }
}

test "if the clock is set back during a follow-up, e and h go on, and w keeps the question" {
  var leader = Leader(circle_of([dated("Bo", -1)]))
  (opening, stays) = each(("e", false), ("h", false), ("w", true))
  _ = leader.press("o" + opening)
  leader.today = day(-1)
  expect leader.press("\r").contains(if stays { about_bos_date } else { "The next sitting" })
}
