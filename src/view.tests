// Presses keys and reads the screen, with no terminal or disk, for the tests in tests/.
import random
import ./circle { Circle }
import ./minutes { Minutes }
import ./samples {
  circle_of, dated, day, hear, names, planned_names, quiet, quiet_ones, share, three, urgent,
  with_room,
}

pub const escape = "\x1b"
pub const ctrl_x = "\x18"
pub const down = "\x1b[B"
pub const right = "\x1b[C"

// Someone at the keyboard of an 80 by 24 screen.
pub data Leader { state: App, session: ui.Session, today: Date }

pub fn Leader.new(requests: Circle) -> Leader {
  Leader { state: App(requests), session: ui.Session.new((80, 24)), today: day(0) }
}

// Types the keys, and returns the text on the screen.
pub fn Leader.press(edit self, keys: Str) -> Text {
  @session.send_keys(keys)
  frame =
    @session.render((edit provider) => with ui.View = edit provider { show(edit @state, @today) })

  frame.text()
}

test "the home screen counts the chosen requests that don't fit apart from the urgent ones" {
  var requests = with_room(1, [quiet("Ann"), urgent("Bo"), quiet("Cy"), urgent("Di")])
  for index in 2..4 { requests.set_chosen(index, true) }
  var leader = Leader(requests)
  expect shows_in_order(leader.press(""), [
    "2 chosen requests don't fit. Press + to make room.",
    "1 dated or urgent request doesn't fit. Press + to make room.",
  ])

  expect shows_in_order(leader.press("+"), ["Cy's", "chosen", "1 chosen request doesn't fit."])
}

// Ann's and Cy's permissions ran out yesterday. Bo's holds, and Di's request is private.
pub fn with_expired() -> Leader {
  var requests = circle_of(quiet_ones("Ann Bo Cy Di"))
  for index in 0..3 {
    share(edit requests, index, "Words {index}", last_day: index % 2 - 1)
  }

  Leader(requests)
}

pub fn screen_after(requests: Circle, keys: Str) -> Text {
  var leader = Leader(requests)
  leader.press(keys)
}

pub const private_warning = "Private. Pray without sharing the details."

fn Leader.news_of(self, index: Size) -> Text {
  @state.circle.requests[index].news.map(entry => copy entry.words).join(", ")
}

pub fn shows_in_order(screen: Str, texts: [Str]) -> Bool {
  first = texts.first() else return true
  screen.cut_text(first) is (_, some(rest)) and shows_in_order(rest, texts[1..])
}

test "news is added for the person who is shown, in a sitting or on any tab of the list" {
  var leader = Leader(three())
  _ = leader.press("\rpp" + escape)
  hear(edit leader.state.circle, 2, "Went in")
  share(edit leader.state.circle, 2, "A friend")
  leader.today = day(1)
  _ = leader.press(each("\r", "l", "lc{right}", "lr{right}{right}", "la{right}{right}{right}"))
  standing = leader.state.circle.requests[2].standing

  card = leader.press("h Came home \r")
  expect shows_in_order(card, [
    "“A friend”",
    "A need of Cy's",
    "9 January 2027: Came home",
    "h news",
  ])
  expect not card.contains("Went in") and leader.state.circle.requests[2].standing == standing
  expect shows_in_order(leader.press("h"), [
    "News of Cy",
    "9 January 2027: Came home",
    "8 January 2027: Went in",
  ])
}

test "a blank line or Esc closes the news, and adds nothing" {
  var leader = Leader(three())
  _ = leader.press("\rh" + each("\r", "  \r", "\u{a0}\r", "Better" + escape))
  expect leader.state.dialog is none and leader.state.screen is :sitting(_)
  expect leader.state.circle == three()
}

test "all of 30 entries can be reached, and none hides that a request is private" {
  var leader = Leader(three())
  for number in 0..30 { hear(edit leader.state.circle, 0, "Entry {number}.") }
  expect shows_in_order(leader.press("\r"), ["Private", "Ann", "Entry 29."])
  for number in reverse 0..30 {
    screen = leader.press(if number == 29 { "h" } else { down })
    expect shows_in_order(screen, ["what you've heard", "Entry {number}.", "Esc cancel"])
  }

  _ = leader.press("\r")
  expect leader.state.circle.requests[0].news.size == 30
}

test "an entry that's taller than the screen can be read to its end" {
  var leader = Leader(three())
  words = List.filled_by(500, number => "<{number}>")
  for entry in ["Before", words.join(" "), "After"] { hear(edit leader.state.circle, 0, entry) }
  var seen = leader.press("\rh")
  for _ in 0..60 { seen.add(leader.press(down)) }
  expect words.all(word => seen.contains(word)) and seen.contains("Before")
}

test "news isn't taken for marks, and u doesn't take it back" {
  var leader = Leader(three())
  leader.today = day(5)
  expect shows_in_order(leader.press("\rphpass a cup\ru"), ["1 of 3", "Ann", "waiting 5 days"])
  var expected = three()
  hear(edit expected, 1, "pass a cup", on: 5)
  expect leader.state.circle == expected and leader.news_of(1) == "pass a cup"
}

test "any one entry of news can be removed, after confirming" {
  var leader = Leader(three())
  for words in ["One", "Two", "Three"] { hear(edit leader.state.circle, 1, words) }
  (steps, chosen, others) =
    each((0, "Three", "Two, One"), (1, "Two", "Three, One"), (2, "One", "Three, Two"))
  question = leader.press("l{down}hFour" + down.repeat(steps) + ctrl_x)
  expect shows_in_order(question, ["Remove this entry", chosen, "y remove it"])
  expect leader.press(escape).contains("News of Bo") and leader.news_of(1) == "Three, Two, One"
  expect leader.press(ctrl_x + "y").contains("News of Bo") and leader.news_of(1) == others

  // What was on the line is still there.
  _ = leader.press("\r")
  expect leader.news_of(1) == "Four, {others}"
}

test "the entry that's removed is the chosen one, even below one that's taller than the list" {
  var leader = Leader(three())
  for words in ["Short", "Long ".repeat(500)] { hear(edit leader.state.circle, 0, words) }
  _ = leader.press("\rh" + down.repeat(10) + ctrl_x + "y")
  expect leader.news_of(0) == "Long ".repeat(500)
  expect leader.press(ctrl_x + "y" + ctrl_x).contains("no news yet")
}

test "Tab and clicks leave the keys with the line for news" {
  var leader = Leader(three())
  hear(edit leader.state.circle, 0, "One")
  row = each(10..16)
  _ = leader.press("lh\t\x1b[<0;20;{row}M\x1b[<0;20;{row}mRoxy\r")
  expect leader.news_of(0) == "Roxy, One"
}

test "a search finds any entry of news" {
  var leader = Leader(three())
  for words in ["Biopsy clear", "Home"] { hear(edit leader.state.circle, 1, words) }
  found = leader.press("l/biopsy")
  expect found.contains("Active 1") and found.contains("A need of Bo's")
}

const one_follow_up = "1 request needs following up"

pub fn Leader.plan(self) -> Text { planned_names(@state.circle, @today) }

fn is_home_with_no_follow_up(screen: Str) -> Bool {
  screen.contains("The next sitting") and not screen.contains("following up")
}

// There's room for two, and Ann and an urgent Cy are prayed for on this day.
fn after_praying_for_cy(on: Int) -> Leader {
  var leader = Leader(with_room(2, [quiet("Ann"), quiet("Bo"), urgent("Cy")]))
  leader.today = day(on)
  expect leader.plan() == "Ann Cy"
  _ = leader.press("\rpp\r")
  leader
}

test "the first screen says when urgency has lapsed, and the place goes to a quiet need" {
  var leader = after_praying_for_cy(7)
  leader.today = day(14)
  expect is_home_with_no_follow_up(leader.press("")) and leader.plan() == "Bo Cy"
  leader.today = day(15)
  expect leader.press("").contains(one_follow_up) and leader.plan() == "Bo Ann"
}

test "urgency doesn't lapse by a turn on its first day, a skip or a turn that's undone" {
  var leader = after_praying_for_cy(0)
  leader.today = day(35)
  expect is_home_with_no_follow_up(leader.press("")) and leader.plan() == "Bo Cy"

  (marks, lapses) = each(("s", false), ("pu", false), ("cu", false), ("p", true), ("puc", true))
  home = leader.press("\rp{marks}" + escape)
  expect if lapses { home.contains(one_follow_up) } else { is_home_with_no_follow_up(home) }
}

test "urgency stays lapsed through an edit, news and a rest, until the box is ticked anew" {
  var leader = after_praying_for_cy(7)
  leader.today = day(15)
  for keys in ["l{down}{down}", "e\t!\r", "hBetter\r"] {
    expect leader.press(keys).contains("urgency has lapsed")
  }

  expect is_home_with_no_follow_up(leader.press("r" + escape))
  expect leader.press("l{right}{right}b" + escape).contains(one_follow_up)
  home = leader.press("l{down}{down}" + "e\t\t\t\t \r".repeat(2) + escape)
  expect is_home_with_no_follow_up(home) and leader.plan() == "Bo Cy"
}

test "y starts a lapsed urgency afresh, and n unticks it" {
  var leader = after_praying_for_cy(7)
  leader.today = day(15)
  expect leader.press("").contains("{one_follow_up}. Press o to ask.")
  expect shows_in_order(leader.press("o"), [
    "Is Cy's need still urgent?",
    "Private.",
    "A need of Cy's",
  ])

  (answer, planned) = each(("y", "Bo Cy"), ("n", "Bo Ann"))
  expect is_home_with_no_follow_up(leader.press(answer)) and leader.plan() == planned
  expect leader.state.circle.requests[2].details.is_urgent == (answer == "y")
  expect shows_in_order(leader.press("l/Cy"), ["A need of Cy's", "waiting 8 days"])
}

test "a past date is asked about until there's news from after it" {
  var leader = Leader(circle_of([dated("Bo", 3)]))
  leader.today = day(3)
  expect is_home_with_no_follow_up(leader.press("o"))
  _ = leader.press("lhWent in at nine\r" + escape)

  leader.today = day(4)
  expect leader.press("o").contains("How did it go for Bo?")
  expect shows_in_order(leader.press("c"), ["The next sitting", "1 call is", one_follow_up])
  home = leader.press("ohHome and walking\r")
  expect is_home_with_no_follow_up(home) and home.contains("1 call is")
  expect shows_in_order(leader.press("l"), ["waiting 4 days", "Home and walking"])
  expect shows_in_order(leader.press("h"), ["News of Bo", "Home and walking", "Went in at nine"])
  _ = leader.press(ctrl_x + "y" + escape)
  expect leader.press(escape).contains(one_follow_up)
}

// On day 15, Bo has a past date and a lapsed urgency. Ann has a past date, and a shorter wait.
pub fn with_two_follow_ups() -> Leader {
  var leader = Leader(circle_of([dated("Ann", 3), Details { ..dated("Bo", 3), is_urgent: true }]))
  for (on, marks) in [(1, "pp"), (2, "ps")] {
    leader.today = day(on)
    _ = leader.press("\r{marks}\r")
  }

  leader.today = day(15)
  leader
}

const about_bos_date = "How did it go for Bo?"
const about_bos_urgency = "Is Bo's need still urgent?"
const about_anns_date = "How did it go for Ann?"

test "the longest wait is followed up first, and a date before urgency" {
  var leader = with_two_follow_ups()
  expect leader.press("").contains("2 requests need following up. Press o to ask.")
  expect leader.press("o").contains(about_bos_date)
  expect leader.press("d").contains(about_bos_urgency)
  expect leader.press("n").contains(about_anns_date)
  expect is_home_with_no_follow_up(leader.press("e\t\t\t\x15{day(20)}\r"))
  expect leader.state.circle.requests.map(held => held.details) == [dated("Ann", 20), quiet("Bo")]

  leader.today = day(21)
  expect leader.press("").contains(one_follow_up) and leader.press("o").contains(about_anns_date)
}

test "a, c and s go on to the next request from either question, and nobody comes up twice" {
  var leader = with_two_follow_ups()
  answer = each("a", "c", "s")
  expect leader.press(each("o", "od") + answer).contains(about_anns_date)
  expect leader.press("s").contains(if answer == "a" { one_follow_up } else { "2 requests need" })
  standing = leader.state.circle.requests[1].standing
  expect (standing.status is :answered) == (answer == "a")
    and standing.needs_call == (answer == "c")
}

test "after e, w or h, a question stays just if it still applies" {
  var leader = with_two_follow_ups()
  (keys, question) = each(
    ("e\t!\r", about_bos_date),
    ("wA friend\r", about_bos_date),
    ("h\r", about_bos_date),
    ("hHome\x1b", about_bos_date),
    ("hHome\r", about_bos_urgency),
    ("e\t\t\t\x15\r", about_bos_urgency),
    ("e\t\t\t\x15\t \r", about_anns_date),
    ("dhHome\r", about_bos_urgency),
    ("dwA friend\r", about_bos_urgency),
    ("de\t\t\t\t \r", about_anns_date),
    ("hHome\rh\x18y\r", about_bos_urgency),
  )

  expect leader.press("o" + keys).contains(question) and leader.state.dialog is none
}

test "one question's answers do nothing at the other, and Esc leaves the rest for later" {
  var leader = with_two_follow_ups()
  (opening, others, question) =
    each(("o", "yn", about_bos_date), ("ohHome\r", "d", about_bos_urgency))
  _ = leader.press(opening)
  before = copy leader.state.circle
  expect leader.press(others).contains(question)
  expect leader.press(escape).contains("2 requests need") and leader.state.circle == before
}

// Finds an active request on the list, types the keys there, and goes back to the first screen.
fn Leader.on_list(edit self, who: Str, keys: Str) -> Text {
  for typed in ["l/{who}'s\r{keys}", escape] { _ = @press(typed) }
  @press(escape)
}

fn Leader.chosen(self) -> Text {
  names(@state.circle.requests.filter(held => held.standing.is_chosen))
}

// Returns what the first row about this person says at the right.
pub fn remark_on(screen: Str, who: Str) -> Text {
  (_, some(rest)) = screen.cut_text("A need of {who}'s") else panic("{who} isn't shown")
  rest.lines()[0].trim()
}

test "i gives a request a place before dated and urgent ones, and i again takes that back" {
  var leader =
    Leader(with_room(3, [quiet("Ann"), quiet("Bo"), urgent("Cy"), dated("Di", 2), quiet("Ed")]))
  before = copy leader.state.circle
  expect leader.plan() == "Ann Di Cy"

  list = leader.press("l" + down.repeat(4) + "i")
  expect remark_on(list, "Ed") == "chosen" and list.contains("chosen for the next sitting")
  home = leader.press(escape)
  expect leader.plan() == "Ann Ed Di" and remark_on(home, "Ed") == "chosen"
  expect home.contains("1 dated or urgent request doesn't fit")
  expect shows_in_order(leader.press("\rs"), ["2 of 3", "chosen", "chosen for the next sitting"])
  _ = leader.press(escape)

  expect not leader.on_list("Ed", "i").contains("chosen")
  expect leader.plan() == "Ann Di Cy" and leader.state.circle == before
}

test "a skip or stopping early leaves a request chosen, and a turn doesn't" {
  var leader = Leader(with_room(3, quiet_ones("Ann Bo Cy Di Ed")))
  for who in ["Ed", "Di"] { _ = leader.on_list(who, "i") }
  expect leader.plan() == "Ann Di Ed"

  leader.today = day(7)
  _ = leader.press("\rpp" + each("s\r", escape))
  expect leader.plan() == "Bo Ed Cy" and leader.chosen() == "Ed"
  expect leader.press("l/Ed's\r").contains("waiting 7 days · chosen for the next sitting")
}

test "u restores the choice with the mark that it takes back" {
  var leader = Leader(with_room(2, quiet_ones("Ann Bo Cy")))
  _ = leader.on_list("Cy", "i")
  (undo, planned, chosen) = each(("u", "Ann Cy", "Cy"), ("", "Ann Bo", ""))
  _ = leader.press("\rs" + each("p", "c", "a", "r") + undo + escape)
  expect leader.plan() == planned and leader.chosen() == chosen
}

test "of too many chosen requests, the longest waits go in, and the others stay chosen" {
  var leader = Leader(with_room(2, quiet_ones("Ann Bo Cy") + [urgent("Di")]))
  for who in ["Di", "Cy", "Ann"] { _ = leader.on_list(who, "i") }
  home = leader.press("")
  expect leader.plan() == "Ann Cy"
  expect remark_on(home, "Ann") == "waited longest" and remark_on(home, "Cy") == "chosen"
  expect home.contains("1 chosen request doesn't fit") and home.count("Press") == 1
  expect remark_on(leader.press("l"), "Ann") == "chosen"
  _ = leader.press(escape)

  (keys, planned, chosen) = each(("+", "Ann Cy Di", "Ann Cy Di"), ("\rpp\r", "Bo Di", "Di"))
  expect not leader.press(keys).contains("Press")
  expect leader.plan() == planned and leader.chosen() == chosen
}

test "a choice counts after a turn today, and ends for good at a rest or an answer" {
  var leader = Leader(with_room(2, quiet_ones("Ann Bo Cy Di")))
  leader.today = day(7)
  _ = leader.press("\rpp\r")
  _ = leader.on_list("Bo", "i")
  expect leader.plan() == "Cy Bo"
  leader.today = day(14)
  expect leader.plan() == "Cy Bo"

  (mark, tabs) = each(("r", 2), ("a", 3))
  shelved = leader.press("l" + down.repeat(3) + mark + right.repeat(tabs))
  expect shelved.contains("b bring back") and not shelved.contains(" i ")
  before = copy leader.state.circle
  expect leader.press("i") == shelved and leader.state.circle == before
  _ = leader.press("b")
  expect leader.plan() == "Cy Di" and leader.chosen() == ""
}

test "i is offered for private and expired requests, and on the calls while they're active" {
  var leader = with_expired()
  for who in ["Ann", "Di"] { _ = leader.on_list(who, "ci") }
  expect leader.chosen() == "Ann Di"
  expect remark_on(leader.press("c"), "Di") == "chosen"
  expect leader.press("i").contains("i choose for next sitting") and leader.chosen() == "Di"
  expect not leader.press("ri").contains(" i ") and leader.chosen() == "Di"
}

test "of a follow-up's answers, only a ends a choice" {
  var leader = with_two_follow_ups()
  _ = leader.on_list("Bo", "i")
  keys = each("a", "c", "s", "dy", "dn", "hHome\r", "wA friend\r")
  expect leader.press("o").contains("chosen for the next sitting")
  _ = leader.press(keys)
  expect leader.chosen() == if keys == "a" { "" } else { "Bo" }
}

// Picks one of the keys or clicks that the screen listens for, other than quitting.
fn Leader.pick(self, choice: Size) -> tui.Event {
  events = @session.active_events().filter(event => event is not :key(:char('q'), _))
  events[choice % events.size]
}

fn shows_a_field(state: App) -> Bool {
  state.dialog is some(:details(_, _) | :sharing(_, _) | :news(_, _))
    or (state.screen is :list(shown) and shown.is_typing_query)
}

// Sends the event, and checks the waits, the permissions, the sheet and any new sitting.
fn Leader.send_checked(edit self, event: tui.Event, edit record: Minutes) {
  was = copy @state
  @session.send_event(event)
  _ = @press("")
  if event is :key(pressed, _) { record.note(pressed, was, @state, @today) }
  record.check(was, @state, @today)

  // While the screen invites typing, no letter is a command.
  if shows_a_field(was) and event is :key(:char(_), :plain) { expect @state.circle == was.circle }

  requests = @state.circle.requests
  expect not sheet.text(@state.circle, @today).contains("A need")
  expect Set.of(requests.map(held => held.standing.ticket)).size == requests.size
}

test "whatever is pressed, at any size, the circle agrees with the minutes" (
  choices: List<u8>,
  columns: u8,
  rows: u8,
) {
  var leader = with_expired()
  var record = Minutes(leader.state.circle.requests)
  leader.session.resize((columns % 100 + 1, rows % 30 + 1))
  _ = leader.press("")
  for choice in choices.first_items(100) {
    if choice % 16 == 15 { leader.today = day(choice) }
    leader.send_checked(leader.pick(choice), edit record)
  }
}

// Single random keys seldom fill in a form, or land on a permission's last day. So this types whole
// fields, and moves the date by a day or so, sometimes backward.
test "over months of use, the circle agrees with the minutes" {
  var rng = random.new(each(0..20)), leader = with_expired(), day_number = 0
  var record = Minutes(leader.state.circle.requests)
  leader.state.circle.places = 3
  _ = leader.press("")
  for step in 0..500 {
    if rng.below(8) == 0 { day_number += [1, 1, 1, 2, -1, 14][rng.below(6)] }
    leader.today = day(day_number)

    if rng.below(2) == 0 and leader.state.dialog is some(:details(_, _) | :sharing(_, _)) {
      typed = match leader.session.focused_name() else "" {
        "Who" | "Need" => "A need\t"
        "Wording" => if rng.below(4) == 0 { "" } else { "Words {step}\t" }
        "Date" | "Last day" => "{day(day_number + rng.below(5) - 1)}\t"
        else => " \t"
      }

      _ = leader.press("\x15" + typed)
    } else {
      leader.send_checked(leader.pick(rng.below(1000)), edit record)
    }
  }
}

// In each round, the date moves by one of `day_steps`, and the leader types an errand's keys and
// goes back to the first screen.
fn check_errands(
  circle: Circle,
  seed: Int,
  rounds: Int,
  day_steps: [Int],
  pick_errand: fn(edit random.Rng, Int) -> Text,
) {
  var rng = random.new(seed), leader = Leader(circle), day_number = 0
  var record = Minutes(circle.requests)
  for _ in 0..rounds {
    day_number += day_steps[rng.below(day_steps.size)]
    leader.today = day(day_number)
    for typed in (pick_errand(edit rng, day_number) + escape + escape).chars {
      leader.send_checked(event_for(typed), edit record)
    }
  }
}

// Single random keys seldom let urgency lapse, so this strings together whole errands.
test "over months of follow-ups, the circle agrees with the minutes" {
  var requests = with_room(3, [
    urgent("Ann"),
    dated("Bo", 3),
    quiet("Cy"),
    Details { ..dated("Di", 20), is_urgent: true },
  ])
  share(edit requests, 0, "Words 0", last_day: 30)
  toggle = "e\t\t\t\t \r"
  check_errands(
    requests,
    seed: each(0..20),
    rounds: 60,
    day_steps: [0, 1, 1, 7, 7, 14, -8],
    (edit rng, day_number) => {
      errands: List<Text> = [
        "\rppp",
        "\rpsc",
        "\rppu",
        "\rp{toggle}u",
        "\rphA need\ru",
        "\rr",
        "oy",
        "osy",
        "on",
        "ocd",
        "ohA need\ry",
        "l{toggle}",
        "lh{ctrl_x}y",
        "le\t\t\t\x15{day(day_number + 1)}\r",
      ]

      errands[rng.below(errands.size)]
    },
  )
}

// Single random keys seldom choose a request and then reach it in a sitting.
test "over months of choices, the circle agrees with the minutes" {
  var requests = with_room(3, [urgent("Ann"), dated("Bo", 3)] + quiet_ones("Cy Di Ed Flo"))
  share(edit requests, 2, "Words 2", last_day: 30)
  check_errands(
    requests,
    seed: each(0..10),
    rounds: 40,
    day_steps: [0, 1, 7, 7, 28, -8],
    (edit rng, _) => {
      row = "l" + "↓".repeat(rng.below(6))
      errands: List<Text> = [
        "\rppp",
        "\rssc",
        "\rspauu",
        "\rsr",
        "\rsce!\ru",
        "oa",
        "fy",
        "{row}c",
        "{row}r",
        "{row}a",
        "{row}xy{escape}nGus\tA need\r",
        "l→i",
        "l→→ib",
        "l→→→ib",
      ]

      "{row}i{escape}{errands[rng.below(errands.size)]}"
    },
  )
}

fn event_for(typed: Char) -> tui.Event {
  match typed {
    '\r' => :key(:enter, :plain)
    '\t' => :key(:tab, :plain)
    '\x1b' => :key(:escape, :plain)
    '\x15' => :key(:char('u'), :ctrl)
    '\x18' => :key(:char('x'), :ctrl)
    '↓' => :key(:down, :plain)
    '→' => :key(:right, :plain)
    else => :key(:char(typed), :plain)
  }
}

test "if the clock is set back during a follow-up, e and h go on, and w keeps the question" {
  var leader = Leader(circle_of([dated("Bo", -1)]))
  (opening, stays) = each(("e", false), ("h", false), ("w", true))
  _ = leader.press("o" + opening)
  leader.today = day(-1)
  expect leader.press("\r").contains(if stays { about_bos_date } else { "The next sitting" })
}
