// When urgency lapses, and the questions about that and about past dates.
import server/scenarios { move_clock, power_loss, run_command, write_file }
import /src/main {
  first_day, launch, older_circle, on_machine, press, quit, requests_path, saved_circle, screen,
  whole_disk,
}
import /src/request { Urgency }
import /src/samples { circle_of, dated, day, quiet, urgent, with_room }
import /src/view { Leader, ctrl_x, down, escape, right, shows_in_order, with_two_follow_ups }

const one_follow_up = "1 request needs following up"
const about_bos_date = "How did it go for Bo?"
const about_bos_urgency = "Is Bo's need still urgent?"
const about_anns_date = "How did it go for Ann?"

fn is_home_with_no_follow_up(screen: Str) -> Bool {
  screen.contains("The next sitting") and not screen.contains("following up")
}

// There's room for two, and Ann and an urgent Cy are prayed for on this day.
fn after_praying_for_cy(on: Int) -> Leader {
  var leader = Leader(with_room(2, [quiet("Ann"), quiet("Bo"), urgent("Cy")]))
  leader.today = day(on)
  expect leader.plan() == "Ann Cy"
  _ = leader.press("\rpp\r")
  leader
}

test "the first screen says when urgency has lapsed, and the place goes to a quiet need" {
  var leader = after_praying_for_cy(7)
  leader.today = day(14)
  expect is_home_with_no_follow_up(leader.press("")) and leader.plan() == "Bo Cy"
  leader.today = day(15)
  expect leader.press("").contains(one_follow_up) and leader.plan() == "Bo Ann"
}

test "urgency doesn't lapse by a turn on its first day, a skip or a turn that's undone" {
  var leader = after_praying_for_cy(0)
  leader.today = day(35)
  expect is_home_with_no_follow_up(leader.press("")) and leader.plan() == "Bo Cy"

  (marks, lapses) = each(("s", false), ("pu", false), ("cu", false), ("p", true), ("puc", true))
  home = leader.press("\rp{marks}" + escape)
  expect if lapses { home.contains(one_follow_up) } else { is_home_with_no_follow_up(home) }
}

test "urgency stays lapsed through an edit, news and a rest, until the box is ticked anew" {
  var leader = after_praying_for_cy(7)
  leader.today = day(15)
  for keys in ["l{down}{down}", "e\t!\r", "hBetter\r"] {
    expect leader.press(keys).contains("urgency has lapsed")
  }

  expect is_home_with_no_follow_up(leader.press("r" + escape))
  expect leader.press("l{right}{right}b" + escape).contains(one_follow_up)
  home = leader.press("l{down}{down}" + "e\t\t\t\t \r".repeat(2) + escape)
  expect is_home_with_no_follow_up(home) and leader.plan() == "Bo Cy"
}

test "an older circle's urgency starts on the day that it's first opened" with scenarios {
  on_machine(() => {
    write_file(requests_path, older_circle)
    before = whole_disk()
    expect run_command("circle --sheet").stdout.ends_with("* A friend\n")
    expect run_command("circle").stderr.contains("can't use the terminal")
    expect whole_disk() == before

    var cy = copy saved_circle().requests[0]
    first = launch()
    expect not screen(first).contains("following up")
    if each(true, false) { quit(first) } else { power_loss() }
    cy.standing.urgency = Urgency { since: day(first_day) }
    expect saved_circle().requests == [cy] and saved_circle().places == 3

    move_clock(24h * 7)
    second = launch()
    press(second, "\rp\rl", "waiting since today · urgent ·")
    move_clock(24h * 7)
    press(second, "", "waiting 7 days · urgent ·")
    press(second, "\x1b", "The next sitting")
    expect not screen(second).contains("following up")
    move_clock(24h)
    press(second, "", "1 request needs following up")
    press(second, "o", "waiting 8 days · urgency has lapsed")
  })
}

test "y starts a lapsed urgency afresh, and n unticks it" {
  var leader = after_praying_for_cy(7)
  leader.today = day(15)
  expect leader.press("").contains("{one_follow_up}. Press o to ask.")
  expect shows_in_order(leader.press("o"), [
    "Is Cy's need still urgent?",
    "Private.",
    "A need of Cy's",
  ])

  (answer, planned) = each(("y", "Bo Cy"), ("n", "Bo Ann"))
  expect is_home_with_no_follow_up(leader.press(answer)) and leader.plan() == planned
  expect leader.state.circle.requests[2].details.is_urgent == (answer == "y")
  expect shows_in_order(leader.press("l/Cy"), ["A need of Cy's", "waiting 8 days"])
}

test "a past date is asked about until there's news from after it" {
  var leader = Leader(circle_of([dated("Bo", 3)]))
  leader.today = day(3)
  expect is_home_with_no_follow_up(leader.press("o"))
  _ = leader.press("lhWent in at nine\r" + escape)

  leader.today = day(4)
  expect leader.press("o").contains("How did it go for Bo?")
  expect shows_in_order(leader.press("c"), ["The next sitting", "1 call is", one_follow_up])
  home = leader.press("ohHome and walking\r")
  expect is_home_with_no_follow_up(home) and home.contains("1 call is")
  expect shows_in_order(leader.press("l"), ["waiting 4 days", "Home and walking"])
  expect shows_in_order(leader.press("h"), ["News of Bo", "Home and walking", "Went in at nine"])
  _ = leader.press(ctrl_x + "y" + escape)
  expect leader.press(escape).contains(one_follow_up)
}

test "the longest wait is followed up first, and a date before urgency" {
  var leader = with_two_follow_ups()
  expect leader.press("").contains("2 requests need following up. Press o to ask.")
  expect leader.press("o").contains(about_bos_date)
  expect leader.press("d").contains(about_bos_urgency)
  expect leader.press("n").contains(about_anns_date)
  expect is_home_with_no_follow_up(leader.press("e\t\t\t\x15{day(20)}\r"))
  expect leader.state.circle.requests.map(held => held.details) == [dated("Ann", 20), quiet("Bo")]

  leader.today = day(21)
  expect leader.press("").contains(one_follow_up) and leader.press("o").contains(about_anns_date)
}

test "a, c and s go on to the next request from either question, and nobody comes up twice" {
  var leader = with_two_follow_ups()
  answer = each("a", "c", "s")
  expect leader.press(each("o", "od") + answer).contains(about_anns_date)
  expect leader.press("s").contains(if answer == "a" { one_follow_up } else { "2 requests need" })
  standing = leader.state.circle.requests[1].standing
  expect (standing.status is :answered) == (answer == "a")
    and standing.needs_call == (answer == "c")
}

test "after e, w or h, a question stays just if it still applies" {
  var leader = with_two_follow_ups()
  (keys, question) = each(
    ("e\t!\r", about_bos_date),
    ("wA friend\r", about_bos_date),
    ("h\r", about_bos_date),
    ("hHome\x1b", about_bos_date),
    ("hHome\r", about_bos_urgency),
    ("e\t\t\t\x15\r", about_bos_urgency),
    ("e\t\t\t\x15\t \r", about_anns_date),
    ("dhHome\r", about_bos_urgency),
    ("dwA friend\r", about_bos_urgency),
    ("de\t\t\t\t \r", about_anns_date),
    ("hHome\rh\x18y\r", about_bos_urgency),
  )

  expect leader.press("o" + keys).contains(question) and leader.state.dialog is none
}

test "if the clock is set back during a follow-up, e and h go on, and w keeps the question" {
  var leader = Leader(circle_of([dated("Bo", -1)]))
  (opening, stays) = each(("e", false), ("h", false), ("w", true))
  _ = leader.press("o" + opening)
  leader.today = day(-1)
  expect leader.press("\r").contains(if stays { about_bos_date } else { "The next sitting" })
}

test "one question's answers do nothing at the other, and Esc leaves the rest for later" {
  var leader = with_two_follow_ups()
  (opening, others, question) =
    each(("o", "yn", about_bos_date), ("ohHome\r", "d", about_bos_urgency))
  _ = leader.press(opening)
  before = copy leader.state.circle
  expect leader.press(others).contains(question)
  expect leader.press(escape).contains("2 requests need") and leader.state.circle == before
}
