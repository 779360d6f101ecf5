// Choosing a request for the next sitting.
import server/scenarios { HostProcess, power_loss, run_command, write_file }
import /src/main {
  first_day, launch, older_circle, on_machine, press, quit, requests_path, saved_circle,
  saved_sheet, screen, write_circle,
}
import /src/samples { about, dated, day, names, quiet, quiet_ones, share, urgent, with_room }
import /src/view {
  Leader, down, escape, remark_on, right, shows_in_order, with_expired, with_two_follow_ups,
}

fn Leader.chosen(self) -> Text {
  names(@state.circle.requests.filter(held => held.standing.is_chosen))
}

// Returns the first screen's rows about requests, each as its name and its remark.
fn plan_rows(program: HostProcess) -> Text {
  rows = screen(program).lines().filter(row => row.contains("A need of"))
  rows.map(row => "{row[..22].trim()}: {row[57..].trim()}").join(", ")
}

test "i gives a request a place before dated and urgent ones, and i again takes that back" {
  var leader =
    Leader(with_room(3, [quiet("Ann"), quiet("Bo"), urgent("Cy"), dated("Di", 2), quiet("Ed")]))
  before = copy leader.state.circle
  expect leader.plan() == "Ann Di Cy"

  list = leader.press("l" + down.repeat(4) + "i")
  expect remark_on(list, "Ed") == "chosen" and list.contains("chosen for the next sitting")
  home = leader.press(escape)
  expect leader.plan() == "Ann Ed Di" and remark_on(home, "Ed") == "chosen"
  expect home.contains("1 dated or urgent request doesn't fit")
  expect shows_in_order(leader.press("\rs"), ["2 of 3", "chosen", "chosen for the next sitting"])
  _ = leader.press(escape)

  expect not leader.on_list("Ed", "i").contains("chosen")
  expect leader.plan() == "Ann Di Cy" and leader.state.circle == before
}

test "i is offered for private and expired requests, and on the calls while they're active" {
  var leader = with_expired()
  for who in ["Ann", "Di"] { _ = leader.on_list(who, "ci") }
  expect leader.chosen() == "Ann Di"
  expect remark_on(leader.press("c"), "Di") == "chosen"
  expect leader.press("i").contains("i choose for next sitting") and leader.chosen() == "Di"
  expect not leader.press("ri").contains(" i ") and leader.chosen() == "Di"
}

test "of too many chosen requests, the longest waits go in, and the others stay chosen" {
  var leader = Leader(with_room(2, quiet_ones("Ann Bo Cy") + [urgent("Di")]))
  for who in ["Di", "Cy", "Ann"] { _ = leader.on_list(who, "i") }
  home = leader.press("")
  expect leader.plan() == "Ann Cy"
  expect remark_on(home, "Ann") == "waited longest" and remark_on(home, "Cy") == "chosen"
  expect home.contains("1 chosen request doesn't fit") and home.count("Press") == 1
  expect remark_on(leader.press("l"), "Ann") == "chosen"
  _ = leader.press(escape)

  (keys, planned, chosen) = each(("+", "Ann Cy Di", "Ann Cy Di"), ("\rpp\r", "Bo Di", "Di"))
  expect not leader.press(keys).contains("Press")
  expect leader.plan() == planned and leader.chosen() == chosen
}

test "the home screen counts the chosen requests that don't fit apart from the urgent ones" {
  var circle = with_room(1, [quiet("Ann"), urgent("Bo"), quiet("Cy"), urgent("Di")])
  for index in 2..4 { circle.set_chosen(index, true) }
  var leader = Leader(circle)
  expect shows_in_order(leader.press(""), [
    "2 chosen requests don't fit. Press + to make room.",
    "1 dated or urgent request doesn't fit. Press + to make room.",
  ])

  expect shows_in_order(leader.press("+"), ["Cy's", "chosen", "1 chosen request doesn't fit."])
}

test "a skip or stopping early leaves a request chosen, and a turn doesn't" {
  var leader = Leader(with_room(3, quiet_ones("Ann Bo Cy Di Ed")))
  for who in ["Ed", "Di"] { _ = leader.on_list(who, "i") }
  expect leader.plan() == "Ann Di Ed"

  leader.today = day(7)
  _ = leader.press("\rpp" + each("s\r", escape))
  expect leader.plan() == "Bo Ed Cy" and leader.chosen() == "Ed"
  expect leader.press("l/Ed's\r").contains("waiting 7 days · chosen for the next sitting")
}

test "u restores the choice with the mark that it takes back" {
  var leader = Leader(with_room(2, quiet_ones("Ann Bo Cy")))
  _ = leader.on_list("Cy", "i")
  (undo, planned, chosen) = each(("u", "Ann Cy", "Cy"), ("", "Ann Bo", ""))
  _ = leader.press("\rs" + each("p", "c", "a", "r") + undo + escape)
  expect leader.plan() == planned and leader.chosen() == chosen
}

test "a choice counts after a turn today, and ends for good at a rest or an answer" {
  var leader = Leader(with_room(2, quiet_ones("Ann Bo Cy Di")))
  leader.today = day(7)
  _ = leader.press("\rpp\r")
  _ = leader.on_list("Bo", "i")
  expect leader.plan() == "Cy Bo"
  leader.today = day(14)
  expect leader.plan() == "Cy Bo"

  (mark, tabs) = each(("r", 2), ("a", 3))
  shelved = leader.press("l" + down.repeat(3) + mark + right.repeat(tabs))
  expect shelved.contains("b bring back") and not shelved.contains(" i ")
  before = copy leader.state.circle
  expect leader.press("i") == shelved and leader.state.circle == before
  _ = leader.press("b")
  expect leader.plan() == "Cy Di" and leader.chosen() == ""
}

test "of a follow-up's answers, only a ends a choice" {
  var leader = with_two_follow_ups()
  _ = leader.on_list("Bo", "i")
  keys = each("a", "c", "s", "dy", "dn", "hHome\r", "wA friend\r")
  expect leader.press("o").contains("chosen for the next sitting")
  _ = leader.press(keys)
  expect leader.chosen() == if keys == "a" { "" } else { "Bo" }
}

test "a choice is still there after an edit, and at the next opening" with scenarios {
  var circle =
    with_room(3, [quiet("Ann"), quiet("Bo"), urgent("Cy"), dated("Di", first_day + 2), quiet("Ed")])
  with_ed = "Ann: waited longest, Ed: chosen, Di: event in 2 days"

  on_machine(() => {
    write_circle(circle)
    first = launch()
    press(first, "l\x1b[B\x1b[B\x1b[B\x1b[Bie\t knee\r", "chosen for the next sitting")
    press(first, "\x1b", "1 dated or urgent request doesn't fit")
    expect plan_rows(first) == with_ed
    if each(true, false) { quit(first) } else { power_loss() }

    second = launch()
    expect plan_rows(second) == with_ed
    expect screen(second).contains("1 dated or urgent request doesn't fit")
    press(second, "l\x1b[B\x1b[B\x1b[B\x1b[B", "chosen for the next sitting")
    expect screen(second).contains("Ed's knee") and screen(second).count("chosen") == 2
    press(second, "i\x1b", "The next sitting")
    expect plan_rows(second) == "Ann: waited longest, Di: event in 2 days, Cy: urgent"
  })
}

test "an older circle opens with nobody chosen" with scenarios {
  on_machine(() => {
    write_file(requests_path, older_circle)
    program = launch()
    press(program, "l", "A friend")
    expect not screen(program).contains("chosen")
    expect saved_circle().requests.map(held => held.standing.is_chosen) == [false]
  })
}

test "choosing a private request puts nothing on any sheet" with scenarios {
  var circle = with_room(4, [
    about("Ann", "Health"),
    quiet("Bo"),
    about("Cy", "Health"),
    quiet("Di"),
    quiet("Ed"),
  ])
  share(edit circle, 0, "Ann's knee")
  just_ann = "For your prayers\n1 March 2027\n\n* Ann's knee\n"

  on_machine(() => {
    write_circle(circle)
    program = launch()
    press(program, "l/Ed's\ri", "chosen for the next sitting")
    (above_card, _) = screen(program).cut_text("Private.")
    expect above_card.lines().last_items(2)[0].contains("───")
      and not above_card.contains("next sit")
    press(program, "\x1b", "Esc back")
    press(program, "\x1b", "The next sitting")
    expect plan_rows(program)
      == "Ann: waited longest, Cy: waiting 52 days, Ed: chosen, Bo: waiting 52 days"

    press(program, "tp", "Ready to print")
    preview = screen(program)
    expect preview.contains("* Ann's knee") and preview.count("*") == 1
    expect saved_sheet() == just_ann
    press(program, "\x1b", "The next sitting")
    quit(program)
    expect run_command("circle --sheet").stdout == just_ann
  })
}
