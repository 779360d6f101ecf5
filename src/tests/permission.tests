// Recording each person's wishes, and asking again when a permission has run out.
import time { Date }
import server/scenarios { read_file, run_command, wait }
import /src/circle { Circle }
import /src/main { launch, on_machine, press, quit, requests_path, screen, write_ann_and_bo }
import /src/samples { circle_of, day, quiet_ones, share, three }
import /src/sheet
import /src/view { Leader, escape, with_expired, with_two_follow_ups }

test "a new request is private unless wording is entered for it" {
  var leader = Leader(Circle())
  expect leader.press("nAnn\tWork\r").contains("What may be shared for Ann?")
  _ = leader.press(each("\r", escape, "A friend" + escape))
  expect leader.press("\r").contains("Private.")
}

test "a card says what may be shared, until that runs out" {
  var leader = Leader(Circle())
  screen = leader.press("nAnn\tWork\rA friend needs work\t2027-01-10\r\r")
  expect screen.contains("until 10 January 2027") and screen.contains("“A friend needs work”")
  leader.today = day(3)
  expect leader.press("").contains("Permission has run out")
}

test "wishes can be changed during a sitting, which then goes on" {
  var leader = Leader(three())
  shared = leader.press("\rpwpraise\r")
  expect shared.contains("2 of 3") and shared.contains("“praise”")
  expect leader.press("w\x15\r").contains("Private.")
}

test "undoing a mark doesn't bring back a permission that was withdrawn since" {
  var leader = Leader(Circle())
  _ = leader.press("nAnn\tWork\rA friend\r\rp")
  leader.state.circle.set_permission(0, none)
  expect leader.press("u").contains("Private.")
}

// Cy is first in line and third to be added, so a mix-up of the two would reach Ann.
test "each screen records wishes for the person that it shows" {
  var leader = with_expired()
  for index in 0..2 { leader.state.circle.mark(index, :prayed, day(0)) }

  // These lead to Cy at the question about permission, in a sitting and on the list.
  card = leader.press(each("fs", "\r", "l"))
  expect card.contains("“Words 2”")
  expect leader.press("w").contains("What may be shared for Cy?")
  _ = leader.press("\x15New words\t\x15\r")
  wordings = leader.state.circle.requests.filter_map(held => held.permission?.wording)
  expect wordings.join(", ") == "Words 0, Words 1, New words"
}

test "looking at an expired wording, or mending it, doesn't put it back on the sheet" {
  var leader = with_expired()
  form = leader.press("{each("\r", "l")}w{each("", ".")}\r")
  expect not sheet.text(leader.state.circle, day(0)).contains("Words 0")
  expect form.contains("That day has passed")

  // Once Ann has been asked, the leader clears the day or types another.
  expect leader.press("\t\x15\r").contains("May be shared until 8 April 2027")
}

test "w in a follow-up doesn't revive a permission that has run out" {
  var leader = with_two_follow_ups()
  share(edit leader.state.circle, 1, "Bo's job", last_day: 14)
  expect leader.press("ow\r").contains("That day has passed")
}

test "what's typed as the circle opens isn't taken for anyone's answer" with scenarios {
  on_machine(() => {
    write_ann_and_bo(-1, -1)
    before = read_file(requests_path)
    program = launch()
    opening = screen(program)
    program.type_text("nMary")
    wait(1s)
    expect read_file(requests_path) == before
    expect opening.contains("The next sitting")
    expect opening.contains("2 requests are off the sheet until there's fresh permission")
    expect screen(program).contains("New request") and screen(program).contains("Who       Mary")

    program.type_text("\x1b")
    wait(1s)
    quit(program)
    expect read_file(requests_path) == before
    expect run_command("circle --sheet").stdout
      .contains("There are no requests to take home today.")
  })
}

test "f asks about each permission that has run out" {
  var leader = with_expired()
  expect leader.press(each("f", "tf")).contains("Ask Ann")
  expect leader.press("y").contains("Ask Cy")
  expect not leader.press("n").contains("fresh permission")

  page = leader.press("t")
  expect page.contains("Words 0") and page.contains("Words 1") and not page.contains("Words 2")
  expect leader.state.circle.requests[0].permission?.last_day == day(90)
}

test "fresh permission can be for new words" {
  var leader = with_expired()
  expect leader.press("fw\x15Fewer words\r").contains("Ask Cy")
  _ = leader.press(escape)
  page = leader.press("t")
  expect page.contains("Fewer words") and not page.contains("Words 0")
}

test "saving the form answers a question about permission, and Esc leaves it standing" {
  var leader = Leader(circle_of(quiet_ones("Ann Bo")))
  for index, wording in ["Ann knee", "Bo job"] {
    share(edit leader.state.circle, index, wording, last_day: -1)
  }

  expect leader.press("tfw" + escape).contains("Ask Ann")
  expect leader.press("w\x15\r").contains("Ask Bo")
  home = leader.press("w\r")
  expect home.contains("The next sitting") and not home.contains("permission")
  expect leader.state.circle.requests[0].permission is none
  expect leader.state.circle.requests[1].permission?.last_day == Date.of(2027, 4, 8)
  expect sheet.text(leader.state.circle, day(0)).ends_with("2027\n\n* Bo job\n")
}

test "someone who hasn't answered stays off the sheet, and keeps their place in line" {
  var leader = with_expired()
  _ = leader.press("fw" + escape)
  expect leader.press("cs").contains("2 requests are off the sheet")
  expect not leader.press("t").contains("Words 0")
  expect leader.press("f").contains("Ask Ann")
  standing = leader.state.circle.requests[0].standing
  expect standing.needs_call and standing.ticket == 0
}

test "the answers that are given after f reach the sheet" with scenarios {
  on_machine(() => {
    write_ann_and_bo(-1, -1)
    program = launch()
    press(program, "f", "Ask Ann")
    press(program, "y", "Ask Bo")
    press(program, "n", "The next sitting")
    expect not screen(program).contains("fresh permission")
    quit(program)
    expect run_command("circle --sheet").stdout.ends_with("2027\n\n* Ann's knee\n")
  })
}
