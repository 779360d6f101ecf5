// Adding, reading and removing news, which changes nothing else and is never printed.
import server/scenarios { run_command }
import /src/main {
  first_day, launch, on_machine, press, quit, saved_circle, saved_sheet, screen, write_ann_and_bo,
  write_circle,
}
import /src/request { News }
import /src/samples { circle_of, dated, day, hear, share, three, urgent }
import /src/view { Leader, ctrl_x, down, escape, right, shows_in_order }

fn Leader.news_of(self, index: Size) -> Text {
  @state.circle.requests[index].news.map(entry => copy entry.words).join(", ")
}

test "news is added for the person who is shown, in a sitting or on any tab of the list" {
  var leader = Leader(three())
  _ = leader.press("\rpp" + escape)
  hear(edit leader.state.circle, 2, "Went in")
  share(edit leader.state.circle, 2, "A friend")
  leader.today = day(1)
  _ = leader.press(each("\r", "l", "lc{right}", "lr{right}{right}", "la{right}{right}{right}"))
  standing = leader.state.circle.requests[2].standing

  card = leader.press("h Came home \r")
  expect shows_in_order(card, [
    "“A friend”",
    "A need of Cy's",
    "9 January 2027: Came home",
    "h news",
  ])
  expect not card.contains("Went in") and leader.state.circle.requests[2].standing == standing
  expect shows_in_order(leader.press("h"), [
    "News of Cy",
    "9 January 2027: Came home",
    "8 January 2027: Went in",
  ])
}

test "a blank line or Esc closes the news, and adds nothing" {
  var leader = Leader(three())
  _ = leader.press("\rh" + each("\r", "  \r", "\u{a0}\r", "Better" + escape))
  expect leader.state.dialog is none and leader.state.screen is :sitting(_)
  expect leader.state.circle == three()
}

test "news isn't taken for marks, and u doesn't take it back" {
  var leader = Leader(three())
  leader.today = day(5)
  expect shows_in_order(leader.press("\rphpass a cup\ru"), ["1 of 3", "Ann", "waiting 5 days"])
  var expected = three()
  hear(edit expected, 1, "pass a cup", on: 5)
  expect leader.state.circle == expected and leader.news_of(1) == "pass a cup"
}

test "news that was added before an undo is there at the next opening" with scenarios {
  on_machine(() => {
    write_ann_and_bo()
    var expected = saved_circle()
    program = launch()
    press(program, "\rphpass a cup\r", "2027: pass a cup")
    press(program, "u", "1 of 2")
    press(program, "\x1b", "The next sitting")
    quit(program)

    press(launch(), "\rs", "1 March 2027: pass a cup")
    expected.add_news(1, News { heard: day(first_day), words: "pass a cup" })
    expect saved_circle() == expected
  })
}

test "all of 30 entries can be reached, and none hides that a request is private" {
  var leader = Leader(three())
  for number in 0..30 { hear(edit leader.state.circle, 0, "Entry {number}.") }
  expect shows_in_order(leader.press("\r"), ["Private", "Ann", "Entry 29."])
  for number in reverse 0..30 {
    screen = leader.press(if number == 29 { "h" } else { down })
    expect shows_in_order(screen, ["what you've heard", "Entry {number}.", "Esc cancel"])
  }

  _ = leader.press("\r")
  expect leader.state.circle.requests[0].news.size == 30
}

test "an entry that's taller than the screen can be read to its end" {
  var leader = Leader(three())
  words = List.filled_by(500, number => "<{number}>")
  for entry in ["Before", words.join(" "), "After"] { hear(edit leader.state.circle, 0, entry) }
  var seen = leader.press("\rh")
  for _ in 0..60 { seen.add(leader.press(down)) }
  expect words.all(word => seen.contains(word)) and seen.contains("Before")
}

test "Tab and clicks leave the keys with the line for news" {
  var leader = Leader(three())
  hear(edit leader.state.circle, 0, "One")
  row = each(10..16)
  _ = leader.press("lh\t\x1b[<0;20;{row}M\x1b[<0;20;{row}mRoxy\r")
  expect leader.news_of(0) == "Roxy, One"
}

test "any one entry of news can be removed, after confirming" {
  var leader = Leader(three())
  for words in ["One", "Two", "Three"] { hear(edit leader.state.circle, 1, words) }
  (steps, selected, others) =
    each((0, "Three", "Two, One"), (1, "Two", "Three, One"), (2, "One", "Three, Two"))
  question = leader.press("l{down}hFour" + down.repeat(steps) + ctrl_x)
  expect shows_in_order(question, ["Remove this entry", selected, "y remove it"])
  expect leader.press(escape).contains("News of Bo") and leader.news_of(1) == "Three, Two, One"
  expect leader.press(ctrl_x + "y").contains("News of Bo") and leader.news_of(1) == others

  // What was on the line is still there.
  _ = leader.press("\r")
  expect leader.news_of(1) == "Four, {others}"
}

test "the entry that's removed is the selected one, even below one that's taller than the list" {
  var leader = Leader(three())
  for words in ["Short", "Long ".repeat(500)] { hear(edit leader.state.circle, 0, words) }
  _ = leader.press("\rh" + down.repeat(10) + ctrl_x + "y")
  expect leader.news_of(0) == "Long ".repeat(500)
  expect leader.press(ctrl_x + "y" + ctrl_x).contains("no news yet")
}

test "a search finds any entry of news" {
  var leader = Leader(three())
  for words in ["Biopsy clear", "Home"] { hear(edit leader.state.circle, 1, words) }
  found = leader.press("l/biopsy")
  expect found.contains("Active 1") and found.contains("A need of Bo's")
}

test "news reaches no sheet, and leaves the folder with its request" with scenarios {
  var circle = circle_of([dated("Ann", 3), urgent("Bo")])
  share(edit circle, 0, "Ann's knee")
  share(edit circle, 1, "Bo's job", last_day: 7)
  circle.mark(1, :prayed, day(7))
  just_ann = "For your prayers\n1 March 2027\n\n* Ann's knee\n"

  on_machine(() => {
    write_circle(circle)
    first = launch()
    press(first, "ohBiopsy clear\rhBiopsy clear\r", "1 March 2027: Biopsy clear")
    expect screen(first).contains("Is Bo's need still urgent?")
    press(first, "y", "1 request is off the sheet until there's fresh permission")
    press(first, "tp", "Ready to print")
    preview = screen(first)
    expect preview.contains("Ann's knee")
      and not preview.contains("Biopsy")
      and not preview.contains("Bo's job")
    expect saved_sheet() == just_ann
    press(first, "\x1b", "The next sitting")
    quit(first)
    expect run_command("circle --sheet").stdout == just_ann

    second = launch()
    press(second, "l/Biopsy\r", "Showing “Biopsy”")
    expect screen(second).contains("Active 2")
    press(second, "xyxy", "Nobody is here")
    expect scenarios.count_files_containing("Biopsy") == 0
  })
}
