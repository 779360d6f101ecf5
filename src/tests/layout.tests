// What stays in sight: the wishes on a card, a need on one row, and the keys at 80 by 24.
import /src/app { Warning }
import /src/circle { Circle }
import /src/request { Details }
import /src/samples { circle_of, dated, day, hear, share, urgent }
import /src/view {
  Leader, ctrl_x, down, private_warning, right, screen_after, shows_in_order, with_two_follow_ups,
}

test "long notes don't hide that a request is private" {
  var leader =
    Leader(circle_of([Details { who: "Ann", need: "A line of her letter\n".repeat(12) }]))
  expect leader.press("\r").contains("Private.")
}

type Repeats = Int where 1 <= it <= 200

test "every card opens with the person's wishes in sight, however long the notes are" (
  who: Repeats,
  need: Repeats,
  topic: Repeats,
) {
  var circle = circle_of([
    Details { who: "Ann ".repeat(who), need: "Work ".repeat(need), topic: "Jobs ".repeat(topic) },
  ])

  hear(edit circle, 0, "Better ".repeat(need))
  for keys in ["\r", "l"] { expect screen_after(circle, keys).contains("Private.") }

  share(edit circle, 0, "A friend")
  for keys in ["\r", "l"] {
    card = screen_after(circle, keys)
    expect card.contains("May be shared until") and card.contains("“A friend”")
  }

  share(edit circle, 0, "A friend", last_day: -1)
  for keys in ["f", "\r", "l"] {
    card = screen_after(circle, keys)
    expect card.contains("Permission has run out") and card.contains("“A friend”")
  }
}

fn at_length(who: Str) -> Details {
  Details { who, need: "A line about {who}\n".repeat(6).trim() }
}

test "after an erasure, the next card starts at its top" {
  var leader = Leader(circle_of([at_length("Ann"), at_length("Bo")]))
  share(edit leader.state.circle, 0, "Ann knee")
  for keys in ["l", "\t", down] { _ = leader.press(keys) }
  expect not leader.press(down).contains("May be shared")
  _ = leader.press("x")
  expect shows_in_order(leader.press("y"), [private_warning, "A line about Bo"])
}

// Returns whose card is on the screen, going by the notes inside its frame.
fn card_owner(screen: Str, people: [Text]) -> Text? {
  card = screen.lines().filter(row => row.contains("│")).join("\n")
  copy people.first_where(who => card.contains("A line about {who}"))
}

const wishes_openings: List<Text> = ["Private.", "May be shared until", "Permission has run out"]

// Keys that come together have no frame between them, so a card can follow one on another screen.
test "on every screen, a card starts at its top whenever it comes to show another request" {
  people: List<Text> = ["Ann", "Bo", "Cy", "Di", "Ed"]
  var circle = circle_of(people.map(who => Details {
    ..dated(who, -1),
    need: "A line about {who}\n".repeat(30),
  }))

  for index in [0, 2, 3] { share(edit circle, index, "Words", last_day: -1) }
  circle.mark(each(0..2), :prayed, day(0))

  (opening, moves) = each(
    ("l", "xy|a|r|\t{down}|/Di\r|c{right}"),
    ("\r", "p|s|a|su|ssu"),
    ("f", "y|n|s|c"),
    ("o", "d|a|s|hHome\r"),
  )
  whole_escape = "\x1b[27u"
  elsewhere = ["l", "\r", "f", "o"].map(keys => whole_escape + keys)
  choices = moves.split('|').map(keys => copy keys) + elsewhere

  var leader = Leader(circle)
  var owner = card_owner(leader.press(opening), people)
  for _ in 0..2 {
    if leader.session.focused_name() == "requests" { _ = leader.press("\t") }
    scrolled = leader.press(down.repeat(5))
    expect not wishes_openings.any(wishes => scrolled.contains(wishes))

    screen = leader.press(choices[each(0..choices.size)])
    shown = card_owner(screen, people) else return
    expect shown == owner or wishes_openings.any(wishes => screen.contains(wishes))
    owner = shown
  }
}

test "a card gives all of its facts in order, over two rows" {
  circle = circle_of([Details { ..dated("Ann", -1), topic: "Health", is_urgent: true }])
  rows = screen_after(circle, "lci").lines().map(row => copy row.replace("│", "").trim())
  first = rows.find_where(row => row.starts_with("waiting")) else panic("the card is shown")
  expect rows[first..first + 2].join(" ")
    == "waiting since today · chosen for the next sitting · urgent · event on 7 January 2027 (yesterday) · topic: Health · needs a call"
}

test "a need's line breaks are a space on its row, and stay on its card" {
  breaks = "\n".repeat(each(1, 2))
  var leader = Leader(Circle())
  expect leader.press("nAnn\tKnee operation{breaks}Tuesday?\r\r")
    .contains("Knee operation Tuesday?")
  list = leader.press("l")
  expect shows_in_order(list, ["Knee operation Tuesday?", "│ Knee operation  ", "│ Tuesday?"])
  expect leader.state.circle.requests[0].details.need == "Knee operation{breaks}Tuesday?"
}

table LineBreak       | text: Str {
  line_feed           | "\n"
  carriage_return     | "\r"
  vertical_tab        | "\x0b"
  form_feed           | "\x0c"
  next_line           | "\u{85}"
  line_separator      | "\u{2028}"
  paragraph_separator | "\u{2029}"
}

type Breaks = List<LineBreak> where 1 <= it.size <= 4

test "wherever a need is shown on one row, each run of line breaks is one space" (
  first: Breaks,
  second: Breaks,
) {
  runs = [first, second].map(run => run.map(each_break => each_break.text).join(""))
  circle = circle_of([Details { who: "Ann", need: "Knee{runs[0]}or  hip?{runs[1]}Tuesday" }])

  // These lead to the plan, the list, the summary of a sitting and the question before erasing.
  for (keys, lead) in [("", "  "), ("l", "  "), ("\rp", "  "), ("lx", "Ann: ")] {
    expect screen_after(circle, keys).contains("{lead}Knee or  hip? Tuesday ")
  }
}

test "at 80 by 24, no key or reminder is cut off, even below all the warnings" {
  var leader = with_two_follow_ups()
  for _ in 0..30 {
    leader.state.circle.add(urgent("Cy"), day(15))
    hear(edit leader.state.circle, 1, "Much the same. ".repeat(20))
  }

  share(edit leader.state.circle, 1, "Bo's job", last_day: 14)
  leader.state.circle.set_needs_call(0, true)
  for index in 2..30 { leader.state.circle.set_chosen(index, true) }
  leader.state.circle.places = 25
  for warning in Warning.all { leader.state.warnings[warning] = "the disk is full" }

  either = "a answered|c needs a call|s not asked yet|e edit|w what may be shared|Esc later"
  screens: List<(Text, Text)> = [
    (
      "",
      "4 chosen requests don't fit. Press + to make room.|to make room.|to see who.|Press f to ask.|Press o to ask.|t take-home sheet|Q quit without saving",
    ),
    ("\rc", "s skip|u undo \"needs a call\"|h news|e edit|w what may be shared|Esc stop"),
    ("l/o\r", "r rest 4 weeks|h news|e edit|w what may be shared|x erase|/ find|Esc show all"),
    ("l", "c needs a call|a answered|r rest 4 weeks|i choose for next sitting|Esc back"),
    ("li", "c needs a call|a answered|r rest 4 weeks|i take the choice back|Esc back"),
    ("o", "h news|d drop the date|{either}"),
    ("od", "y yes, still urgent|n no longer urgent|h news|{either}"),
    ("oh", "Not saved|Enter save|Esc cancel|choose an entry|Ctrl-X remove it"),
    ("oh{ctrl_x}", "y remove it|Esc keep it"),
  ]

  (keys, listed) = screens[each(0..screens.size)]
  expect shows_in_order(leader.press(keys), listed.split('|').list())
}
