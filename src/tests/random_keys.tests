// Random keys and errands, checked against the plain record in minutes.tests.
import random
import extra/tui
import /src/app { App }
import /src/circle { Circle }
import /src/minutes { Minutes }
import /src/request { Details }
import /src/samples { dated, day, quiet, quiet_ones, share, urgent, with_room }
import /src/sheet
import /src/view { Leader, ctrl_x, escape, with_expired }

// Picks one of the keys or clicks that the screen listens for, other than quitting.
fn Leader.pick(self, choice: Size) -> tui.Event {
  events = @session.active_events().filter(event => event is not :key(:char('q'), _))
  events[choice % events.size]
}

fn shows_a_field(state: App) -> Bool {
  state.dialog is some(:details(_, _) | :sharing(_, _) | :news(_, _))
    or (state.screen is :list(shown) and shown.is_typing_query)
}

// Sends the event, and checks the waits, the permissions, the sheet and any new sitting.
fn Leader.send_checked(edit self, event: tui.Event, edit record: Minutes) {
  was = copy @state
  @session.send_event(event)
  _ = @press("")
  if event is :key(pressed, _) { record.note(pressed, was, @state, @today) }
  record.check(was, @state, @today)

  // While the screen invites typing, no letter is a command.
  if shows_a_field(was) and event is :key(:char(_), :plain) { expect @state.circle == was.circle }

  requests = @state.circle.requests
  expect not sheet.text(@state.circle, @today).contains("A need")
  expect Set.of(requests.map(held => held.standing.ticket)).size == requests.size
}

fn event_for(typed: Char) -> tui.Event {
  match typed {
    '\r' => :key(:enter, :plain)
    '\t' => :key(:tab, :plain)
    '\x1b' => :key(:escape, :plain)
    '\x15' => :key(:char('u'), :ctrl)
    '\x18' => :key(:char('x'), :ctrl)
    '↓' => :key(:down, :plain)
    '→' => :key(:right, :plain)
    else => :key(:char(typed), :plain)
  }
}

// In each round, the date moves by one of `day_steps`, and the leader types an errand's keys and
// goes back to the first screen.
fn check_errands(
  circle: Circle,
  seed: Int,
  rounds: Int,
  day_steps: [Int],
  pick_errand: fn(edit random.Rng, Int) -> Text,
) {
  var rng = random.new(seed), leader = Leader(circle), day_number = 0
  var record = Minutes(circle.requests)
  for _ in 0..rounds {
    day_number += day_steps[rng.below(day_steps.size)]
    leader.today = day(day_number)
    for typed in (pick_errand(edit rng, day_number) + escape + escape).chars {
      leader.send_checked(event_for(typed), edit record)
    }
  }
}

test "whatever is pressed, at any size, the circle agrees with the minutes" (
  choices: List<u8>,
  columns: u8,
  rows: u8,
) {
  var leader = with_expired()
  var record = Minutes(leader.state.circle.requests)
  leader.session.resize((columns % 100 + 1, rows % 30 + 1))
  _ = leader.press("")
  for choice in choices.first_items(100) {
    if choice % 16 == 15 { leader.today = day(choice) }
    leader.send_checked(leader.pick(choice), edit record)
  }
}

// Single random keys seldom fill in a form, or land on a permission's last day. So this types whole
// fields, and moves the date by a day or so, sometimes backward.
test "over months of use, the circle agrees with the minutes" {
  var rng = random.new(each(0..20)), leader = with_expired(), day_number = 0
  var record = Minutes(leader.state.circle.requests)
  leader.state.circle.places = 3
  _ = leader.press("")
  for step in 0..500 {
    if rng.below(8) == 0 { day_number += [1, 1, 1, 2, -1, 14][rng.below(6)] }
    leader.today = day(day_number)

    if rng.below(2) == 0 and leader.state.dialog is some(:details(_, _) | :sharing(_, _)) {
      typed = match leader.session.focused_name() else "" {
        "Who" | "Need" => "A need\t"
        "Wording" => if rng.below(4) == 0 { "" } else { "Words {step}\t" }
        "Date" | "Last day" => "{day(day_number + rng.below(5) - 1)}\t"
        else => " \t"
      }

      _ = leader.press("\x15" + typed)
    } else {
      leader.send_checked(leader.pick(rng.below(1000)), edit record)
    }
  }
}

// Single random keys seldom let urgency lapse, so this strings together whole errands.
test "over months of follow-ups, the circle agrees with the minutes" {
  var circle = with_room(3, [
    urgent("Ann"),
    dated("Bo", 3),
    quiet("Cy"),
    Details { ..dated("Di", 20), is_urgent: true },
  ])
  share(edit circle, 0, "Words 0", last_day: 30)
  toggle = "e\t\t\t\t \r"
  check_errands(
    circle,
    seed: each(0..20),
    rounds: 60,
    day_steps: [0, 1, 1, 7, 7, 14, -8],
    (edit rng, day_number) => {
      errands: List<Text> = [
        "\rppp",
        "\rpsc",
        "\rppu",
        "\rp{toggle}u",
        "\rphA need\ru",
        "\rr",
        "oy",
        "osy",
        "on",
        "ocd",
        "ohA need\ry",
        "l{toggle}",
        "lh{ctrl_x}y",
        "le\t\t\t\x15{day(day_number + 1)}\r",
      ]

      errands[rng.below(errands.size)]
    },
  )
}

// Single random keys seldom choose a request and then reach it in a sitting.
test "over months of choices, the circle agrees with the minutes" {
  var circle = with_room(3, [urgent("Ann"), dated("Bo", 3)] + quiet_ones("Cy Di Ed Flo"))
  share(edit circle, 2, "Words 2", last_day: 30)
  check_errands(
    circle,
    seed: each(0..10),
    rounds: 40,
    day_steps: [0, 1, 7, 7, 28, -8],
    (edit rng, _) => {
      row = "l" + "↓".repeat(rng.below(6))
      errands: List<Text> = [
        "\rppp",
        "\rssc",
        "\rspauu",
        "\rsr",
        "\rsce!\ru",
        "oa",
        "fy",
        "{row}c",
        "{row}r",
        "{row}a",
        "{row}xy{escape}nGus\tA need\r",
        "l→i",
        "l→→ib",
        "l→→→ib",
      ]

      "{row}i{escape}{errands[rng.below(errands.size)]}"
    },
  )
}
