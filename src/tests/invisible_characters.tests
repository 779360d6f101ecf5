// A wording with nothing to see is private, and direction marks stay off the sheet.
import server/scenarios { move_clock, run_command }
import /src/forms
import /src/main {
  first_day, launch, on_machine, press, quit, saved_sheet, saved_text, screen, write_wishes,
}
import /src/samples { circle_of, dated, day, share }
import /src/sheet
import /src/view { Leader, escape, private_warning }

fn pasted(text: Str) -> Text { "\x1b[200~{text}\x1b[201~" }

test "a pasted wording is private once its words are deleted, though its mark is left"
    with scenarios {
  on_machine(() => {
    program = launch()
    press(program, "nTom\tWork\r{pasted("\u{200e}Pray for Tom")}\rtp", "Ready to print")
    expect saved_sheet().ends_with("\n\n* Pray for Tom\n")
    press(program, "\x1b", "The next sitting")
    press(program, "lw{"\x7f".repeat(12)}\r", "Private.")
    expect saved_sheet().contains("no requests to take home")
  })
}

test "a wording with nothing to see is private, whether it's pasted or was saved earlier"
    with scenarios {
  wording = each("\u{200e}", "\u{202a} \u{202c}", "\u{200e} \u{200b}")
  is_pasted = each(false, true)
  on_machine(() => {
    write_wishes([("Tom", if is_pasted { "Pray for Tom" } else { wording }, 90)])
    program = launch()
    press(program, if is_pasted { "lw\x15{pasted(wording)}\r" } else { "l" }, "Private.")
    press(program, "\x1b", "The next sitting")
    quit(program)
    expect run_command("circle --sheet").stdout.contains("no requests to take home")
  })
}

// What a wording can be made of, whether a reader would see it, and what it puts on the sheet.
table Scrap   | text: Str  | is_seen: Bool | printed: Str {
  space       | " "        | false         | " "
  wide_space  | "\u{3000}" | false         | "\u{3000}"
  mark        | "\u{200f}" | false         | ""
  embedding   | "\u{202b}" | false         | ""
  isolate     | "\u{2069}" | false         | ""
  arabic_mark | "\u{61c}"  | false         | ""
  joiner      | "\u{200d}" | false         | "\u{200d}"
  selector    | "\u{fe0f}" | false         | "\u{fe0f}"
  accent      | "\u{301}"  | false         | "\u{301}"
  soft_hyphen | "\u{ad}"   | false         | "\u{ad}"
  filler      | "\u{3164}" | false         | "\u{3164}"
  word        | "שלום"     | true          | "שלום"
  unknown     | "\u{fffd}" | true          | "\u{fffd}"
}

type Scraps = List<Scrap> where it.size <= 5

test "a request is private everywhere just if there's nothing to see in its wording" (
  scraps: Scraps,
  was_saved: Bool,
  has_expired: Bool,
) {
  // The form drops the spaces around a wording, so these keep them in.
  wording = "\u{200e}{scraps.map(scrap => scrap.text).join("")}\u{200e}"
  is_private = not scraps.any(scrap => scrap.is_seen)
  var leader = Leader(circle_of([dated("Tom", -1)]))
  if was_saved {
    share(edit leader.state.circle, 0, wording, last_day: 90)
  } else {
    _ = leader.press("lw\x1b[200~{wording}\x1b[201~\r" + escape)
  }

  if has_expired { leader.today = day(91) }
  expect leader.press("").contains("fresh permission") == (has_expired and not is_private)
  for keys in ["l", "\r", "o"] {
    expect leader.press(keys).contains(private_warning) == is_private
    _ = leader.press(escape)
  }

  printed = scraps.map(scrap => scrap.printed).join("").words().list().join(" ")
  entries =
    sheet.text(leader.state.circle, leader.today).split_text("\n* ").map(entry => copy entry)
  expect entries[1..].join("|") == if is_private or has_expired { "" } else { "{printed}\n" }

  // New words start afresh, as they do for anyone who is private.
  if is_private {
    _ = leader.press("lwA friend\r")
    expect leader.state.circle.requests[0].permission
      == forms.usual_permission("A friend", leader.today)
  }
}

test "direction marks are left off every sheet, and an emoji keeps its joiners" with scenarios {
  family = "The 👨\u{200d}👩\u{200d}👧 next door"
  (wording, printed) = each(
    (
      "Please pray for \u{202a}Bo Lee\u{202c} after his operation",
      "Please pray for Bo Lee after his operation",
    ),
    (family[..], family[..]),
  )

  on_machine(() => {
    program = launch()
    press(program, "nBo\tWork\r{pasted(wording)}\rtp", "Ready to print")
    page = "For your prayers\n1 March 2027\n\n* {printed}\n"
    expect screen(program).contains("* {printed}") and saved_sheet() == page
    press(program, "\x1b", "The next sitting")
    quit(program)
    expect run_command("circle --sheet").stdout == page
  })
}

test "a need that has only an invisible mark is accepted, and saved as it was" with scenarios {
  on_machine(() => {
    move_clock(24h * -first_day)
    first = launch()
    press(first, "nAnn\t{pasted("\u{200e}")}\rAnn knee\r", "waited longest")
    quit(first)
    before = saved_text()

    second = launch()
    expect screen(second).contains("Ann") and screen(second).contains("waited longest")
    press(second, "+", "room for 7")
    press(second, "-", "room for 6")
    quit(second)
    expect saved_text() == before
    expect run_command("circle --sheet").stdout
      == "For your prayers\n8 January 2027\n\n* Ann knee\n"
  })
}
