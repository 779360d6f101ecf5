// The example in README.md, step by step.
import server/scenarios { move_clock, run_command }
import /src/main { first_day, launch, on_machine, press, quit, saved_sheet, screen }

test "the first sitting goes as README.md shows" with scenarios {
  page = "For your prayers\n8 January 2027\n\n* Ann, for a quick recovery\n"
  on_machine(() => {
    move_clock(24h * -first_day)
    program = launch()
    expect screen(program).contains("Nobody is waiting")
    press(program, "nAnn\tKnee operation\r", "What may be shared for Ann?")
    press(program, "Ann, for a quick recovery\rnBo\tMoney worries\r\r", "waiting since today")
    for row in [
      "The next sitting  room for 6, meeting every week",
      "Ann                 Knee operation                      waited longest",
      "Bo                  Money worries                       waiting since today",
    ] {
      expect screen(program).contains(row)
    }

    press(program, "\r", "May be shared until 8 April 2027")
    press(program, "p", "Private. Pray without sharing the details.")
    press(program, "c", "The sitting is over")
    press(program, "\r", "1 call is still to be made")
    press(program, "tp", "Ready to print: circle/take-home-sheet.txt")
    expect saved_sheet() == page
    press(program, "\x1b", "The next sitting")
    quit(program)
    expect run_command("circle --sheet").stdout == page
  })
}
