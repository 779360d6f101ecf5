// The sheet's preview, and --sheet.
import server/scenarios { move_clock, run_command, set_disk_fault, start_command, write_file }
import /src/main {
  both_wordings, expect_sheet_is_refused, launch, on_machine, press, put_friend_on_sheet, quit,
  requests_path, save_sheet, saved_sheet, screen, sheet_path, whole_disk, write_ann_and_bo,
}
import /src/samples { circle_of, day, quiet, share }
import /src/view { screen_after, with_expired }

test "words leave the sheet's preview as their last day ends" {
  var leader = with_expired()
  expect leader.press("t").contains("* Words 1")
  leader.today = day(1)
  expect leader.press("").contains("no requests to take home")
}

test "the preview shows all of a wording that has no spaces" {
  var circle = circle_of([quiet("Ann")])
  share(edit circle, 0, "お祈りをお願いします。".repeat(5) + "癌")
  expect screen_after(circle, "t").contains("癌")
}

test "--sheet prints the same sheet, once the circle is closed" with scenarios {
  on_machine(() => {
    expect run_command("circle --sheet").exit_code == 1
    program = launch()
    put_friend_on_sheet(program)
    page = saved_sheet()
    quit(program)
    printed = run_command("circle --sheet")
    expect printed.exit_code == 0 and printed.stdout == page

    move_clock(24h * 91)
    expect run_command("circle --sheet").stdout.contains("no requests to take home")
  })
}

// The simulated clock starts on 1 March 2027, just after 09:00 UTC.
test "a permission ends at midnight where the leader is" with scenarios {
  (zone_rule, is_printed) = each(("UTC", false), ("AKST9", false), ("HST10", true))
  on_machine(() => {
    write_file(
      requests_path,
      `{"requests":[{"details":{"who":"Ann","need":"Work"},"standing":{"ticket":0,"added":"2027-01-08"},"permission":{"wording":"A friend","given":"2027-01-08","last_day":"2027-02-28"}}]}`,
    )

    printed = run_command("TZ={zone_rule} circle --sheet")
    expect printed.exit_code == 0 and printed.stdout.contains("A friend") == is_printed

    // A sheet that was left from an earlier day is put right as soon as the circle is opened.
    write_file(sheet_path, "* A friend")
    press(start_command("TZ={zone_rule} circle", has_terminal: true), "", "Nobody Is Forgotten")
    expect saved_sheet() == printed.stdout
  })
}

test "--sheet changes nothing on the disk, and doesn't make a missing folder" with scenarios {
  has_circle = each(false, true)
  on_machine(() => {
    if has_circle {
      write_ann_and_bo()
      write_file(sheet_path, "* Old words")
    }

    before = whole_disk()
    printed = run_command("circle --sheet")
    expect whole_disk() == before
    if has_circle {
      expect printed.exit_code == 0 and printed.stdout == both_wordings
    } else {
      expect printed.exit_code == 1 and printed.stderr.contains("no requests have been saved")
    }
  })
}

test "--sheet and a second copy are refused while the circle is open, and leave its sheet alone"
    with scenarios {
  on_machine(() => {
    write_ann_and_bo()
    save_sheet(launch())
    expect_sheet_is_refused()
    second = start_command("circle", has_terminal: true)
    expect second.wait_for_exit(1s) == 1 and second.terminal_output().contains("already open")
    expect saved_sheet() == both_wordings
  })
}

test "--sheet is refused for an open circle that has saved nothing yet" with scenarios {
  on_machine(() => {
    _ = launch()
    expect_sheet_is_refused()
  })
}

test "--sheet doesn't print words whose withdrawal hasn't been saved" with scenarios {
  on_machine(() => {
    program = launch()
    put_friend_on_sheet(program)
    set_disk_fault(:full)
    press(program, "\rw\x15\r", "Private.")
    expect screen(program).contains("Not saved")
    expect_sheet_is_refused()
  })
}
