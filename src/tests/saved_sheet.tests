// While the circle is open, a saved sheet has only the words that are still allowed.
import server/scenarios {
  becomes_true, move_clock, power_loss, run_command, set_disk_fault, wait, write_file,
}
import /src/main {
  first_day, has_sheet, launch, mode_of, on_machine, press, put_friend_on_sheet, quit,
  requests_path, save_sheet, saved_names, saved_sheet, saved_text, screen, sheet_path,
  sheet_warning, write_ann_and_bo,
}

test "the leader is told to print the sheet before quitting" with scenarios {
  on_machine(() => {
    write_ann_and_bo()
    program = launch()
    press(program, "tp", "Ready to print: circle/take-home-sheet.txt")
    expect screen(program).contains("Print it before you quit, since quitting removes it.")
  })
}

test "a change keeps the sheet up to date and private, but no longer \"Ready to print\""
    with scenarios {
  on_machine(() => {
    move_clock(24h * -first_day)
    program = launch()
    press(program, "nAnn\tWork\rAnn knee\rtp", "Ready to print")
    press(program, "\x1b", "The next sitting")
    press(program, "t", "Ready to print")
    press(program, "\x1b", "The next sitting")
    press(program, "nBo\tWork\rBo job\rt", "* Bo job")
    expect not screen(program).contains("Ready to print")
    expect saved_sheet() == "For your prayers\n8 January 2027\n\n* Ann knee\n\n* Bo job\n"
    expect mode_of(sheet_path) == 0o600 and mode_of(requests_path) == 0o600
    expect mode_of("circle") == 0o700
  })
}

test "words that are withdrawn leave the saved sheet, even on a full disk" with scenarios {
  fault = each(scenarios.DiskFault.ok, scenarios.DiskFault.full)
  on_machine(() => {
    program = launch()
    put_friend_on_sheet(program)
    if fault is :full { set_disk_fault(fault) }
    press(program, "\rw\x15\r", "Private.")
    expect not saved_sheet().contains("A friend")
  })
}

test "words withdrawn while saving is failing have left the saved sheet by the end" with scenarios {
  on_machine(() => {
    program = launch()
    put_friend_on_sheet(program)
    set_disk_fault(:full)
    press(program, "+", "Not saved")
    program.type_text("\rw\x15\r\x03")
    expect program.wait_for_exit(1s) == 1
    expect not saved_sheet().contains("A friend")
  })
}

test "words leave the saved sheet as they're withdrawn, even if an earlier save is failing"
    with scenarios {
  on_machine(() => {
    program = launch()
    put_friend_on_sheet(program)
    set_disk_fault(:full)
    program.type_text("+\rw\x15\r")
    wait(500ms)
    expect screen(program).contains("Private.") and not saved_sheet().contains("A friend")
  })
}

test "words that expire leave the saved sheet" with scenarios {
  on_machine(() => {
    put_friend_on_sheet(launch())
    move_clock(24h * 91)
    expect becomes_true(2m, () => saved_sheet().contains("no requests to take home"))
  })
}

test "expired words aren't \"Ready to print\" when the computer wakes on a later day"
    with scenarios {
  on_machine(() => {
    program = launch()
    put_friend_on_sheet(program)
    press(program, "t", "Ready to print")
    move_clock(24h * 91)
    wait(1500ms)
    expect not saved_sheet().contains("A friend") and not screen(program).contains("A friend")
  })
}

test "however and whenever words stop being allowed, they leave the saved sheet straight away"
    with scenarios {
  // They're withdrawn, answered, rested or erased, or else they expire.
  keys = each("\rw\x15\r", "\ra", "lr", "lxy", "")
  is_disk_full = each(false, true)
  pause = each(100ms, 1700ms, 61s)
  on_machine(() => {
    program = launch()
    put_friend_on_sheet(program)
    if is_disk_full { set_disk_fault(:full) }
    program.type_text("+")
    wait(pause)
    expect saved_sheet().contains("A friend")

    if keys.is_empty() {
      move_clock(24h * 91)
      wait(1s)
    } else {
      program.type_text(keys)
    }

    wait(100ms)
    expect not saved_sheet().contains("A friend")
    expect is_disk_full or saved_sheet().contains("no requests to take home")
  })
}

test "a sheet that can't be put right on a new day is reported and retried, with no key pressed"
    with scenarios {
  on_machine(() => {
    program = launch()
    put_friend_on_sheet(program)
    set_disk_fault(:error)
    move_clock(24h * 91)
    expect becomes_true(2s, () => screen(program).contains(sheet_warning))
    set_disk_fault(:ok)
    expect becomes_true(3s, () => not screen(program).contains(sheet_warning))
    expect not saved_sheet().contains("A friend")
  })
}

test "a crash while words are withdrawn never leaves a private request on the saved sheet"
    with scenarios {
  on_machine(() => {
    program = launch()
    put_friend_on_sheet(program)
    simulate(only: [:crash, :power_loss], () => {
      program.type_text("\rw\x15\r")
      wait(1s)
    })

    expect saved_text().contains("A friend") or not saved_sheet().contains("A friend")
  })
}

test "whatever fails, a withdrawal that's shown with no warning has reached both files"
    with scenarios {
  set_time_limit(120s)
  on_machine(() => {
    program = launch()
    put_friend_on_sheet(program)
    simulate(() => {
      program.type_text("\rw\x15\r")
      wait(each(1s, 5s))
    })

    shown = screen(program)
    power_loss()
    if shown.contains("Private.") {
      expect shown.contains("Not saved") or not saved_text().contains("A friend")
      expect shown.contains(sheet_warning) or not saved_sheet().contains("A friend")
    }

    expect saved_names() == "Ann Bo"
  })
}

test "a sheet that a crash left is put right at the next opening, and removed when that ends"
    with scenarios {
  on_machine(() => {
    write_ann_and_bo(ann_days_left: 0)
    crashed = launch()
    save_sheet(crashed)
    crashed.signal(:kill)
    move_clock(24h)
    just_bo = "For your prayers\n2 March 2027\n\n* Bo's job\n"
    expect run_command("circle --sheet").stdout == just_bo
    program = launch()
    expect saved_sheet() == just_bo
    quit(program)
    expect not has_sheet()
  })
}

test "a sheet that a crash left is removed even if the circle can't be shown" with scenarios {
  (contents, complaint) = each(("", "is damaged"), (`{"requests":[]}`, "can't use the terminal"))
  on_machine(() => {
    write_file(requests_path, contents)
    write_file(sheet_path, "* A friend")
    result = run_command("circle")
    expect result.exit_code == 1 and result.stderr.contains(complaint) and not has_sheet()
  })
}
