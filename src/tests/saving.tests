// What the leader has entered isn't lost, and they're told exactly when it wasn't saved.
import server/scenarios { power_loss, read_file, run_command, set_disk_fault, wait, write_file }
import /src/main {
  add_request, block, end, expect_warnings, launch, on_machine, press, requests_path, save_sheet,
  saved_names, screen, sheet_path, sheet_warning, unblock, warns_of_sheet, write_ann_and_bo,
  write_wishes,
}

const leave_full_screen = "\x1b[?1049l"

test "a mark that has been shown survives a power cut" with scenarios {
  on_machine(() => {
    first = launch()
    for who in ["Ann", "Bo"] { add_request(first, who) }
    press(first, "\rp", "2 of 2")
    power_loss()

    second = launch()
    press(second, "\r", "1 of 2")
    expect screen(second).contains("Bo") and saved_names() == "Ann Bo"
    second.type_text("\x03")
    expect second.wait_for_exit(1s) == 130
  })
}

test "SIGTERM ends it with everything saved, and the terminal put back" with scenarios {
  on_machine(() => {
    program = launch()
    add_request(program, "Ann")
    program.signal(:term)
    expect program.wait_for_exit(1s) == 143 and saved_names() == "Ann"
    expect program.terminal_output().contains(leave_full_screen)
  })
}

test "whatever fails during a save, the earlier requests are still there" with scenarios {
  on_machine(() => {
    program = launch()
    add_request(program, "Ann")
    simulate(() => {
      program.type_text("nBo\tWork\r")
      wait(1s)
    })

    program.signal(:kill)
    power_loss()
    _ = launch()
    expect saved_names() is "Ann" | "Ann Bo"
  })
}

test "a full disk is reported, and the change is saved once there's room" with scenarios {
  on_machine(() => {
    program = launch()
    set_disk_fault(:full)
    add_request(program, "Ann")
    press(program, "q", "Not saved")
    set_disk_fault(:ok)
    press(program, "", "q quit")
    expect saved_names() == "Ann" and not screen(program).contains("Not saved")
  })
}

test "quitting without saving isn't a success" with scenarios {
  on_machine(() => {
    program = launch()
    set_disk_fault(:full)
    add_request(program, "Ann")
    press(program, "", "quit without saving")
    program.type_text("Q")
    expect program.wait_for_exit(1s) == 1
    expect program.terminal_output().contains("weren't saved")
  })
}

test "nothing is saved that would then be refused as damaged" with scenarios {
  last_ticket = `{"requests":[{"details":{"who":"Ann","need":"Work"},"standing":{"ticket":9007199254740992,"added":"2027-01-08"}}]}`

  on_machine(() => {
    write_file(requests_path, last_ticket)
    program = launch()
    press(program, "\rp", "Not saved")
    program.type_text("\x03")
    expect program.wait_for_exit(1s) == 1
    expect run_command("circle --sheet").exit_code == 0
  })
}

test "a sheet that can't be written isn't reported as lost changes" with scenarios {
  on_machine(() => {
    write_wishes([("Ann", "Ann's knee", 90)])
    block(sheet_path)
    program = launch()
    add_request(program, "Bo")
    shown = screen(program)
    expect not shown.contains("Not saved") and not shown.contains("quit without saving")
    expect shown.contains(sheet_warning) and shown.contains("The requests are saved")

    program.type_text("q")
    expect program.wait_for_exit(1s) == 1 and warns_of_sheet(program)
    expect not program.terminal_output().contains("weren't saved")
    expect read_file("{sheet_path}/rota.txt") == "The leader's own"
    expect screen(launch()).contains("Bo   ")
  })
}

test "each warning is given just when its own file fails, on the screen and at the end"
    with scenarios {
  requests_fail = each(false, true)
  sheet_fails = each(false, true)
  is_mended = each(false, true)
  on_machine(() => {
    write_ann_and_bo()
    program = launch()
    save_sheet(program)
    if requests_fail { block(requests_path) }
    if sheet_fails { block(sheet_path) }
    press(program, "+", "room for 7")
    expect_warnings(program, requests_fail, sheet_fails)

    if is_mended and requests_fail { unblock(requests_path) }
    if is_mended and sheet_fails { unblock(sheet_path) }
    wait(3s)
    is_unsaved = requests_fail and not is_mended
    is_sheet_stuck = sheet_fails and not is_mended
    expect_warnings(program, is_unsaved, is_sheet_stuck)

    expect end(program, :quit_key) == if is_unsaved or is_sheet_stuck { 1 } else { 0 }
    expect program.terminal_output().contains("the latest changes weren't saved") == is_unsaved
    expect warns_of_sheet(program) == is_sheet_stuck
    expect is_unsaved or screen(launch()).contains("room for 7")
  })
}
