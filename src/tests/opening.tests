// The command line, and which circles open.
import server/scenarios { read_file, run_command, start_command, write_file }
import /src/main { add_request, launch, on_machine, requests_path, saved_names }

test "a wrong command line is explained on standard error" with scenarios {
  (arguments, complaint) = each(("", "FOLDER"), ("--nope", "--nope"), ("circle --nope", "--nope"))
  on_machine(() => {
    result = run_command(arguments)
    expect result.exit_code == 2 and result.stderr.contains(complaint) and result.stdout == ""
  })
}

test "--help gives the usage" with scenarios {
  on_machine(() => {
    result = run_command("--help")
    expect result.exit_code == 0 and result.stdout.starts_with("usage: prayers [options] FOLDER")
  })
}

test "it says so if there's no terminal" with scenarios {
  on_machine(() => {
    result = run_command("circle")
    expect result.exit_code == 1 and result.stderr.contains("can't use the terminal")
  })
}

test "a second copy can't open the same circle" with scenarios {
  on_machine(() => {
    first = launch()
    second = start_command("circle", has_terminal: true)
    add_request(first, "Ann")
    expect second.wait_for_exit(1s) == 1
    expect second.terminal_output().contains("already open")
    first.type_text("q")
    expect first.wait_for_exit(1s) == 0 and saved_names() == "Ann"
  })
}

// `stet test --thorough` damages this sample too.
test "a file with every kind of field is read" with scenarios {
  sample = [
    `{"places":2,"rhythm":"monthly","requests":[`,
    `{"details":{"who":"Ann","need":"Work","topic":"Jobs","event":"2027-03-02","is_urgent":true},`,
    `"standing":{"ticket":2,"added":"2027-01-08","last_turn":"2027-01-15",`,
    `"status":{"resting":"2027-02-01"},"needs_call":true,`,
    `"urgency":{"since":"2027-01-08","has_had_turn":true},"is_chosen":true},`,
    `"news":[{"heard":"2027-01-15","words":"An interview"}],`,
    `"permission":{"wording":"Zoë\nand Ann","given":"2027-01-08","last_day":"2027-03-01"}},`,
    `{"details":{"who":"Bo","need":"Debt"},`,
    `"standing":{"ticket":1,"added":"2027-01-08","status":"answered"},`,
    `"permission":{"wording":"Bo","given":"2027-01-08","last_day":"2027-04-08"}}]}`,
  ]

  on_machine(() => {
    write_file(requests_path, sample.join("\n"))
    expect run_command("circle --sheet").stdout
      == "For your prayers\n1 March 2027\n\n* Zoë\n  and Ann\n"
  })
}

test "a damaged file is left alone" with scenarios {
  damaged = each(
    "",
    `{"requests":[`,
    `{"reqests":[]}`,
    `{"places":0}`,
    `{"requests":[{"details":{"who":"Ann","need":"Work"},"standing":{"ticket":72057594037927936,"added":"2027-01-08"}}]}`,
  )

  on_machine(() => {
    write_file(requests_path, damaged)
    result = run_command("circle")
    expect result.exit_code == 1 and result.stderr.contains("is damaged")
    expect read_file(requests_path) == damaged
  })
}

test "a draft that a crash left is removed, unless the requests are damaged" with scenarios {
  draft = "circle/.take-home-sheet.txt.b66fcd156b657576.saving~"
  on_machine(() => {
    write_file(draft, "* A friend\n")
    write_file("circle/rota.txt", "The leader's own")
    write_file(requests_path, "")
    expect run_command("circle").exit_code == 1 and read_file(draft) is not none

    write_file(requests_path, `{"requests":[]}`)
    _ = launch()
    expect read_file(draft) is none and read_file("circle/rota.txt") == "The leader's own"
  })
}
