// The first screen, which shows the plan for the next sitting.
part of view

fn home_screen(edit state: App, today: Date) {
  claim state.circle.requests == old state.circle.requests
  claim if state.screen is :sitting(begun) and (old state.screen) is :home {
    begun == Sitting(old state.circle, today)
  }

  places = plan.next_sitting(state.circle, today)
  ui.row(gap: 2, () => {
    ui.label("The next sitting", style: strong)
    ui.label("room for {state.circle.places}, meeting {state.circle.rhythm.caption}", style: muted)
  })

  blank_row()
  if places.is_empty() { ui.text("Nobody is waiting. Press n to add a request.") }
  ui.scroll_list("plan", places.size, position => {
    place = places[position]
    held = state.circle.requests[place.index]
    request_row(held, phrases.reason(place.reason, held, today))
  })

  room_reminder(plan.chosen_left_out(state.circle, places, today), "chosen")
  room_reminder(plan.pressing_left_out(state.circle, places, today), "dated or urgent")
  call_reminder(edit state)
  permission_reminder(edit state, today)
  follow_up_reminder(edit state, today)
  ui.separator()
  key_row(() => {
    if not places.is_empty() and key(:enter, "begin") {
      state.screen = :sitting(Sitting(state.circle, today))
    }

    if key(:char('n'), "new request") { state.dialog = :details(none, DetailsForm {}) }
    if key(:char('l'), "all requests") { state.screen = :list(Listing {}) }
    if key(:char('t'), "take-home sheet") { state.screen = :sheet }
  })

  key_row(() => {
    if key(:char('+'), "longer") and circle.Places.of(state.circle.places + 1) is some(longer) {
      state.circle.places = longer
    }

    if key(:char('-'), "shorter") and state.circle.places > 1 { state.circle.places -= 1 }
    if key(:char('g'), "how often you gather") { state.circle.rhythm = state.circle.rhythm.next() }
    quit_key(state)
  })
}

fn room_reminder(left_out: Int, kind: Str) {
  if left_out == 0 { return }

  subject = left_out.with_noun("{kind} request doesn't", "{kind} requests don't")
  ui.text("{subject} fit. Press + to make room.", style: caution)
}

fn call_reminder(edit state: App) {
  count = state.circle.requests.count(held => held.standing.needs_call)
  if count == 0 { return }

  ui.text(
    "{count.with_noun("call is", "calls are")} still to be made. Press c to see who.",
    style: caution,
  )
  if ui.is_pressed(:char('c')) { state.screen = :list(Listing { shelf: :calls }) }
}

// The usual key doesn't work while quitting would lose something.
fn quit_key(state: App) {
  is_quitting = if state.warnings.has(:not_saved) {
    key(:char('Q'), "quit without saving")
  } else {
    key(:char('q'), "quit")
  }

  if is_quitting { ui.quit() }
}
