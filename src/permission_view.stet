// Asks about each request whose permission has run out, one at a time.
part of view

fn permission_screen(edit state: App, index: Size, today: Date) {
  claim circle.keeps_waiting_times(old state.circle.requests, state.circle.requests)
  claim circle.keeps_others(old state.circle.requests, state.circle.requests, index)

  // A "no" leaves the request private, and nothing but a "yes" renews a permission.
  claim if key(:char('n'), _) returned true { state.circle.requests[index].permission is none }
  claim key(:char('y'), _) returned true
    or key(:char('n'), _) returned true
    or circle.keeps_permissions(old state.circle.requests, state.circle.requests)

  held = state.circle.requests[index]
  ui.label("Ask {held.details.who}: may we go on sharing this?", style: strong)
  framed_card(state.circle.requests, index, today)

  key_row(() => {
    if key(:char('y'), "yes, for {forms.usual_permission_days} days") { state.renew(index, today) }
    if key(:char('w'), "new words or last day") { state.open_renewal(index) }
    if key(:char('n'), "no, keep it private") { state.keep_private(index, today) }
  })

  key_row(() => {
    if key(:char('c'), "needs a call") {
      state.circle.set_needs_call(index, true)
      state.ask_permission_from(index + 1, today)
    }

    if key(:char('s'), "not asked yet") { state.ask_permission_from(index + 1, today) }
    if key(:escape, "later") { state.screen = :home }
  })
}

// Says how many requests need fresh permission, if any do, and offers to go through them.
fn permission_reminder(edit state: App, today: Date) {
  count = state.circle.requests.count(held => held.needs_fresh_permission(today))
  if count == 0 { return }

  subject = count.with_noun("request is", "requests are")
  ui.text("{subject} off the sheet until there's fresh permission. Press f to ask.", style: caution)
  if ui.is_pressed(:char('f')) { state.ask_permission_from(0, today) }
}
