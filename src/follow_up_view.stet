// Asks how each past event went, and whether each lapsed need is still urgent.
part of view

// Says how many requests need following up, if any do.
fn follow_up_reminder(state: App, today: Date) {
  count = state.circle.requests.count(held => follow_up.is_needed(held, today))
  if count == 0 { return }

  subject = count.with_noun("request needs", "requests need")
  ui.text("{subject} following up.", style: caution)
}
