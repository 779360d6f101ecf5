// Asks how each past event went, and whether each lapsed need is still urgent.
part of view

fn follow_up_screen(edit state: App, asked: follow_up.Question, today: Date) {
  claim circle.keeps_waiting_times(old state.circle.requests, state.circle.requests)
  claim circle.keeps_permissions(old state.circle.requests, state.circle.requests)
  claim circle.keeps_others(old state.circle.requests, state.circle.requests, asked.index)
  claim app.begins_no_questions(old state.screen, state.screen)

  index = asked.index
  held = state.circle.requests[index]
  ui.label(phrases.question(asked.subject, held), style: strong)
  framed_card(state.circle.requests, index, today)

  key_row(() => match asked.subject {
    :event => event_keys(edit state, index, today)
    :urgency => urgency_keys(edit state, index, today)
  })

  key_row(() => {
    if key(:char('a'), "answered") {
      state.circle.mark(index, :answered, today)
      state.pass_over(index, today)
    }

    if key(:char('c'), "needs a call") {
      state.circle.set_needs_call(index, true)
      state.pass_over(index, today)
    }

    if key(:char('s'), "not asked yet") { state.pass_over(index, today) }
  })

  key_row(() => {
    editing_keys(edit state, index, today)
    if key(:escape, "later") { state.screen = :home }
  })
}

fn event_keys(edit state: App, index: Size, today: Date) {
  news_key(edit state, index)
  if key(:char('d'), "drop the date") {
    details = state.circle.requests[index].details
    state.circle.set_details(index, Details { ..details, event: none }, today)
    state.resume_follow_ups(today)
  }
}

fn urgency_keys(edit state: App, index: Size, today: Date) {
  if key(:char('y'), "yes, still urgent") {
    state.circle.restart_urgency(index, today)
    state.resume_follow_ups(today)
  }

  if key(:char('n'), "no longer urgent") {
    details = state.circle.requests[index].details
    state.circle.set_details(index, Details { ..details, is_urgent: false }, today)
    state.resume_follow_ups(today)
  }

  news_key(edit state, index)
}

// Says how many requests need following up, if any do, and offers to go through them.
fn follow_up_reminder(edit state: App, today: Date) {
  count = state.circle.requests.count(held => follow_up.is_needed(held, today))
  if count == 0 { return }

  subject = count.with_noun("request needs", "requests need")
  ui.text("{subject} following up. Press o to ask.", style: caution)
  if ui.is_pressed(:char('o')) {
    state.follow_up(follow_up.questions(state.circle.requests, today), today)
  }
}
