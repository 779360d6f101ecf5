// A sitting: one request at a time, and then a summary.
part of view

const mark_keys: [(Char, Mark, Str); 5] = [
  ('p', :prayed, "prayed for"),
  ('c', :needs_call, "needs a call"),
  ('a', :answered, "answered"),
  ('r', :resting, "rest 4 weeks"),
  ('s', :skipped, "skip"),
]

fn sitting_screen(edit state: App, take current: Sitting, today: Date) {
  // Only these keys change a wait. So neither a skip nor stopping early does.
  claim circle.keeps_waiting_times(old state.circle.requests, state.circle.requests)
    or any key(pressed, _) returned is_down { is_down and pressed is :char('p' | 'c' | 'u') }

  // A skip changes nothing else either.
  claim state.circle == old state.circle or any key(pressed, _) returned is_down {
    is_down and pressed is :char('p' | 'c' | 'a' | 'r' | 'u')
  }

  // No key changes the plan.
  claim if state.screen is :sitting(next) { next.places == old current.places }
  claim state.screen is :home | :sitting(_)
  claim circle.keeps_permissions(old state.circle.requests, state.circle.requests)

  is_over = current.current() is none
  if current.current() is some(place) {
    sitting_card(state.circle.requests, place, current, today)
  } else {
    sitting_summary(state.circle, current)
  }

  if not is_over {
    key_row(
      () => for (letter, mark, does) in mark_keys {
        if key(:char(letter), does) { current.mark(edit state.circle, mark, today) }
      }
    )
  }

  var is_leaving = false
  key_row(() => {
    if is_over and key(:enter, "finish") { is_leaving = true }
    if current.markings.last() is some(last) and key(:char('u'), "undo \"{last.mark.caption}\"") {
      current.undo(edit state.circle)
    }

    if current.current() is some(place) {
      news_key(edit state, place.index)
      editing_keys(edit state, place.index, today)
    }

    // Esc leaves the summary too, but there's nothing left to stop, so only Enter is listed there.
    if not is_over { key_hint(:escape, "stop") }
    if ui.is_pressed(:escape) { is_leaving = true }
  })

  state.screen = if is_leaving { :home } else { :sitting(current) }
}

fn sitting_card(requests: [Request], place: plan.Place, current: Sitting, today: Date) {
  held = requests[place.index]
  ui.row(gap: 2, () => {
    ui.label("{current.markings.size + 1} of {current.places.size}", style: strong)
    ui.progress_bar(current.markings.size, current.places.size, style: accent)
    ui.label(phrases.reason(place.reason, held, today), align: :right, width: :fixed(19))
  })

  framed_card(requests, place.index, today)
}

fn sitting_summary(circle: Circle, finished: Sitting) {
  ui.label("The sitting is over", style: strong)
  blank_row()
  ui.scroll_list("summary", finished.markings.size, position => {
    marking = finished.markings[position]
    request_row(circle.requests[marking.index], marking.mark.caption)
  })

  ui.separator()
}
