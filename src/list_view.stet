// All of the requests, for looking after them between sittings.
part of view

fn list_screen(edit state: App, take shown: Listing, today: Date) {
  claim circle.keeps_waiting_times(old state.circle.requests, state.circle.requests)
  claim circle.keeps_permissions(old state.circle.requests, state.circle.requests)
  claim state.screen is :home | :list(_)

  shelf_tabs(state.circle, edit shown, today)
  search_row(edit shown)
  rows = shown.rows(state.circle, today)
  if rows.is_empty() { ui.label("Nobody is here.", style: muted) }

  // A search keeps the focus until it ends, so that a name is never taken for commands.
  takes_focus = not shown.is_typing_query
  shown.selected = ui.list("requests", rows.size, shown.selected, takes_focus, position => {
    held = state.circle.requests[rows[position]]
    remark = if held.counts_as_chosen(today) { "chosen" } else { phrases.status(held, today) }
    request_row(held, remark)
  })

  selected = rows.get(shown.selected)
  if selected is some(index) {
    ui.panel("", height: :fixed(11), padding: (1, 0), () => {
      scrolling_card(state.circle.requests, index, today, takes_focus)
    })

    request_keys(edit state, index, today)
  }

  var is_leaving = false
  key_row(() => {
    if selected is some(index) { upkeep_keys(edit state, index, today) }
    if key(:char('/'), "find") { shown.is_typing_query = true }
    if shown.query.is_empty() and not shown.is_typing_query {
      is_leaving = key(:escape, "back")
    } else if key(:escape, "show all") {
      shown = Listing { shelf: shown.shelf }
    }
  })

  state.screen = if is_leaving { :home } else { :list(shown) }
}

fn search_row(edit shown: Listing) {
  if not shown.is_typing_query {
    return ui.label(
      if shown.query.is_empty() { "" } else { "Showing “{shown.query}”" },
      style: caution,
    )
  }

  ui.autofocus("Find")
  is_entered =
    field("Find", edit shown.query, "a name, a need, a topic or some news, and then Enter")
  if is_entered or ui.is_pressed(:tab) { shown.is_typing_query = false }
  if ui.has_changed("query", shown.query) { shown.selected = 0 }
}

fn shelf_tabs(circle: Circle, edit shown: Listing, today: Date) {
  titles = Shelf.all.map(
    shelf => "{shelf.title} {circle.requests.count(held => shown.shows(held, shelf, today))}"
  )
  var tab: Size = Int(shown.shelf)
  ui.row(() => {
    ui.tabs("shelves", titles.map(title => title[..]), edit tab, takes_focus: false)
    ui.spacer()
    ui.label("← → to change", style: muted)
  })

  if Shelf.all[tab] != shown.shelf { (shown.shelf, shown.selected) = (Shelf.all[tab], 0) }
}

fn request_keys(edit state: App, index: Size, today: Date) {
  claim circle.keeps_waiting_times(old state.circle.requests, state.circle.requests)
  claim circle.keeps_permissions(old state.circle.requests, state.circle.requests)

  held = state.circle.requests[index]
  key_row(() => {
    if key(:char('c'), if held.standing.needs_call { "call made" } else { "needs a call" }) {
      state.circle.set_needs_call(index, not held.standing.needs_call)
    }

    if held.standing.status is not :answered and key(:char('a'), "answered") {
      state.circle.mark(index, :answered, today)
    }

    if held.is_active(today) {
      if key(:char('r'), "rest 4 weeks") { state.circle.mark(index, :resting, today) }
      choice_key(edit state, index)
    } else if key(:char('b'), "bring back") {
      state.circle.bring_back(index)
    }
  })
}

fn choice_key(edit state: App, index: Size) {
  // The key turns this request's choice on or off, and changes nothing else.
  spec was = (old state.circle.requests)[index]
  claim state.circle.requests[index]
    == if key(:char('i'), _) returned true {
      Request {
        ..was,
        standing: request.Standing { ..was.standing, is_chosen: not was.standing.is_chosen },
      }
    } else {
      was
    }

  claim circle.keeps_others(old state.circle.requests, state.circle.requests, index)

  is_chosen = state.circle.requests[index].standing.is_chosen
  if key(:char('i'), if is_chosen { "take the choice back" } else { "choose for next sitting" }) {
    state.circle.set_chosen(index, not is_chosen)
  }
}

fn upkeep_keys(edit state: App, index: Size, today: Date) {
  news_key(edit state, index)
  editing_keys(edit state, index, today)
  if key(:char('x'), "erase") { state.dialog = :erase(index) }
}
