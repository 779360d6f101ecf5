// A plain record of a circle, as someone who watched the leader's keys would keep it. The tests of
// random keys compare the program with it, so it uses none of the program's rules.
import time { Date }
import unicode
import extra/tui
import ./app { App }
import ./circle { Circle }
import ./follow_up { Question }
import ./listing { Listing }
import ./plan { Place }
import ./request { News, Permission, Request }
import ./sheet

// `line` has the requests' indexes with the longest wait first, and the others are by index.
data Waits { line: List<Int>, since: List<Date>, turns: List<List<Date>>, choices: List<Bool> }

// When a request was last said to be urgent, and how many turns it had had by then.
data Tick { on: Date, earlier_turns: Size }

pub type Minutes {
  waits: Waits,
  wishes: List<Permission?>,
  ticks: List<Tick?>,
  news: List<List<News>>,
  before_marks: List<Waits> = [],
}

// Starts from requests that haven't had a turn, and aren't chosen.
pub fn Minutes.new(requests: [Request]) -> Minutes {
  Minutes {
    waits: Waits {
      line: List.filled_by(requests.size, index => Int(index)),
      since: requests.map(held => held.standing.added),
      turns: requests.map(_ => List<Date>()),
      choices: requests.map(_ => false),
    },
    ticks: requests.map(held => if held.details.is_urgent {
      some(Tick { on: held.standing.added, earlier_turns: 0 })
    } else {
      none
    }),
    news: requests.map(held => held.news),
    wishes: requests.map(held => held.permission),
  }
}

// Notes a key that took the program from `was` to `now`.
pub fn Minutes.note(edit self, key: tui.Key, was: App, now: App, today: Date) {
  match was.dialog {
    some(:details(none, form)) if key is :enter and now.dialog is some(:sharing(_, _)) => {
      @waits.line.push(@wishes.size)
      @waits.since.push(today)
      @waits.turns.push([])
      @waits.choices.push(false)
      @wishes.push(none)
      @news.push([])
      @ticks.push(none)
      if form.is_urgent { @note_tick(@ticks.size - 1, today) }
    }
    some(:details(some(index), form)) if key is :enter and now.dialog is none => {
      if not form.is_urgent { @ticks[index] = none }
      if form.is_urgent and @ticks[index] is none { @note_tick(index, today) }
    }
    some(:news(index, form)) if key is :enter and not form.words.is_blank() =>
      @news[index].insert(0, News { heard: today, words: form.words.trim() })
    some(:remove_news(index, position, _)) if key is :char('y') => { @news[index].remove(position) }
    some(:sharing(index, form)) if key is :enter =>
      @note_wish(index, form.wording, form.last_day, today)
    some(:erase(index)) if key is :char('y') => {
      @waits.line =
        @waits.line.filter(other => other != index).map(other => other - Int(other > index))
      @waits.since.remove(index)
      @waits.turns.remove(index)
      @waits.choices.remove(index)
      @wishes.remove(index)
      @ticks.remove(index)
      @news.remove(index)
    }
    some(_) => {}
    none => match (was.screen, key) {
      (:asking_permission(index), :char('y')) =>
        @note_wish(index, copy @wishes[index]?.wording else "", "", today)
      (:asking_permission(index), :char('n')) => @wishes[index] = none
      (:following_up(questions), _) => @note_answer(key, questions[0], today)
      (:sitting(current), _) => @note_mark(key, current.places, today)
      (:list(shown), :char(letter)) if not shown.is_typing_query =>
        @note_list_key(letter, shown, was.circle, today)
      else => @before_marks.clear()
    }
  }
}

fn Minutes.note_tick(edit self, index: Size, today: Date) {
  @ticks[index] = Tick { on: today, earlier_turns: @waits.turns[index].size }
}

// The listing only says which row the leader is looking at. A new day can shorten it.
fn Minutes.note_list_key(edit self, letter: Char, shown: Listing, was: Circle, today: Date) {
  rows = shown.rows(was, today)
  index = (rows.get(shown.selected) else rows.last()) else return
  is_active = is_waiting(was.requests[index], today)
  if letter is 'i' and is_active { @waits.choices[index] = not @waits.choices[index] }
  if letter is 'a' or (letter is 'r' and is_active) { @waits.choices[index] = false }
}

fn Minutes.note_answer(edit self, key: tui.Key, asked: Question, today: Date) {
  if key is :char('a') { @waits.choices[asked.index] = false }
  if asked.subject is not :urgency { return }
  if key is :char('y') { @note_tick(asked.index, today) }
  if key is :char('n') { @ticks[asked.index] = none }
}

fn Minutes.note_wish(edit self, index: Size, wording: Str, typed_day: Str, today: Date) {
  if unicode.words(wording).all(word => unicode.display_width(word) == 0) {
    @wishes[index] = none
    return
  }

  wanted = if typed_day.is_blank() { today.plus_days(90) } else { Date.parse(typed_day.trim()) }
  if wanted is some(last_day) and last_day >= today {
    @wishes[index] = Permission { wording: wording.trim(), given: today, last_day }
  }
}

fn Minutes.note_mark(edit self, key: tui.Key, places: [Place], today: Date) {
  if key is :char('u') and @before_marks.pop() is some(before) { @waits = before }
  if key is not :char('p' | 'c' | 'a' | 'r' | 's') { return }

  place = places.get(@before_marks.size) else return
  @before_marks.push(@waits)
  if key is not :char('s') { @waits.choices[place.index] = false }
  if key is :char('p' | 'c') {
    @waits.line.retain(other => other != place.index)
    @waits.line.push(place.index)
    @waits.since[place.index] = today
    @waits.turns[place.index].push(today)
  }
}

fn is_waiting(held: Request, today: Date) -> Bool {
  match held.standing.status {
    :open => true
    :resting(since) => time.days_between(since, today) is not 0..=27
    :answered => false
  }
}

fn Minutes.has_lapsed(self, index: Int, today: Date) -> Bool {
  tick = @ticks[index] else return false
  time.days_between(tick.on, today) > 14
    and @waits.turns[index][tick.earlier_turns..].any(turn => turn > tick.on)
}

fn Minutes.awaits_news(self, index: Int, held: Request, today: Date) -> Bool {
  event = held.details.event else return false
  event < today and @news[index].all(entry => entry.heard <= event)
}

fn Minutes.check_follow_ups(self, was: App, now: App, today: Date) {
  requests = now.circle.requests
  for index, held in requests {
    expect held.news == @news[index] and held.details.is_urgent == (@ticks[index] is not none)
    expect held.has_urgency_lapsed(today) == @has_lapsed(index, today)
  }

  active = @waits.line.filter(index => is_waiting(requests[index], today))
  due = active.filter(
    index => @has_lapsed(index, today) or @awaits_news(index, requests[index], today)
  )
  expect follow_up.due(requests, today).map(index => Int(index)) == due

  if now.screen is :following_up(questions) and was.screen is not :following_up(_) {
    expect questions[0].index == due[0]
    expect (questions[0].subject is :event) == @awaits_news(due[0], requests[due[0]], today)
  }
}

pub fn Minutes.check(self, was: App, now: App, today: Date) {
  requests = now.circle.requests
  expect requests.map(held => held.waiting_since()) == @waits.since
  expect @waits.line.map(index => requests[index].standing.ticket).is_sorted()
  expect requests.map(held => held.permission) == @wishes
  expect requests.map(held => held.standing.is_chosen) == @waits.choices
  @check_follow_ups(was, now, today)

  var allowed = List<Text>()
  for index, wish in @wishes {
    if wish is some(given)
        and given.given <= today <= given.last_day
        and is_waiting(requests[index], today) {
      allowed.push(given.wording.words().list().join(" "))
    }
  }

  entries =
    sheet.text(now.circle, today).split_text("\n* ").map(entry => entry.words().list().join(" "))
  expect entries[1..] == allowed

  if now.screen is :sitting(begun) and was.screen is not :sitting(_) {
    line = @waits.line.filter(index => is_waiting(requests[index], today))
    planned = begun.places.map(place => Int(place.index))
    expect planned[0] == line[0] and planned.all(index => line.has(index))
    expect Set.of(planned).size == planned.size
      and planned.size == min(line.size, now.circle.places)

    chosen = line[1..].filter(index => @waits.choices[index])
    expect chosen.first_items(now.circle.places - 1).all(index => planned.has(index))
  }
}
