// A plain record of a circle, as someone who watched the leader's keys would keep it. The tests of
// random keys compare the program with it, so it uses none of the program's rules.
import time { Date }
import extra/tui
import ./app { App }
import ./plan { Place }
import ./request { Permission, Request }
import ./sheet

// `line` has the requests' indexes with the longest wait first, and `since` is by index.
data Waits { line: List<Int>, since: List<Date> }

pub type Minutes { waits: Waits, wishes: List<Permission?>, before_marks: List<Waits> = [] }

// Starts from requests that haven't had a turn.
pub fn Minutes.new(requests: [Request]) -> Minutes {
  Minutes {
    waits: Waits {
      line: List.filled_by(requests.size, index => Int(index)),
      since: requests.map(held => held.standing.added),
    },
    wishes: requests.map(held => held.permission),
  }
}

// Notes a key that took the program from `was` to `now`.
pub fn Minutes.note(edit self, key: tui.Key, was: App, now: App, today: Date) {
  match was.dialog {
    some(:details(none, _)) if key is :enter and now.dialog is some(:sharing(_, _)) => {
      @waits.line.push(@wishes.size)
      @waits.since.push(today)
      @wishes.push(none)
    }
    some(:sharing(index, form)) if key is :enter =>
      @note_wish(index, form.wording, form.last_day, today)
    some(:erase(index)) if key is :char('y') => {
      @waits.line =
        @waits.line.filter(other => other != index).map(other => other - Int(other > index))
      @waits.since.remove(index)
      @wishes.remove(index)
    }
    some(_) => {}
    none => match (was.screen, key) {
      (:asking(index), :char('y')) =>
        @note_wish(index, copy @wishes[index]?.wording else "", "", today)
      (:asking(index), :char('n')) => @wishes[index] = none
      (:sitting(current), _) => @note_mark(key, current.places, today)
      else => @before_marks.clear()
    }
  }
}

fn Minutes.note_wish(edit self, index: Size, wording: Str, typed_day: Str, today: Date) {
  if wording.is_blank() {
    @wishes[index] = none
    return
  }

  chosen = if typed_day.is_blank() { today.plus_days(90) } else { Date.parse(typed_day.trim()) }
  if chosen is some(last_day) and last_day >= today {
    @wishes[index] = Permission { wording: wording.trim(), given: today, last_day }
  }
}

fn Minutes.note_mark(edit self, key: tui.Key, places: [Place], today: Date) {
  if key is :char('u') and @before_marks.pop() is some(before) { @waits = before }
  if key is not :char('p' | 'c' | 'a' | 'r' | 's') { return }

  place = places.get(@before_marks.size) else return
  @before_marks.push(@waits)
  if key is :char('p' | 'c') {
    @waits.line.retain(other => other != place.index)
    @waits.line.push(place.index)
    @waits.since[place.index] = today
  }
}

fn is_waiting(held: Request, today: Date) -> Bool {
  match held.standing.status {
    :open => true
    :resting(since) => time.days_between(since, today) is not 0..=27
    :answered => false
  }
}

pub fn Minutes.check(self, was: App, now: App, today: Date) {
  requests = now.circle.requests
  expect requests.map(held => held.waiting_since()) == @waits.since
  expect @waits.line.map(index => requests[index].standing.ticket).is_sorted()
  expect requests.map(held => held.permission) == @wishes

  var allowed = List<Text>()
  for index, wish in @wishes {
    if wish is some(given)
        and given.given <= today <= given.last_day
        and is_waiting(requests[index], today) {
      allowed.push(given.wording.words().list().join(" "))
    }
  }

  entries =
    sheet.text(now.circle, today).split_text("\n* ").map(entry => entry.words().list().join(" "))
  expect entries[1..] == allowed

  if now.screen is :sitting(begun) and was.screen is not :sitting(_) {
    line = @waits.line.filter(index => is_waiting(requests[index], today))
    chosen = begun.places.map(place => Int(place.index))
    expect chosen[0] == line[0] and chosen.all(index => line.has(index))
    expect Set.of(chosen).size == chosen.size and chosen.size == min(line.size, now.circle.places)
  }
}
