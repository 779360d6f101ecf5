// Planning a sitting on the first screen, and holding it.
import /src/circle { Circle }
import /src/samples { circle_of, dated, day, quiet, quiet_ones, three, urgent, with_room }
import /src/view { Leader, escape, remark_on, shows_in_order }

test "the home screen says why each request is in the next sitting" {
  var leader = Leader(circle_of([quiet("Ann"), urgent("Bo"), dated("Cy", 1)]))
  screen = leader.press("")
  for text in ["waited longest", "urgent", "tomorrow"] { expect screen.contains(text) }
  expect leader.press("----").contains("1 dated or urgent request doesn't fit")
  expect leader.press("---").contains("room for 1,")
  expect leader.press("+g").contains("room for 2, meeting every two weeks")
}

test "a date counts from 35 days before for a monthly circle, and g goes round to weekly" {
  var leader = Leader(circle_of([quiet("Ann"), quiet("Bo"), dated("Cy", 36), dated("Di", 35)]))
  home = leader.press("gg")
  expect home.contains("meeting every month") and leader.plan() == "Ann Di Bo Cy"
  expect remark_on(home, "Di") == "event in 35 days"
  expect leader.press("g").contains("meeting every week") and leader.plan() == "Ann Bo Cy Di"
}

test "+ does nothing to the longest sitting that a file can ask for" {
  var leader = Leader(three())
  leader.state.circle.places = 1 << 56
  expect leader.press("+").contains("room for {1 << 56},")
}

test "there's no sitting if nobody is waiting" {
  var leader = Leader(Circle())
  expect leader.press("\r").contains("Nobody is waiting")
}

test "a sitting shows one request at a time, and then what became of each" {
  var leader = Leader(three())
  first = leader.press("\r")
  expect first.contains("1 of 3") and first.contains("Ann") and not first.contains("Bo")
  expect leader.press("p").contains("A need of Bo's")
  summary = leader.press("sc")
  for text in ["prayed for", "skipped", "needs a call"] { expect summary.contains(text) }

  // Bo was skipped, and so is now first.
  expect leader.press("\r\r").contains("A need of Bo's")
}

test "a sitting's summary ignores h, e and w, and Esc leaves it though it isn't listed" {
  var leader = Leader(circle_of(quiet_ones("Ann Bo")))
  summary = leader.press("\rcc")
  expect summary.contains("The sitting is over") and not summary.contains("Esc")
  for keys in ["h", "e", "w"] { expect leader.press(keys) == summary }
  expect shows_in_order(leader.press(escape), ["The next sitting", "2 calls are still to be made"])
}

test "a skipped request holds the reserved place, and resting it frees that but keeps its wait" {
  var leader = Leader(with_room(2, [quiet("Ann"), quiet("Bo"), urgent("Cy")]))
  for (day_number, first, mark) in [
    (0, "Ann", "s"),
    (7, "Ann", "r"),
    (14, "Bo", "s"),
    (35, "Ann", "p"),
  ] {
    leader.today = day(day_number)
    expect leader.press("\r").contains("A need of {first}'s")
    _ = leader.press("{mark}p\r")
  }
}

test "a sitting that ends early leaves the rest waiting" {
  var leader = Leader(three())
  _ = leader.press("\rp" + escape)
  expect leader.press("\r").contains("A need of Bo's")
}

test "u takes back any marks, as far as the start of the sitting" {
  var leader = Leader(three())
  before = copy leader.state.circle
  mark = each("p", "c", "a", "r", "s")
  expect leader.press("\r{mark}p{mark}uuuu").contains("1 of 3")
  expect leader.state.circle == before
}

test "a date can be removed during the sitting that it was planned for" {
  var leader = Leader(circle_of([quiet("Ann"), dated("Bo", 1)]))
  expect leader.press("\rp").contains("event tomorrow")
  expect not leader.press("e\t\t\t\x15\r").contains("event")
}
