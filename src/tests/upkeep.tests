// Adding, editing, finding and erasing requests, and ticking off calls.
import /src/circle { Circle }
import /src/request { Details }
import /src/samples { about, circle_of, day, names, quiet, quiet_ones, three }
import /src/view { Leader, down, escape, remark_on, right, with_expired }

test "a request is added from the form" {
  var leader = Leader(Circle())
  expect leader.press("").contains("Nobody is waiting")
  expect leader.press("nAnn\tA quiet operation\tHealth\t2027-01-11\t \r").contains("Ann")
  expect leader.state.circle.requests.map(held => held.details) == [
    Details {
      who: "Ann",
      need: "A quiet operation",
      topic: "Health",
      event: day(3),
      is_urgent: true,
    },
  ]

  expect not leader.session.has_quit()
}

test "a form with a mistake stays open, and Esc adds nothing" {
  var leader = Leader(Circle())
  screen = leader.press("nAnn\r")
  expect screen.contains("Say what the need is") and screen.contains("Ann")
  expect leader.press(escape).contains("Nobody is waiting")
  expect not leader.press("n").contains("Say what")
}

test "editing a request keeps its waiting time and its wording" {
  var leader = with_expired()
  before = copy leader.state.circle.requests[0]
  leader.today = day(5)
  expect leader.press("le Lee\r").contains("Ann Lee")
  after = leader.state.circle.requests[0]
  expect after.standing == before.standing and after.permission == before.permission
}

test "an edit or an erasure reaches the person who is shown" {
  var leader = Leader(three())
  _ = leader.press("\rpp" + escape)
  (keys, left) =
    each(("\re Lee\r", "Ann, Bo, Cy Lee"), ("le Lee\r", "Ann, Bo, Cy Lee"), ("lxy", "Ann, Bo"))
  _ = leader.press(keys)
  expect leader.state.circle.requests.map(held => copy held.details.who).join(", ") == left
}

test "erasing asks first" {
  var leader = Leader(three())
  expect leader.press("l{down}{down}x").contains("Cy: A need")
  expect leader.press(escape).contains("Active 3")
  screen = leader.press("xy")
  expect screen.contains("Active 2") and not screen.contains("Cy")
  expect leader.press("xyxy").contains("Nobody is here")
}

test "answered and resting requests are brought back with their waiting time" {
  var leader = Leader(three())
  before = copy leader.state.circle
  screen = leader.press("l{down}ra")
  for text in ["Active 1", "Resting 1", "Answered 1"] { expect screen.contains(text) }
  expect leader.press(right + right).contains("back in 28 days")
  expect leader.press("b{right}b").contains("Active 3")
  expect leader.state.circle == before
}

test "a call stays on the home screen until it's made" {
  var leader = Leader(three())
  expect leader.press("\rpc" + escape).contains("1 call is still to be made")
  calls = leader.press("c")
  expect calls.contains("Bo") and not calls.contains("Ann")
  expect leader.press("c").contains("Nobody is here")
  expect not leader.press(escape).contains("still to be made")
}

test "a call stays on the list when its request is answered" {
  var leader = Leader(circle_of(quiet_ones("Ann Bo")))
  _ = leader.press("\rcc" + escape)
  calls = leader.press("ca")
  expect calls.contains("Calls 2") and calls.contains("Answered 1")
  expect remark_on(calls, "Ann") == "answered"
}

test "typing a search marks nobody, and Enter gives the keys back to the list" {
  var leader = Leader(circle_of(quiet_ones("Ann Cára Carl Di")))
  before = copy leader.state.circle
  found = leader.press("l/car")
  expect found.contains("Active 2") and found.contains("Cára") and not found.contains("Ann")
  expect leader.state.circle == before

  _ = leader.press("\r{down}a")
  expect leader.state.circle.requests[2].standing.status is :answered
  expect leader.press(escape).contains("Active 3")
  expect leader.press("/di").contains("Active 1")
  _ = leader.press(escape)
  expect leader.press(escape).contains("The next sitting")
}

test "a name that's typed after / is searched for, even if Tab had left an earlier search" {
  var leader = Leader(circle_of([quiet("Ann"), quiet("Roxy")]))
  found = leader.press("l/\t/Roxy")
  expect names(leader.state.circle.requests) == "Ann Roxy"
  expect found.contains("Active 1") and not found.contains("Ann")
}

test "a click doesn't leave a search, and the arrows move through the list once it ends" {
  var leader = Leader(three())
  click_on_bo = "\x1b[<0;5;6M\x1b[<0;5;6m"
  expect leader.press("l/" + click_on_bo + "zxy").contains("Active 0")
  _ = leader.press(each("\x15\r", escape))
  expect leader.press("{down}{down}x").contains("Cy: A need")
}

test "a search covers every tab, and Esc ends it on the tab that's shown" {
  var leader =
    Leader(circle_of([about("Ann", "Health"), about("Cy", "Health"), about("Bo", "Work")]))

  active = leader.press("lr/health\r")
  expect active.contains("Active 1") and active.contains("Resting 1")
  expect active.contains("Cy's") and not active.contains("Ann") and not active.contains("Bo")

  resting = leader.press(right + right)
  expect resting.contains("Showing “health”") and remark_on(resting, "Ann") == "back in 28 days"
  expect not resting.contains("Cy") and not resting.contains("Bo")

  all = leader.press(escape)
  expect all.contains("Active 2") and not all.contains("Showing")
  expect remark_on(all, "Ann") == "back in 28 days"
}
