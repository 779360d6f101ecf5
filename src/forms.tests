import ./samples { day }

test "a request needs a name and a need" {
  blank = each("", "  ", "\u{a0}")
  expect DetailsForm { who: blank, need: "Work" }.details() fails Mistake.no_name
  expect DetailsForm { who: "Ann", need: blank }.details() fails Mistake.no_need
}

test "a date has to be a real one" {
  event = each("Friday", "2027-02-30", "1/9/2027")
  expect DetailsForm { who: "Ann", need: "Work", event }.details() fails Mistake.bad_date
}

test "spaces around an entry are dropped" {
  form = DetailsForm { who: " Ann ", need: "Work ", topic: " Jobs", event: " 2027-01-10 " }
  expect form.details() == Details { who: "Ann", need: "Work", topic: "Jobs", event: day(2) }
}

test "no wording means private" {
  expect SharingForm { wording: each("", " "), last_day: "2027-02-01" }.permission(day(0)) is none
}

test "permission lasts 90 days, or until the day that the person chose" {
  expect SharingForm { wording: "Ann" }.permission(day(0))?.last_day == day(90)
  expect SharingForm { wording: "Ann", last_day: "2027-01-08" }.permission(day(0))?.last_day
    == day(0)
  expect SharingForm { wording: "Ann", last_day: "2027-01-07" }.permission(
    day(0)
  ) fails Mistake.past_date
}

test "saving the form again doesn't extend a permission that still holds" {
  held = Permission { wording: "Ann", given: day(0), last_day: day(10) }
  expect SharingForm(held, day(10)).permission(day(10))?.last_day == day(10)
}

test "saving the form again doesn't start a permission that a wrong clock dated in the future" {
  held = Permission { wording: "Ann", given: day(30_000), last_day: day(30_090) }
  expect SharingForm(held, day(0)).permission(day(0)) fails Mistake.past_date
}

test "a form that isn't touched gives back the same details" (event: Date?, is_urgent: Bool) {
  details = Details { who: "Ann", need: "Work", topic: "Jobs", event, is_urgent }
  expect DetailsForm(details).details() == details
}
