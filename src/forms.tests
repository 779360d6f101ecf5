import ./samples { day }

test "a request needs a name and a need" {
  blank = each("", "  ", "\u{a0}")
  expect DetailsForm { who: blank, need: "Work" }.details() fails Mistake.no_name
  expect DetailsForm { who: "Ann", need: blank }.details() fails Mistake.no_need
}

test "a date has to be a real one" {
  event = each("Friday", "2027-02-30", "1/9/2027")
  expect DetailsForm { who: "Ann", need: "Work", event }.details() fails Mistake.bad_date
}

test "spaces around an entry are dropped" {
  form = DetailsForm { who: " Ann ", need: "Work ", topic: " Jobs", event: " 2027-01-10 " }
  expect form.details() == Details { who: "Ann", need: "Work", topic: "Jobs", event: day(2) }
}
