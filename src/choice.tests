import ./samples { march, spring }

test "a date has changed if its day differs, or if it gains or loses one" {
  days = day.lay_out(spring())
  closed = Day { ..days[1], status: :closed(:skip) }
  expect changed_days(days, days).is_empty()
  expect changed_days(days[1..4], [days[0], closed, days[2]]) == [
    Difference { date: march(8), before: none, after: days[0] },
    Difference { date: march(9), before: days[1], after: closed },
    Difference { date: march(11), before: days[3], after: none },
  ]
}
