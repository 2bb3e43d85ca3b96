import ./samples { march, spring }

test "school days leave out weekends and holidays" {
  dates = Term { ..spring(), holidays: [march(10)] }.school_dates()
  expect dates.map(date => date.day) == [8, 9, 11, 12, 15, 16, 17, 18, 19]
}

test "a term's dates have to make sense" {
  expect spring().flaw() is none
  expect Term { ..spring(), last_day: march(7) }.flaw() == :ends_before_it_starts
  expect Term { ..spring(), holidays: [march(22)] }.flaw() == :holiday_outside_term
  expect Term { ..spring(), first_day: march(6), last_day: march(7) }.flaw() == :no_school_days
  expect Term { ..spring(), last_day: Date { year: 2028, month: 3, day: 7 } }.flaw() is none
  expect Term { ..spring(), last_day: Date { year: 2028, month: 3, day: 8 } }.flaw()
    == :longer_than_a_year
}

test "a rotation has to use each listed period, and no other" {
  expect Term { ..spring(), periods: ["1", "2", "3", "3"] }.flaw() == :repeated_name
  expect Term { ..spring(), periods: ["1", "2"] }.flaw() == :unknown_period
  expect Term { ..spring(), periods: ["1", "2", "3", "4"] }.flaw() == :period_never_meets
  twice = RotationDay { name: "A", periods: ["1", "2", "3", "1"] }
  expect Term { ..spring(), rotation: [twice] }.flaw() == :unknown_period
}

test "terms overlap if they share even one date" {
  expect spring().overlaps(Term { ..spring(), first_day: march(19), last_day: march(26) })
  expect spring().overlaps(Term { ..spring(), first_day: march(1), last_day: march(8) })
  expect not spring().overlaps(Term { ..spring(), first_day: march(20), last_day: march(26) })
}
