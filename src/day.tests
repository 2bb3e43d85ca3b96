import ./samples { at, march, spring }

test "the rotation carries on over weekends and holidays" {
  days = lay_out(Term { ..spring(), holidays: [march(10)] })
  expect days.map(day => "{day.date.day}{day.lineup.rotation_day}").join(" ")
    == "8A 9B 11C 12A 15B 16C 17A 18B 19C"
}

test "a day has begun from its first bell" {
  day = open_day(spring(), march(9), Hours { late_start: at(10, 0) }, lay_out(spring())[1].lineup)
  expect not day.has_begun(SchoolTime { date: march(8), minute: at(23, 59) })
  expect not day.has_begun(SchoolTime { date: march(9), minute: at(9, 59) })
  expect day.has_begun(SchoolTime { date: march(9), minute: at(10, 0) })
  expect day.has_begun(SchoolTime { date: march(10), minute: at(0, 0) })
}
