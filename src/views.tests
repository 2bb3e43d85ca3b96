test "a time reads back as it was written" {
  for minute in 0..1_440 {
    expect ClockTime.read("{ClockTime(minute)}") == ClockTime(minute)
  }

  expect "{ClockTime(485)}" == "08:05"
}

test "only hours and minutes are a time" {
  expect ClockTime.read(each("", "8:05", "24:00", "08:60", "08:05:30", "+8:05")) is none
}
