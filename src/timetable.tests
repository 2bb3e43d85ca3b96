import ./samples { at, regular_bells }

fn describe(timetable: Timetable) -> List<Text> {
  timetable.blocks.map(block => {
    what = match block.activity {
      :class(name) | :lunch(name) | :assembly(name) => name
      :passing => "passing"
      :free => "free"
    }

    "{block.start / 60}:{(block.start % 60).zero_pad(2)} {what}"
  })
}

fn rally(start: Minute, end: Minute) -> Event { Event { name: "Rally", start, end } }

test "classes share the time around lunch, and odd minutes go to the earliest" {
  timetable = build(regular_bells(), at(8, 0), at(14, 30), [], ["a", "b", "c", "d"])
  expect describe(timetable).join(", ")
    == "8:00 a, 9:25 passing, 9:30 b, 10:55 passing, 11:00 Lunch, "
      + "11:30 passing, 11:35 c, 13:00 passing, 13:05 d"

  late = build(regular_bells(), at(8, 1), at(14, 30), [], ["a", "b", "c", "d"])
  expect describe(late)[..3] == ["8:01 a", "9:26 passing", "9:31 b"]
}

test "a late start moves classes past lunch, and time that's too short for one is a break" {
  expect describe(build(regular_bells(), at(10, 45), at(14, 30), [], ["a", "b"])).join(", ")
    == "10:45 free, 11:00 Lunch, 11:30 passing, 11:35 a, 13:00 passing, 13:05 b"
}

test "an early end moves classes before lunch, and time that's too short for one is a break" {
  expect describe(build(regular_bells(), at(8, 0), at(12, 0), [], ["a", "b"])).join(", ")
    == "8:00 a, 9:25 passing, 9:30 b, 10:55 passing, 11:00 Lunch, 11:30 free"
}

test "an assembly keeps its time, and may run straight into lunch" {
  timetable =
    build(regular_bells(), at(8, 0), at(14, 30), [rally(at(10, 0), at(11, 0))], ["a", "b"])
  expect describe(timetable).join(", ")
    == "8:00 a, 9:55 passing, 10:00 Rally, 11:00 Lunch, 11:30 passing, 11:35 b"
}

test "a day that can't be built is refused" {
  (bells, end) = (regular_bells(), at(14, 30))
  expect build(bells, at(11, 1), end, [], ["a"]) fails :outside_the_day
  expect build(bells, at(8, 0), at(11, 29), [], ["a"]) fails :outside_the_day
  expect build(bells, at(8, 0), end, [rally(at(14, 0), at(14, 31))], ["a"]) fails :outside_the_day
  expect build(bells, at(8, 0), end, [rally(at(10, 0), at(11, 1))], ["a"]) fails :events_overlap
  expect build(bells, at(11, 0), end, [rally(at(11, 30), at(14, 0))], ["a"]) fails :day_too_short
  expect build(Bells { ..bells, lunches: [] }, at(14, 30), end, [], ["a"]) fails :day_too_short
}

// The most classes of this length that fit, found by packing them in minute by minute.
fn most_classes(bells: Bells, start: Int, end: Int, events: [Event], length: Int) -> Int {
  var count = 0, minute = start
  while minute + length <= end {
    is_clear = events.all(event => {
      minute + length + bells.passing <= event.start or event.end + bells.passing <= minute
    })

    if is_clear { count += 1 }
    minute += if is_clear { length + bells.passing } else { 1 }
  }

  count
}

test "a day is built whenever its classes can fit, and its shortest class can't be longer" {
  bells = Bells { ..regular_bells(), passing: each(0, 7) }
  start = each(at(8, 0), at(9, 13), at(10, 40), at(11, 0))
  end = each(at(11, 30), at(12, 5), at(13, 17), at(14, 30))
  rallies = [rally(at(11, 30), at(12, 45)), rally(at(13, 21), at(14, 30))]
  assemblies = rallies[each(0..=2)..].filter(event => event.end <= end)
  periods = List.filled_by(each(1..=9), i => Name("{i}"))
  events = bells.lunches + assemblies
  if most_classes(bells, start, end, events, bells.shortest_class) < periods.size {
    expect build(bells, start, end, assemblies, periods) fails :day_too_short
    return
  }

  blocks = build(bells, start, end, assemblies, periods).blocks
  lengths =
    blocks.filter(block => block.activity is :class(_)).map(block => block.end - block.start)
  shortest = lengths.min() else panic("there's a class")
  expect lengths.size == periods.size and shortest >= bells.shortest_class
  expect most_classes(bells, start, end, events, shortest + 1) < periods.size

  // Every minute has exactly one block, and each class has a passing period on each side.
  for minute in start..end {
    expect blocks.count(block => block.start <= minute < block.end) == 1
  }

  for i, block in blocks {
    if block.activity is not :class(_) or bells.passing == 0 { continue }
    for neighbor in [i - 1, i + 1].filter_map(j => blocks.get(j)) {
      expect neighbor.activity is :passing and neighbor.end - neighbor.start == bells.passing
    }
  }
}
