import ./day { Hours }
import ./samples { at, early_on, spring }
import ./timetable { Event }

fn taking(period: Name) -> Student {
  Student { name: "Sam", courses: Map.of_pairs([(period, Name("Art"))]) }
}

fn in_spring(day: Day) -> DayInTerm { DayInTerm { day, periods: spring().periods } }

// Who notices a change to an A day, on which period 1 is before lunch, 2 is after it and 3 is off.
fn who_notices(hours: Hours, periods: List<Name>) -> Text {
  before = day.lay_out(spring())[0]
  after = before.opened(spring(), hours, before.lineup.teaching(periods, spring()), early_on(1))
  spring().periods
    .filter(period => taking(period).notices(in_spring(before), in_spring(after)))
    .join(" ")
}

test "a swap is noticed by those whose class is dropped, added or moved" {
  expect who_notices(Hours {}, ["1", "2"]) == ""
  expect who_notices(Hours {}, ["1", "3"]) == "2 3"
  expect who_notices(Hours {}, ["2", "1"]) == "1 2"
}

test "everyone notices a late start, an early dismissal or an assembly" {
  expect who_notices(Hours { late_start: at(9, 0) }, ["1", "2"]) == "1 2 3"
  expect who_notices(Hours { early_dismissal: at(14, 0) }, ["1", "2"]) == "1 2 3"
  rally = Event { name: "Rally", start: at(14, 0), end: at(14, 30) }
  expect who_notices(Hours { assemblies: [rally] }, ["1", "2"]) == "1 2 3"
}

test "every class is a student's only if they have courses, and none in the term" {
  first = in_spring(day.lay_out(spring())[0])
  var sam = taking("P1")
  expect sam.blocks_in(first).map(block => block.activity) == [:class("1"), :class("2")]
  sam.courses["3"] = "Art"
  expect sam.blocks_in(first).is_empty()
  expect Student { name: "Kim", courses: Map() }.blocks_in(first).is_empty()
}
