import ./day { Hours }
import ./samples { at, early_on, spring }
import ./timetable { Event }

fn taking(period: Name) -> Student {
  Student { name: "Sam", courses: Map.of_pairs([(period, Name("Art"))]) }
}

// Who notices a change to an A day, on which period 1 is before lunch, 2 is after it and 3 is off.
fn who_notices(hours: Hours, periods: List<Name>) -> Text {
  before = day.lay_out(spring())[0]
  after = before.opened(spring(), hours, before.lineup.teaching(periods, spring()), early_on(1))
  spring().periods.filter(period => taking(period).notices(before, after)).join(" ")
}

test "a swap is noticed by those whose class is dropped, added or moved" {
  expect who_notices(Hours {}, ["1", "2"]) == ""
  expect who_notices(Hours {}, ["1", "3"]) == "2 3"
  expect who_notices(Hours {}, ["2", "1"]) == "1 2"
}

test "everyone notices a late start or an assembly" {
  expect who_notices(Hours { late_start: at(9, 0) }, ["1", "2"]) == "1 2 3"
  rally = Event { name: "Rally", start: at(14, 0), end: at(14, 30) }
  expect who_notices(Hours { assemblies: [rally] }, ["1", "2"]) == "1 2 3"
}
