// A student, as their family describes them, and what a change means to them.
import ./day { Day }
import ./names { Name }
import ./timetable { Block }

// The course that they take in each period. A period that isn't here is free.
pub type Courses = Map<Name, Name> where it.size <= 20, "must have at most 20 periods"

pub data Student { name: Name, courses: Courses }

// Whether the student has to be at this block. Lunches are left out, since no draft moves one.
pub fn Student.attends(self, block: Block) -> Bool {
  match block.activity {
    :class(period) => @courses.has(period)
    :assembly(_) => true
    :passing | :free | :lunch(_) => false
  }
}

// A day of none is no school, here and below.
pub fn Student.blocks_in(self, day: Day?) -> List<Block> {
  (day?.blocks() else []).filter(block => @attends(block))
}

// Whether the student would notice the difference between two versions of a day. The first bell
// counts even if they have no class then, since it's when the doors open.
pub fn Student.notices(self, before: Day?, after: Day?) -> Bool {
  claim if not result {
    (before?.is_open() else false) == (after?.is_open() else false)
      and before?.first_bell() == after?.first_bell()
      and @keeps_appointments(before, after)
      and @keeps_appointments(after, before)
  }

  claim if before == after { not result }

  before?.first_bell() != after?.first_bell() or @blocks_in(before) != @blocks_in(after)
}

// Each of the student's classes and assemblies on one day is on the other, at the same time.
spec fn Student.keeps_appointments(self, one: Day?, other: Day?) -> Bool {
  every block in (one?.blocks() else []) {
    if block.activity is :assembly(_)
        or (block.activity is :class(period) and @courses.has(period)) {
      other is some(kept) and kept.blocks().has(block)
    }
  }
}
