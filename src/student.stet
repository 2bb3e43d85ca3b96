// A student, as their family describes them, and what a change means to them.
import ./day { Day }
import ./names { Name }
import ./term { Periods }
import ./timetable { Block }

// The course that they take in each period. A period that isn't here is free.
pub type Courses = Map<Name, Name> where it.size <= 20, "must have at most 20 periods"

// `periods_edited_at` is the schedule's revision when their family last changed which periods they
// take, or 0 if it never has. What it was shown up to then was for other classes.
pub data Student { name: Name, courses: Courses, periods_edited_at: Int = 0 }

// Returns the student as their family now describes them, at this revision of the schedule.
pub fn Student.edited(self, name: Name, courses: Courses, revision: Int) -> Student {
  claim result.name == name and result.courses == courses
  claim result.periods_edited_at
    == if every period: Name { courses.has(period) == @courses.has(period) } {
      @periods_edited_at
    } else {
      revision
    }

  keeps_periods = Set.of(courses.keys()) == Set.of(@courses.keys())
  Student {
    name,
    courses,
    periods_edited_at: if keeps_periods { @periods_edited_at } else { revision },
  }
}

// A day, with all of its term's periods. They're none if an earlier release deleted the term.
pub data DayInTerm { day: Day, periods: Periods? }

// Whether their courses are all for terms whose periods have other names.
fn Student.is_unplaced_in(self, periods: [Name]) -> Bool {
  not @courses.is_empty() and not periods.any(period => @courses.has(period))
}

// The blocks that the student has to be at, which for an unplaced one could be any class. Lunches
// are left out, since no draft moves one. A version of none is no school, here and below.
pub fn Student.blocks_in(self, version: DayInTerm?) -> List<Block> {
  DayInTerm { day, periods } = version else return []
  has_every_class = periods is some(known) and @is_unplaced_in(known)
  day.blocks().filter(block => match block.activity {
    :class(period) => has_every_class or @courses.has(period)
    :assembly(_) => true
    :passing | :free | :lunch(_) => false
  })
}

// Whether the student would notice the difference between two versions of a day. The first and
// last bells count even if they have no class then, since that's when the doors open and close.
pub fn Student.notices(self, before: DayInTerm?, after: DayInTerm?) -> Bool {
  claim if not result {
    (before?.day.is_open() else false) == (after?.day.is_open() else false)
      and before?.day.first_bell() == after?.day.first_bell()
      and before?.day.last_bell() == after?.day.last_bell()
      and @keeps_appointments(before, after)
      and @keeps_appointments(after, before)
  }

  claim if before == after { not result }

  before?.day.first_bell() != after?.day.first_bell()
    or before?.day.last_bell() != after?.day.last_bell()
    or @blocks_in(before) != @blocks_in(after)
}

// Each of the student's classes and assemblies on one day is on the other, at the same time. If
// they have courses, but none in the day's term, that goes for every class.
spec fn Student.keeps_appointments(self, one: DayInTerm?, other: DayInTerm?) -> Bool {
  DayInTerm { day, periods } = one else return true
  has_none_in_term = periods is some(known)
    and @courses.size > 0
    and every period in known { not @courses.has(period) }
  every block in day.blocks() {
    if block.activity is :assembly(_)
        or (block.activity is :class(period) and (@courses.has(period) or has_none_in_term)) {
      other is some(kept) and kept.day.blocks().has(block)
    }
  }
}
