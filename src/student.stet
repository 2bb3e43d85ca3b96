// A student, as their family describes them.
import ./names { Name }

// The course that they take in each period. A period that isn't here is free.
pub type Courses = Map<Name, Name> where it.size <= 20, "must have at most 20 periods"

pub data Student { name: Name, courses: Courses }
