// These tests break each rule in `State.rules` on purpose. The routes never do, so nothing else
// would notice if a rule were weakened or removed.
import ./samples { at, march, spring }

// Whether the rules let Ann, in this role, make this edit.
fn is_allowed(role: Int, make_edit: fn(edit State)) -> Bool {
  before = State {}
  var after = copy before, tx = saved_state.fake_tx("ann", march(1).start_of_day(), role)
  make_edit(edit after)
  saved_state.run_rules(before, after, edit tx)
  tx.broken_rule is none
}

fn put_day(edit state: State, published: Day) {
  state.days.put(published.date, published)
  state.revision += 1
}

test "only the principal changes the published schedule" {
  role = each(access.family_role, access.office_role, access.principal_role)
  is_principal = role == access.principal_role
  expect is_allowed(role, state => state.terms.put("t", spring())) == is_principal
  first = day.lay_out(spring())[0]
  expect is_allowed(role, state => put_day(edit state, first)) == is_principal
  expect is_allowed(role, state => state.publish("Nothing", :skip, [], Moment.epoch()))
    == is_principal
}

fn add_drafts(edit state: State, count: Int) {
  for i in 0..count {
    state.drafts.put("{i}", Draft { term: "t", title: "Snow", changes: [] })
  }
}

test "only staff change drafts, and there are at most 1,000" {
  expect not is_allowed(access.family_role, state => add_drafts(edit state, 1))
  expect is_allowed(access.office_role, state => add_drafts(edit state, 1_000))
  expect not is_allowed(access.office_role, state => add_drafts(edit state, 1_001))
}

test "each change to the days makes a new revision" {
  first = day.lay_out(spring())[0]
  expect not is_allowed(access.principal_role, state => state.days.put(first.date, first))
  expect not is_allowed(access.principal_role, state => { state.revision -= 1 })
}

// Whether the principal may replace a day at this time on March 8.
fn may_save(old_day: Day?, new_day: Day?, minute: Int) -> Bool {
  var before = State {}
  if old_day is some(saved) { put_day(edit before, saved) }
  now = march(8).start_of_day() + 1m * minute
  var after = copy before, tx = saved_state.fake_tx("pat", now, access.principal_role)
  after.days.remove(march(8))
  after.revision += 1
  if new_day is some(saved) { put_day(edit after, saved) }
  saved_state.run_rules(before, after, edit tx)
  tx.broken_rule is none
}

test "a day can't be changed, removed or added once it has begun" {
  open = day.lay_out(spring())[0]
  closed = Day { ..open, status: :closed(:skip) }
  minute = each(at(7, 59), at(8, 0))
  in_time = minute < at(8, 0)
  expect may_save(open, closed, minute) == in_time and may_save(closed, open, minute) == in_time
  expect may_save(open, none, minute) == in_time and may_save(none, open, minute) == in_time
}

test "an exam day can lose its pin, and nothing else" {
  open = day.lay_out(spring())[0]
  exam = Day { ..open, is_exam: true }
  expect may_save(exam, open, 0) and not may_save(exam, none, 0)
  expect not may_save(exam, Day { ..exam, status: :closed(:skip) }, 0)
  expect not may_save(exam, Day { ..open, status: :closed(:skip) }, 0)
}

fn add_students(edit state: State, family: Str, owner: Str, count: Int) {
  student = Student { name: "Sam", courses: Map() }
  for i in 0..count { state.students.put((family, "{i}"), Private(owner, student)) }
}

test "a family changes only its own students, and has at most 20" {
  role = each(access.family_role, access.principal_role)
  expect is_allowed(role, state => add_students(edit state, "ann", "ann", 20))
  expect not is_allowed(role, state => add_students(edit state, "ann", "ann", 21))
  expect not is_allowed(role, state => add_students(edit state, "bo", "ann", 1))
  expect not is_allowed(role, state => add_students(edit state, "ann", "bo", 1))
}
