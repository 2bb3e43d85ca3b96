// These tests break each rule in `State.rules` on purpose. The routes never do, so nothing else
// would notice if a rule were weakened or removed.
import ./day
import ./samples { march, spring }

// Whether the rules let Ann, in this role, make this edit.
fn is_allowed(role: Int, make_edit: fn(edit State)) -> Bool {
  before = State {}
  var after = copy before, tx = saved_state.fake_tx("ann", march(1).start_of_day(), role)
  make_edit(edit after)
  saved_state.run_rules(before, after, edit tx)
  tx.broken_rule is none
}

fn publish(edit state: State, published: Day) {
  state.days.put(published.date, published)
  state.revision += 1
}

test "only the principal changes the published schedule" {
  role = each(access.family_role, access.office_role, access.principal_role)
  is_principal = role == access.principal_role
  expect is_allowed(role, state => state.terms.put("t", spring())) == is_principal
  first = day.lay_out(spring())[0]
  expect is_allowed(role, state => publish(edit state, first)) == is_principal
}

fn add_drafts(edit state: State, count: Int) {
  for i in 0..count {
    state.drafts.put("{i}", Draft { term: "t", title: "Snow", changes: [] })
  }
}

test "only staff change drafts, and there are at most 1,000" {
  expect not is_allowed(access.family_role, state => add_drafts(edit state, 1))
  expect is_allowed(access.office_role, state => add_drafts(edit state, 1_000))
  expect not is_allowed(access.office_role, state => add_drafts(edit state, 1_001))
}

test "each change to the days makes a new revision" {
  first = day.lay_out(spring())[0]
  expect not is_allowed(access.principal_role, state => state.days.put(first.date, first))
  expect not is_allowed(access.principal_role, state => { state.revision -= 1 })
}
