// These tests break each rule in `State.rules` on purpose. The routes never do, so nothing else
// would notice if a rule were weakened or removed.
import ./day { Hours, LostDay }
import ./samples { at, early_on, march, spring }
import ./term { RotationDay }
import ./timetable { Event }

const first_of_march = march(1).start_of_day()

// The first rule that Ann breaks by making this edit, in this role and at this time. That's the
// rule's message if it has one, and otherwise its name.
fn broken_in(
  before: State,
  make_edit: fn(edit State),
  role: Int = access.principal_role,
  now: Moment = first_of_march,
) -> Text? {
  var after = copy before, tx = saved_state.fake_tx("ann", now, role)
  make_edit(edit after)
  saved_state.run_rules(before, after, edit tx)
  tx.broken_rule.map(rule => "{rule.text()}")
}

fn with_term_but_no_days() -> State {
  var state = State {}
  state.terms.put("t", spring())
  state
}

// The rule that someone in this role breaks by this edit to a term that has no days.
fn broken_as(role: Int, make_edit: fn(edit State)) -> Text? {
  broken_in(with_term_but_no_days(), make_edit, role)
}

// The rule that the principal breaks by this edit to the spring term, in which revision 2 closed
// March 9.
fn broken_by(make_edit: fn(edit State)) -> Text? {
  var before = State {}
  before.add_term("t", spring(), day.lay_out(spring()))
  publish_on(edit before, march(9), closed_on(9))
  broken_in(before, make_edit)
}

fn broken_by_publishing(changed: Day) -> Text? {
  broken_by(state => publish_on(edit state, changed.date, changed))
}

fn closed_on(date: Int) -> Day {
  Day { ..day.lay_out(spring())[0], date: march(date), status: :closed(:skip) }
}

const snow_draft = Draft { term: "t", title: "Snow", changes: [] }

fn publish_on(edit state: State, date: Date, after: Day?) {
  changed = Difference { date, before: state.days.get(date), after }
  state.publish("d", snow_draft, :skip, [changed], [], Moment.epoch())
}

fn put_day(edit state: State, published: Day) {
  state.days.put(published.date, published)
  state.revision += 1
}

fn push_out(edit state: State, term_id: Str) {
  state.pushed_out.put(term_id, [Lineup.of(spring().rotation[0])])
  state.revision += 1
}

test "only the principal changes the published schedule" {
  role = each(access.family_role, access.office_role, access.principal_role)
  rule: Text? = if role == access.principal_role {
    none
  } else {
    "only the principal changes the published schedule"
  }

  next = Term { ..spring(), first_day: march(22), last_day: march(26) }
  expect broken_as(role, state => state.terms.put("u", next)) == rule
  first = day.lay_out(spring())[0]
  expect broken_as(role, state => put_day(edit state, first)) == rule
  expect broken_as(role, state => state.replaced_days.put((first.date, 0), Version { day: none }))
    == rule
  expect broken_as(role, state => push_out(edit state, "t")) == rule
  expect broken_as(role, state => state.deleted_periods.put(0, next.periods)) == rule
  nothing = Publication { title: "Nothing", recovery: :skip, at: Moment.epoch(), dates: [] }
  expect broken_as(role, state => state.publications.put(0, nothing)) == rule
}

test "no request changes the school's time zone" {
  role = each(access.family_role, access.office_role, access.principal_role)
  expect broken_as(role, state => { state.time_zone = "Etc/GMT+12" })
    == "no request changes the school's time zone"
}

fn add_drafts(edit state: State, count: Int) {
  for i in 0..count { state.drafts.put("{i}", snow_draft) }
}

test "only staff change drafts, and there are at most 1,000" {
  expect broken_as(access.family_role, state => add_drafts(edit state, 1))
    == "only staff change drafts"
  expect broken_as(access.office_role, state => add_drafts(edit state, 1_000)) is none
  expect broken_as(access.office_role, state => add_drafts(edit state, 1_001))
    == "there are too many drafts"
}

test "each change to the days makes a new revision" {
  (role, rule) = (access.principal_role, "each change to the days makes a new revision")
  first = day.lay_out(spring())[0]
  expect broken_as(role, state => state.days.put(first.date, first)) == rule
  expect broken_as(role, state => state.pushed_out.put("t", [first.lineup])) == rule
  expect broken_as(role, state => { state.revision -= 1 }) == rule
}

// The rule that the principal breaks by replacing a day at this time on March 8.
fn broken_by_replacing(old_day: Day?, new_day: Day?, minute: Int = 0) -> Text? {
  var before = with_term_but_no_days()
  if old_day is some(saved) { put_day(edit before, saved) }
  now = march(8).start_of_day() + 1m * minute
  broken_in(before, state => publish_on(edit state, march(8), new_day), now: now)
}

const fixed_days = "past days and pinned exam days never move"

test "a day can't be changed, removed or added once it has begun" {
  open = day.lay_out(spring())[0]
  closed = Day { ..open, status: :closed(:skip) }
  minute = each(at(7, 59), at(8, 0))
  rule: Text? = if minute < at(8, 0) { none } else { fixed_days }
  expect broken_by_replacing(open, closed, minute) == rule
  expect broken_by_replacing(closed, open, minute) == rule
  expect broken_by_replacing(open, none, minute) == rule
  expect broken_by_replacing(none, open, minute) == rule
}

test "an exam day can lose its pin, and nothing else" {
  open = day.lay_out(spring())[0]
  exam = Day { ..open, is_exam: true }
  expect broken_by_replacing(exam, open) is none
  expect broken_by_replacing(exam, none) == fixed_days
  expect broken_by_replacing(exam, Day { ..exam, status: :closed(:skip) }) == fixed_days
  expect broken_by_replacing(exam, Day { ..open, status: :closed(:skip) }) == fixed_days
}

const own_bells = "a day's bells are those of its own hours and periods"

test "a day can't be saved with bells for other hours" {
  rally = Event { name: "Rally", start: at(9, 0), end: at(10, 0) }
  choices = [
    Hours {},
    Hours { late_start: at(8, 30) },
    Hours { early_dismissal: at(13, 30) },
    Hours { early_dismissal: at(13, 31) },
    Hours { assemblies: [rally] },
    Hours { assemblies: [Event { ..rally, name: "Fair" }] },
    Hours { assemblies: [Event { ..rally, start: at(9, 1) }] },
    Hours { assemblies: [Event { ..rally, end: at(10, 1) }] },
  ]

  (built_for, stated) = (choices[each(0..8)], choices[each(0..8)])
  first = day.lay_out(spring())[0]
  built = first.opened(spring(), built_for, first.lineup, early_on(1))
  :open(_, times) = built.status else panic("it's open")
  expect broken_by_publishing(Day { ..first, status: :open(stated, times) })
    == if stated == built_for { none } else { own_bells }
}

test "a day can't be saved with bells for other periods, or for another term" {
  days = day.lay_out(spring())
  expect broken_by_publishing(Day { ..days[0], lineup: days[1].lineup }) == own_bells
  expect broken_by_publishing(Day { ..days[1], date: days[0].date }) is none

  var moved_lunch = spring(), no_lunch = spring(), early_end = spring(), short_class = spring()
  moved_lunch.bells.lunches = [Event { name: "Lunch", start: at(11, 0), end: at(11, 31) }]
  no_lunch.bells.lunches = []
  early_end.bells.end -= 1
  for other in [moved_lunch, no_lunch, early_end] {
    expect broken_by_publishing(day.lay_out(other)[0]) == own_bells
  }

  short_class.bells.shortest_class = 1
  fair = Event { name: "Fair", start: at(11, 30), end: at(14, 30) }
  hours = Hours { late_start: at(10, 0), assemblies: [fair] }
  expect broken_by_publishing(days[0].opened(short_class, hours, days[0].lineup, early_on(1)))
    == own_bells
}

test "a day can't be saved outside its term, or under another date" {
  stray = Day { ..day.lay_out(spring())[0], date: march(22) }
  key = march(each(13, 22))
  expect broken_by(state => {
    state.days.put(key, stray)
    state.revision += 1
  }) == own_bells
}

fn delete_spring(edit state: State) { state.remove_term("t", spring(), state.days_of(spring())) }

test "a term is never edited, overlapped or deleted without its days" {
  rule = "a term is never edited, overlapped or deleted without its days"
  next = Term { ..spring(), first_day: march(20), last_day: march(26) }
  expect broken_by(state => state.terms.put("u", next)) is none
  expect broken_by(state => state.terms.put("u", Term { ..next, first_day: march(19) })) == rule
  expect broken_by(state => state.terms.put("t", Term { ..spring(), name: "Fall" })) == rule
  expect broken_by(state => state.terms.remove("t")) == rule
  expect broken_by(state => delete_spring(edit state)) is none
}

fn make_up_on(date: Int, lost: Int, recovery: Recovery = :skip) -> Day {
  Day {
    ..day.lay_out(spring())[0],
    date: march(date),
    makes_up: LostDay { date: march(lost), recovery },
  }
}

// The spring term, in which March 15 is skipped, and made up on March 24.
fn with_a_make_up_day() -> State {
  var state = State {}
  state.add_term("t", spring(), day.lay_out(spring()))
  publish_on(edit state, march(15), closed_on(15))
  publish_on(edit state, march(24), make_up_on(24, 15))
  state
}

test "each make-up day stands for a closed day of its own" {
  rule = "each make-up day stands for a closed day of its own"
  expect broken_by_publishing(make_up_on(13, 9)) is none
  expect broken_by_publishing(make_up_on(13, 10)) == rule
  expect broken_by_publishing(make_up_on(14, 13)) == rule
  expect broken_by_publishing(make_up_on(8, 9)) == rule
  expect broken_by_publishing(make_up_on(13, 9, :push)) == rule
  expect broken_by_publishing(Day { ..make_up_on(13, 9), status: :closed(:skip) }) == rule

  before = with_a_make_up_day()
  expect broken_in(before, state => publish_on(edit state, march(24), none)) is none
  expect broken_in(before, state => publish_on(edit state, march(20), make_up_on(20, 15))) == rule
  reopened = each(none, day.lay_out(spring())[5])
  expect broken_in(before, state => publish_on(edit state, march(15), reopened)) == rule
}

test "no date belongs to two terms, whichever comes first" {
  first_day = each(22, 24, 25)
  next = Term { ..spring(), first_day: march(first_day), last_day: march(26) }
  expect broken_in(with_a_make_up_day(), state => state.terms.put("u", next))
    == if first_day > 24 {
      none
    } else {
      "a term is never edited, overlapped or deleted without its days"
    }

  var before = with_a_make_up_day()
  publish_on(edit before, march(24), none)
  before.terms.put("u", next)
  expect broken_in(before, state => publish_on(edit state, march(24), make_up_on(24, 15)))
    == if first_day > 24 { none } else { "a make-up day is before the next term" }
}

type LaterDate = Int where 20 <= it <= 29
type Booking = two_day_term(id: u8, first_day: LaterDate) | make_up(LaterDate)

test "however many terms there are, a booking is refused just if a date would belong to two" (
  bookings: List<Booking>,
) {
  var state = State {}, in_later_terms = Set<Int>(), made_up_on: Int? = none
  state.add_term("t", spring(), day.lay_out(spring()))
  publish_on(edit state, march(15), closed_on(15))
  for i, booking in bookings {
    var after = copy state
    match booking {
      :two_day_term(id, first_day) => {
        term = Term { ..spring(), first_day: march(first_day), last_day: march(first_day + 1) }
        after.terms.put("{id} {i}", term)
        is_free = first_day > (made_up_on else 19)
          and not in_later_terms.has(first_day)
          and not in_later_terms.has(first_day + 1)
        expect (broken_in(state, edited => { edited = copy after }) is none) == is_free
        if not is_free { continue }
        in_later_terms.extend([first_day, first_day + 1])
      }
      :make_up(date) => {
        // The make-up day moves to this date.
        if made_up_on is some(earlier) { publish_on(edit after, march(earlier), none) }
        is_free = in_later_terms.all(taken => taken > date)
        expect (broken_in(
          after,
          edited => publish_on(edit edited, march(date), make_up_on(date, 15)),
        ) is none) == is_free
        expect spring().can_run_to(march(date), after.calendar_of("t", spring()).next_term)
          == is_free
        if not is_free { continue }
        publish_on(edit after, march(date), make_up_on(date, 15))
        made_up_on = date
      }
    }

    state = after
  }
}

test "a term isn't deleted without its make-up days" {
  before = with_a_make_up_day()
  expect broken_in(before, state => delete_spring(edit state)) is none
  expect broken_in(before, state => state.remove_term("t", spring(), day.lay_out(spring())))
    == "a term is never edited, overlapped or deleted without its days"
}

test "a deleted term's periods are kept" {
  rule = "a deleted term's periods are kept"
  expect broken_by(state => {
    delete_spring(edit state)
    state.deleted_periods.remove(state.revision)
    if each(false, true) { state.deleted_periods.put(state.revision, ["1"]) }
  }) == rule

  var before = State {}
  before.deleted_periods.put(1, spring().periods)
  expect broken_in(before, state => state.deleted_periods.remove(1)) == rule
}

test "a term that an earlier release deleted borrows its successor's periods, if they fit" {
  var state = State {}
  state.add_term("t", spring(), day.lay_out(spring()))
  delete_spring(edit state)
  state.deleted_periods.remove(state.revision)
  expect state.day_as_of(march(8), 1) is some(found) and found.periods is none

  fits = each(false, true)
  renamed = Term {
    ..spring(),
    periods: ["P1"],
    rotation: [RotationDay { name: "A", periods: ["P1"] }],
  }

  next = if fits { spring() } else { renamed }
  state.add_term("u", next, day.lay_out(next))
  expect state.day_as_of(march(8), 1)?.periods == if fits { next.periods } else { none }
}

test "pushed-out days don't outlast their term" {
  rule = "pushed-out days don't outlast their term"
  expect broken_by(state => push_out(edit state, "u")) == rule

  var before = with_term_but_no_days()
  push_out(edit before, "t")
  expect broken_in(before, state => state.terms.remove("t")) == rule
}

test "a date's earlier versions are kept" {
  rule = "a date's earlier versions are kept"
  first = day.lay_out(spring())[0]
  expect broken_by_publishing(closed_on(8)) is none
  expect broken_by(state => put_day(edit state, Day { ..first, is_exam: true })) is none
  expect broken_by(state => put_day(edit state, closed_on(8))) == rule
  expect broken_by(state => {
    put_day(edit state, closed_on(8))
    state.replaced_days.put((march(8), state.revision), Version { day: closed_on(8) })
  }) == rule

  expect broken_by(state => state.replaced_days.remove((march(9), 2))) == rule
  expect broken_by(state => state.replaced_days.put((march(9), 2), Version { day: closed_on(9) }))
    == rule
  expect broken_by(state => state.replaced_days.put((march(9), 1), Version { day: closed_on(9) }))
    == rule
}

test "a version is only ever what its date had" {
  for (version, is_true) in [(day.lay_out(spring())[0], true), (closed_on(8), false)] {
    expect broken_by(state => {
      state.revision += 1
      state.replaced_days.put((march(8), state.revision), Version { day: version })
    }) == if is_true { none } else { "a date's earlier versions are kept" }
  }
}

test "a date's versions are kept when its day is deleted, and when it gets another" {
  rule = "a date's earlier versions are kept"
  expect broken_by(state => {
    state.days.remove(march(10))
    state.revision += 1
  }) == rule

  var before = State {}
  before.add_term("t", spring(), day.lay_out(spring()))
  delete_spring(edit before)
  before.terms.put("t", spring())
  is_recorded = each(false, true)
  expect broken_in(before, state => {
    put_day(edit state, closed_on(8))
    if is_recorded {
      state.replaced_days.put((march(8), state.revision), Version { day: none })
    }
  }) == if is_recorded { none } else { rule }
}

fn add_students(edit state: State, family: Str, owner: Str, count: Int) {
  student = Student { name: "Sam", courses: Map() }
  for i in 0..count { state.students.put((family, "{i}"), Private(owner, student)) }
}

test "a family changes only its own students, and has at most 20" {
  role = each(access.family_role, access.principal_role)
  rule = "a family changes only its own students"
  expect broken_as(role, state => add_students(edit state, "ann", "ann", 20)) is none
  expect broken_as(role, state => add_students(edit state, "ann", "ann", 21))
    == "you have too many students"
  expect broken_as(role, state => add_students(edit state, "bo", "ann", 1)) == rule
  expect broken_as(role, state => add_students(edit state, "ann", "bo", 1)) == rule
}
