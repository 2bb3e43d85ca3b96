// The routes for each family's own students.
import error
import json { Json }
import time { Date }
import server/http { Created, Reply, Request, Response, SignedIn }
import server/private_rows { Private }
import server/verbs { Verbs }
import ./access
import ./names { Name }
import ./news
import ./state { database, State }
import ./student { Courses, DayInTerm, Student }
import ./views { BlockView, ClockTime, DayView, PageSize, Schedule }

pub fn add_routes(edit router: http.Router<Text>) {
  router.write("POST /students", create)
  router.read("GET /students", list)
  router.write("PUT /students/:id", update)
  router.write("DELETE /students/:id", delete)
  router.read("GET /students/:id/changes", list_changes)
}

data StudentBody is Json { name: Name, courses: Courses }

// A mistyped period would hide its changes from the family, so each has to be in some term.
fn StudentBody.check_periods(self, state: State) {
  known = state.terms.all().values().flat_map(term => term.periods)
  if not @courses.all((period, _) => known.has(period)) {
    fail error.bad_request("a course is in a period that no term has", code: "unknown_period")
  }
}

data StudentView is Json { id: Text, name: Text, courses: Courses }

fn StudentView.of(id: Str, student: Student) -> StudentView {
  StudentView { id, name: student.name, courses: student.courses }
}

fn create(caller: SignedIn<Text>, request: Request, body: StudentBody) -> Response {
  database.write(request, caller, (state, tx) => {
    body.check_periods(state)
    (id, student) = (tx.new_id(), Student { name: body.name, courses: body.courses })
    state.students.insert(access.family_changing(tx).key(id), Private(tx.user_id, student))
    Created(StudentView.of(id, student)).respond()
  })
}

data StudentList is Json { students: List<StudentView> }

fn list(caller: SignedIn<Text>, request: Request) -> StudentList {
  database.read(request, state => {
    family = access.family_asking(caller)
    keys = state.students.all().under(caller.id).keys()
    StudentList { students: keys.map(((_, id)) => StudentView.of(id, family.student(state, id))) }
  })
}

fn update(caller: SignedIn<Text>, request: Request, id: Str, body: StudentBody) -> Response {
  database.write(request, caller, (state, tx) => {
    family = access.family_changing(tx)
    saved = family.student(state, id)
    body.check_periods(state)
    student = saved.edited(body.name, body.courses, state.revision)
    state.students.put(family.key(id), Private(tx.user_id, student))
    http.json_of(200, StudentView.of(id, student))
  })
}

fn delete(caller: SignedIn<Text>, request: Request, id: Str) -> Response {
  database.write(request, caller, (state, tx) => {
    family = access.family_changing(tx)
    _ = family.student(state, id)
    state.students.remove(family.key(id))
    http.empty(204)
  })
}

// A day as one student has it.
data OwnDay {
  schedule: Schedule,
  rotation_day: Text? = none,
  first_bell: ClockTime? = none,
  last_bell: ClockTime? = none,
  blocks: List<BlockView> = [],
}

fn OwnDay.of(student: Student, version: DayInTerm?) -> OwnDay {
  day = version?.day else return OwnDay { schedule: :no_school }
  DayView { schedule, rotation_day, .. } = DayView.of(day)
  blocks = student.blocks_in(version).map(block => {
    var view = BlockView.of(block)
    if block.activity is :class(period) { view.course = student.courses.get(period) }
    view
  })

  OwnDay {
    schedule,
    rotation_day,
    first_bell: day.first_bell().map(bell => ClockTime(bell)),
    last_bell: day.last_bell().map(bell => ClockTime(bell)),
    blocks,
  }
}

// Every page shows the revision that the first one did. Otherwise a change to an earlier page's
// dates would be counted as seen.
data Cursor { revision: Int, place: Text }

Cursor is Shown {
  fn text(self) -> Text { "{@revision}.{@place}" }
}

Cursor is FromText {
  misfit = "must be the `next` of an earlier page"

  fn read(text: Str) -> Cursor? {
    (revision, place) = text.cut('.')
    Cursor { revision: try revision.to_int(), place: try place }
  }
}

// `since` is the revision that the family last saw, and 0 is each term as it was first set up.
data Wanted is http.Query { since: Size = 0, from: Date?, cursor: Cursor?, limit: PageSize = 50 }

data ChangedDay { date: Date, was: OwnDay, now: OwnDay }
data ChangeList is Json { revision: Int, days: List<ChangedDay>, next: Cursor? }

fn list_changes(caller: SignedIn<Text>, request: Request, id: Str, wanted: Wanted) -> ChangeList {
  now = Clock.now()
  database.read(request, state => {
    student = access.family_asking(caller).student(state, id)
    revision = wanted.cursor?.revision else state.revision
    if not wanted.since <= revision <= state.revision {
      fail error.bad_request("there's no such revision yet", code: "unknown_revision")
    }

    // A date whose term was deleted is only in the history, which has a row for each change to it.
    history = state.replaced_days.all().from(wanted.from else state.school_time(now).date)
    page = history.page(wanted.cursor?.place else "", wanted.limit, ((date, changed_at), _) => {
      if not state.is_first_change(date, changed_at) { return none }

      found = try news.on(state, student, date, wanted.since, revision)
      ChangedDay { date, was: OwnDay.of(student, found.was), now: OwnDay.of(student, found.now) }
    })

    next = page.next.map(place => Cursor { revision, place })
    ChangeList { revision, days: page.items, next }
  })
}
