// The routes for each family's own students.
import error
import json { Json }
import server/http { Created, Reply, Request, Response, SignedIn }
import server/private_rows { Private }
import server/verbs { Verbs }
import ./access
import ./names { Name }
import ./state { database, State }
import ./student { Courses, Student }

pub fn add_routes(edit router: http.Router<Text>) {
  router.write("POST /students", create)
  router.read("GET /students", list)
  router.write("PUT /students/:id", update)
  router.write("DELETE /students/:id", delete)
}

data StudentBody is Json { name: Name, courses: Courses }

// A mistyped period would hide its changes from the family, so each has to be in some term.
fn StudentBody.to_student(self, state: State) -> Student {
  known = state.terms.all().values().flat_map(term => term.periods)
  if not @courses.all((period, _) => known.has(period)) {
    fail error.bad_request("a course is in a period that no term has", code: "unknown_period")
  }

  Student { name: @name, courses: @courses }
}

data StudentView is Json { id: Text, name: Text, courses: Courses }

fn StudentView.of(id: Str, student: Student) -> StudentView {
  StudentView { id, name: student.name, courses: student.courses }
}

fn create(caller: SignedIn<Text>, request: Request, body: StudentBody) -> Response {
  database.write(request, caller, (state, tx) => {
    (id, student) = (tx.new_id(), body.to_student(state))
    state.students.insert(access.family_changing(tx).key(id), Private(tx.user_id, student))
    Created(StudentView.of(id, student)).respond()
  })
}

data StudentList is Json { students: List<StudentView> }

fn list(caller: SignedIn<Text>, request: Request) -> StudentList {
  database.read(request, state => {
    family = access.family_asking(caller)
    keys = state.students.all().under(caller.id).keys()
    StudentList { students: keys.map(((_, id)) => StudentView.of(id, family.student(state, id))) }
  })
}

fn update(caller: SignedIn<Text>, request: Request, id: Str, body: StudentBody) -> Response {
  database.write(request, caller, (state, tx) => {
    family = access.family_changing(tx)
    _ = family.student(state, id)
    student = body.to_student(state)
    state.students.put(family.key(id), Private(tx.user_id, student))
    http.json_of(200, StudentView.of(id, student))
  })
}

fn delete(caller: SignedIn<Text>, request: Request, id: Str) -> Response {
  database.write(request, caller, (state, tx) => {
    family = access.family_changing(tx)
    _ = family.student(state, id)
    state.students.remove(family.key(id))
    http.empty(204)
  })
}
