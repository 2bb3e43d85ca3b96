// These tests find every route by themselves. They share one school, in which each family is a
// customer. The server's other tests are in scenes/, by subject.
import server/access_test { Customer }
import server/request_search
import server/scenarios { anonymous }
import server/two_worlds
import ./samples { march }
import ./scenes/helpers {
  School, add_student, closure, dismissal, edited, late_start, log_in, make_up, open_school, rally,
  regular, sam, sign_up, spring, swap_on,
}

// Runs the real server on a simulated network, disk and clock. The scene starts on Monday, March 1,
// 2027, just after 03:00 at the school.
pub fn with_server(scene: fn()) {
  variables: List<Str> = [
    "SCHOOL_TIME_ZONE=America/Chicago",
    "PRINCIPAL_NAME=pat",
    "PRINCIPAL_PASSWORD=pat password",
  ]

  scenarios.run(main, settings: variables, scene)
}

fn with_school(scene: fn()) { with_school_in(spring, scene) }

fn with_school_in(term: Str, scene: fn()) {
  with_server(() => {
    school = open_school(term)
    expect school.publish([closure(march(9))], "push").status() == 200
    expect school.publish([closure(march(19))], "skip").status() == 200
    expect school.pat.put("/exams/2027-03-18", "").status() == 204
    scene()
  })
}

fn set_up_family(name: Str) -> Customer {
  passwords = `{"old_password":"NAME password","new_password":"NAME password"}`
  _ = sign_up(name).post("/password", passwords.replace("NAME", name))
  (parent, spare) = (log_in(name), log_in(name))
  student = `{"name":"NAME junior","courses":{"1":"Art","3":"NAME Latin"}}`.replace("NAME", name)
  _ = parent.put(add_student(parent, student), student)

  (pat, oli) = (log_in("pat"), log_in("oli"))
  school = School { pat, oli, term: anonymous().get("/terms").text_at("terms.0.id") }

  // The access test makes up each kind of change from the first date, start and end that it finds
  // here. So that date is a make-up day, and those times suit each kind.
  changes = [
    make_up(march(20), march(19)),
    late_start(march(10), "10:00"),
    rally(march(11), "10:00", "10:30"),
    regular(march(12)),
    closure(march(15)),
    dismissal(march(17), "14:00"),
  ]

  draft = school.draft(changes)
  _ = oli.put(draft, edited(1, "Snow", changes))
  for recovery in ["skip", "push"] {
    _ = school.preview(draft, recovery, [swap_on(march(16), ["3", "2"])])
  }

  Customer {
    people: [parent],
    staff: [pat, oli],
    staff_only: ["/drafts/*", "/exams/*", "/staff/*", "POST DELETE /terms/*"],
    refused: [(oli, "POST PUT DELETE /terms/* /exams/* /staff/* /drafts/:id/publish")],
    leavers: [(spare, spare.new_request("POST", "/logout", ""))],
  }
}

// The access test gives a late start, an assembly and an early dismissal the same start and end,
// and no lunch could be after the first, before the last and clear of the assembly.
fn with_school_without_lunch(scene: fn()) {
  with_school_in(spring.replace(`{"name":"Lunch","start":"11:00","end":"11:30"}`, ""), scene)
}

test "each route keeps families apart, and keeps to its roles" with scenarios {
  set_time_limit(5m)

  // The published schedule is public, so it rightly still works for someone who has logged out.
  access_test.run(with_school_without_lunch, set_up_family, [
    :shared("GET /today"),
    :shared("GET /days/:date"),
    :shared("GET /terms/:id"),
  ])
}

// The search replays the set-up's requests, so the term is deleted again to leave its dates free.
// The access test can't share this, as it would take the new revision for a leak between families.
fn set_up_family_and_term(name: Str) -> Customer {
  family = set_up_family(name)
  pat = family.staff[0]
  april = spring.replace("03-08", "04-05").replace("03-19", "04-07")
  expect pat.delete("/terms/{pat.post("/terms", april).text_at("id")}").status() == 204
  family
}

test "no sequence of requests breaks a rule" (seed: request_search.Seed) with scenarios {
  set_time_limit(5m)
  request_search.run(with_school, seed, set_up_family_and_term)
}

test "nobody else, even the principal, can tell that Ann has a student" with scenarios {
  set_time_limit(5m)
  two_worlds.run(with_school, worlds => {
    (ann, bo) = (set_up_family("ann").people[0], set_up_family("bo").people[0])
    expect bo.put(add_student(bo, sam), sam).status() == 200
    outsiders = [bo, anonymous(), log_in("oli"), log_in("pat")]
    _ = worlds.secretly(owner: ann, outsiders, () => ann.post("/students", sam))
  })
}
