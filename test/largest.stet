// Runs the built server on the largest term that its limits allow, through four trials: the largest
// draft and choice, with a kill to see that they're on the disk; the most early dismissals; the
// most make-up days; and the longest search for a pair of swaps. Each starts from what the one
// before it published. PROGRAM is the server, and URL is its address.
import exec
import json
import settings
import time { Date }
import web

fn start() -> exec.Child {
  program = settings.program("PROGRAM") else panic("PROGRAM isn't set")
  options = exec.Start {
    output: :pipe,
    error: :inherit,
    overrides: exec.any_environment(),
    settings: [
      exec.EnvVar { name: "SCHOOL_TIME_ZONE", value: "America/Chicago" },
      exec.EnvVar { name: "JOIN_CODE", value: "go-wildcats" },
      exec.EnvVar { name: "PRINCIPAL_NAME", value: "pat" },
      exec.EnvVar { name: "PRINCIPAL_PASSWORD", value: "a long password" },
    ],
  }

  :started(server) = exec.start(program, options) else panic("the server didn't start")
  if Exec.stream(server, :output)?.next() is none { panic("the server didn't start") }
  server
}

// The longest that a name may be, and alike up to its end.
fn name(number: Int) -> Text { number.zero_pad(200) }

fn periods_from(first: Int) -> List<Text> { List.filled_by(20, i => name((first + i) % 20)) }

fn clock(hour: Int, minute: Int) -> Text { "{hour.zero_pad(2)}:{minute.zero_pad(2)}" }

data RotationDay { name: Text, periods: List<Text> }
data Lunch { name: Text, start: Text, end: Text }

data Term is json.Json {
  name: Text,
  first_day: Date,
  last_day: Date,
  periods: List<Text>,
  rotation: List<RotationDay>,
  start: Text = "00:00",
  end: Text = "23:59",
  passing_minutes: Int = 3,
  shortest_class_minutes: Int = 5,
  lunches: List<Lunch>,
}

data Change {
  kind: Text,
  date: Date,
  name: Text? = none,
  start: Text? = none,
  end: Text? = none,
  lost: Date? = none,
}

Change is json.Json { lost as "for" }
data Draft is json.Json { term: Text, title: Text, changes: List<Change> }
data Swap is json.Json { date: Date, periods: List<Text> }

data Choice is json.Json {
  recovery: Text = "push",
  swaps: List<Swap>,
  revision: Int? = none,
  draft_version: Int? = none,
}

data Student is json.Json { name: Text, courses: Map<Text, Text> }

// Closes the first day, and fills the rest of a draft with assemblies.
fn assemblies_for(dates: [Date]) -> List<Change> {
  var changes: List<Change> = [Change { kind: "closure", date: dates[0] }]
  for i in 0..399 {
    (date, hour) = (dates[1 + i / 10], 1 + i % 10)
    (start, end) = (clock(hour, 30), clock(hour, 40))
    changes.push(Change { kind: "assembly", date, name: name(i), start, end })
  }

  changes
}

// Closes a day for each free date that can make one up, and then makes them all up.
fn make_ups_for(dates: [Date], last_day: Date) -> List<Change> {
  latest = last_day.plus_days(28) else panic("that's a date")
  free = dates[3].through(latest).filter(date => not dates.has(date))
  dates[1..=free.size].map(date => Change { kind: "closure", date })
    + List.filled_by(free.size, i => Change { kind: "make_up", date: free[i], lost: dates[1 + i] })
}

// Dismisses every day but the first, which is closed.
fn dismissals_for(dates: [Date]) -> List<Change> {
  dates[1..].map(date => Change { kind: "early_dismissal", date, end: "21:00" })
}

// Sends a GET, or a POST if there's a body, and prints how long it took.
fn call(api: web.Client, label: Str, path: Url, body: Str = "") -> json.Tree {
  began = Clock.monotonic()
  reply = if body.is_empty() {
    api.get_json<json.Tree>(path)
  } else {
    api.post_json<json.Tree>(path, body)
  }

  Console.print("{label}: {Clock.monotonic() - began}")
  reply
}

// The term's id and its school days, the principal's client, and the id of a student who takes
// every period.
data School { api: web.Client, term: Text, dates: List<Date>, last_day: Date, student: Text }

fn open_school(url: Url) -> School {
  var api = web.Client { site: web.site(url) }
  ann = `{"name":"ann","password":"a long password","code":"go-wildcats"}`
  _ = call(api, "join", "/join", ann)
  login = call(api, "login", "/login", `{"name":"pat","password":"a long password"}`)
  api.auth = web.bearer_from_secret(copy login.at("token").text(), url)

  first_day = time.date(Clock.now() + 48h)
  last_day = first_day.plus_days(365) else panic("that's a date")
  dates = first_day.through(last_day).filter(date => date.weekday() <= 5)
  term = Term {
    name: name(0),
    first_day,
    last_day,
    periods: periods_from(0),
    rotation: List.filled_by(30, i => RotationDay { name: name(i), periods: periods_from(i) }),
    lunches: List.filled_by(10, i => {
      Lunch { name: name(i), start: clock(11 + i, 0), end: clock(11 + i, 10 + i) }
    }),
  }

  term_id = copy call(api, "term", "/terms", json.encode(term)).at("id").text()
  student = Student { name: name(0), courses: Map.of(term.periods, period => (period, period)) }
  student_id = copy call(api, "student", "/students", json.encode(student)).at("id").text()
  School { api, term: term_id, dates, last_day, student: student_id }
}

// Drafts the changes, and returns the draft's id and its comparison.
fn School.compare(self, trial: Str, changes: [Change]) -> (Text, json.Tree) {
  draft = Draft { term: @term, title: name(0), changes }
  id = copy call(@api, "{trial} draft", "/drafts", json.encode(draft)).at("id").text()
  comparison = call(@api, "{trial} comparison", "/drafts/{id}/comparison")
  (id, comparison)
}

// Publishes the draft with a push, as of the comparison or the preview that was seen.
fn School.publish(self, trial: Str, id: Str, seen: json.Tree, swaps: [Swap]) {
  decision = Choice { swaps, revision: seen.at("revision").int(), draft_version: 1 }
  _ = call(@api, "{trial} publish", "/drafts/{id}/publish", json.encode(decision))
}

fn School.calendar(self, trial: Str) -> json.Tree {
  call(@api, "{trial} calendar", "/terms/{@term}")
}

fn School.changes(self, trial: Str) -> json.Tree {
  call(@api, "{trial} changes", "/students/{@student}/changes?limit=200")
}

fn swaps_on(dates: [Date]) -> List<Swap> {
  dates.map(date => Swap { date, periods: periods_from(0) })
}

fn try_the_largest_choice(school: School, edit server: exec.Child) {
  (id, comparison) = school.compare("largest", assemblies_for(school.dates))
  if comparison.at("options").items().count() != 2 { panic("an option is missing") }

  swaps = swaps_on(school.dates[1..101])
  preview =
    call(school.api, "largest preview", "/drafts/{id}/preview", json.encode(Choice { swaps }))
  school.publish("largest", id, preview, swaps)

  _ = exec.stop(server, :kill, 0s)
  server = start()
  calendar = school.calendar("largest")
  for shown in preview.at("options").item(0).at("changed_days").items() {
    if not calendar.at("days").items().any(saved => saved.json() == shown.json()) {
      panic("a previewed day wasn't saved")
    }
  }

  if school.changes("largest").at("days").item(0).at("now").at("schedule").text() != "closed" {
    panic("the family isn't shown the closure")
  }
}

fn try_the_most_dismissals(school: School) {
  (id, comparison) = school.compare("dismissal", dismissals_for(school.dates))
  school.publish("dismissal", id, comparison, swaps_on(school.dates[1..101]))

  shortened = school.changes("dismissal")
  last_bells = shortened.at("days").items().filter_map(shown => {
    shown.at("now").at("last_bell").opt_text().map(bell => "{bell}")
  })

  if last_bells.is_empty() or last_bells.any(bell => bell != "21:00") {
    panic("the family isn't shown the dismissals")
  }
}

fn try_the_most_make_up_days(school: School) {
  (id, comparison) = school.compare("make-up", make_ups_for(school.dates, school.last_day))
  school.publish("make-up", id, comparison, swaps_on(school.dates.last_items(100)))

  repaid = school.calendar("make-up")
  if repaid.at("owed").items().count() != 1 { panic("only the first closure should be owed") }
  _ = school.changes("make-up")
}

// Every pair of days is tried once there are fewer than 20 suggestions, so take them until then.
fn try_every_pair_of_days(school: School) {
  loop {
    (id, comparison) = school.compare("evening", [])
    suggested = comparison.at("options").item(0).at("suggested_swaps").decode<List<Swap>>()
    if suggested.size < 20 { return }

    school.publish("evening", id, comparison, suggested)
  }
}

fn main() {
  url = settings.url("URL") else panic("URL isn't set")
  var server = start()
  school = open_school(url)
  try_the_largest_choice(school, edit server)
  try_the_most_dismissals(school)
  try_the_most_make_up_days(school)
  try_every_pair_of_days(school)
  if exec.stop(server, :term, 10s) is not :exited(0) { panic("the server didn't stop cleanly") }
}
