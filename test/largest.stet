// Runs the built server on the largest term, draft and choice that its limits allow, and kills it
// to see that what was published is on the disk. PROGRAM is the server, and URL is its address.
import exec
import json
import settings
import time { Date }
import web

fn start() -> exec.Child {
  program = settings.program("PROGRAM") else panic("PROGRAM isn't set")
  options = exec.Start {
    output: :pipe,
    error: :inherit,
    overrides: exec.any_environment(),
    settings: [
      exec.EnvVar { name: "SCHOOL_TIME_ZONE", value: "America/Chicago" },
      exec.EnvVar { name: "JOIN_CODE", value: "go-wildcats" },
      exec.EnvVar { name: "PRINCIPAL_NAME", value: "pat" },
      exec.EnvVar { name: "PRINCIPAL_PASSWORD", value: "a long password" },
    ],
  }

  :started(server) = exec.start(program, options) else panic("the server didn't start")
  if Exec.stream(server, :output)?.next() is none { panic("the server didn't start") }
  server
}

// The longest that a name may be, and alike up to its end.
fn name(number: Int) -> Text { number.zero_pad(200) }

fn periods_from(first: Int) -> List<Text> { List.filled_by(20, i => name((first + i) % 20)) }

fn clock(hour: Int, minute: Int) -> Text { "{hour.zero_pad(2)}:{minute.zero_pad(2)}" }

data RotationDay { name: Text, periods: List<Text> }
data Lunch { name: Text, start: Text, end: Text }

data Term is json.Json {
  name: Text,
  first_day: Date,
  last_day: Date,
  periods: List<Text>,
  rotation: List<RotationDay>,
  start: Text = "00:00",
  end: Text = "23:59",
  passing_minutes: Int = 3,
  shortest_class_minutes: Int = 5,
  lunches: List<Lunch>,
}

data Change {
  kind: Text,
  date: Date,
  name: Text? = none,
  start: Text? = none,
  end: Text? = none,
  lost: Date? = none,
}

Change is json.Json { lost as "for" }
data Draft is json.Json { term: Text, title: Text, changes: List<Change> }
data Swap is json.Json { date: Date, periods: List<Text> }
data Choice is json.Json { recovery: Text, swaps: List<Swap>, revision: Int?, draft_version: Int? }
data Student is json.Json { name: Text, courses: Map<Text, Text> }

fn changes_for(dates: [Date]) -> List<Change> {
  var changes: List<Change> = [Change { kind: "closure", date: dates[0] }]
  for i in 0..399 {
    (date, hour) = (dates[1 + i / 10], 1 + i % 10)
    (start, end) = (clock(hour, 30), clock(hour, 40))
    changes.push(Change { kind: "assembly", date, name: name(i), start, end })
  }

  changes
}

// Closes a day for each free date that can make one up, and then makes them all up.
fn make_ups_for(dates: [Date], last_day: Date) -> List<Change> {
  latest = last_day.plus_days(28) else panic("that's a date")
  free = dates[3].through(latest).filter(date => not dates.has(date))
  dates[1..=free.size].map(date => Change { kind: "closure", date })
    + List.filled_by(free.size, i => Change { kind: "make_up", date: free[i], lost: dates[1 + i] })
}

// Dismisses every day but the first, which is closed.
fn dismissals_for(dates: [Date]) -> List<Change> {
  dates[1..].map(date => Change { kind: "early_dismissal", date, end: "21:00" })
}

// Sends a GET, or a POST if there's a body, and prints how long it took.
fn call(api: web.Client, label: Str, path: Url, body: Str = "") -> json.Tree {
  began = Clock.monotonic()
  reply = if body.is_empty() {
    api.get_json<json.Tree>(path)
  } else {
    api.post_json<json.Tree>(path, body)
  }

  Console.print("{label}: {Clock.monotonic() - began}")
  reply
}

fn main() {
  url = settings.url("URL") else panic("URL isn't set")
  var api = web.Client { site: web.site(url) }, server = start()
  ann = `{"name":"ann","password":"a long password","code":"go-wildcats"}`
  _ = call(api, "join", "/join", ann)
  login = call(api, "login", "/login", `{"name":"pat","password":"a long password"}`)
  api.auth = web.bearer_from_secret(copy login.at("token").text(), url)

  first_day = time.date(Clock.now() + 48h)
  last_day = first_day.plus_days(365) else panic("that's a date")
  dates = first_day.through(last_day).filter(date => date.weekday() <= 5)
  term = Term {
    name: name(0),
    first_day,
    last_day,
    periods: periods_from(0),
    rotation: List.filled_by(30, i => RotationDay { name: name(i), periods: periods_from(i) }),
    lunches: List.filled_by(10, i => {
      Lunch { name: name(i), start: clock(11 + i, 0), end: clock(11 + i, 10 + i) }
    }),
  }

  term_id = copy call(api, "term", "/terms", json.encode(term)).at("id").text()
  draft = Draft { term: term_id, title: name(0), changes: changes_for(dates) }
  draft_id = copy call(api, "draft", "/drafts", json.encode(draft)).at("id").text()
  comparison = call(api, "comparison", "/drafts/{draft_id}/comparison")
  if comparison.at("options").items().count() != 2 { panic("an option is missing") }

  swaps = dates[1..101].map(date => Swap { date, periods: periods_from(0) })
  choice = Choice { recovery: "push", swaps, revision: none, draft_version: none }
  preview = call(api, "preview", "/drafts/{draft_id}/preview", json.encode(choice))
  decision = Choice { ..choice, revision: preview.at("revision").int(), draft_version: 1 }
  _ = call(api, "publish", "/drafts/{draft_id}/publish", json.encode(decision))

  student = Student { name: name(0), courses: Map.of(term.periods, period => (period, period)) }
  student_id = copy call(api, "student", "/students", json.encode(student)).at("id").text()

  _ = exec.stop(server, :kill, 0s)
  server = start()
  calendar = call(api, "calendar", "/terms/{term_id}")
  for shown in preview.at("options").item(0).at("changed_days").items() {
    if not calendar.at("days").items().any(saved => saved.json() == shown.json()) {
      panic("a previewed day wasn't saved")
    }
  }

  changes = call(api, "changes", "/students/{student_id}/changes?limit=200")
  if changes.at("days").item(0).at("now").at("schedule").text() != "closed" {
    panic("the family isn't shown the closure")
  }

  storms = Draft { ..draft, changes: dismissals_for(dates) }
  storms_id = copy call(api, "dismissal draft", "/drafts", json.encode(storms)).at("id").text()
  compared = call(api, "dismissal comparison", "/drafts/{storms_id}/comparison")
  dismissing = Choice { ..decision, revision: compared.at("revision").int() }
  _ = call(api, "dismissal publish", "/drafts/{storms_id}/publish", json.encode(dismissing))
  shortened = call(api, "dismissal changes", "/students/{student_id}/changes?limit=200")
  last_bells = shortened.at("days").items().filter_map(shown => {
    shown.at("now").at("last_bell").opt_text().map(bell => "{bell}")
  })

  if last_bells.is_empty() or last_bells.any(bell => bell != "21:00") {
    panic("the family isn't shown the dismissals")
  }

  make_ups = Draft { ..draft, changes: make_ups_for(dates, last_day) }
  make_ups_id = copy call(api, "make-up draft", "/drafts", json.encode(make_ups)).at("id").text()
  weighed = call(api, "make-up comparison", "/drafts/{make_ups_id}/comparison")
  last_swaps = dates.last_items(100).map(date => Swap { date, periods: periods_from(0) })
  repaying = Choice { ..decision, swaps: last_swaps, revision: weighed.at("revision").int() }
  _ = call(api, "make-up publish", "/drafts/{make_ups_id}/publish", json.encode(repaying))
  repaid = call(api, "make-up calendar", "/terms/{term_id}")
  if repaid.at("owed").items().count() != 1 { panic("only the first closure should be owed") }
  _ = call(api, "make-up changes", "/students/{student_id}/changes?limit=200")

  // Every pair of days is tried once there are fewer than 20 suggestions, so take them until then.
  no_changes = json.encode(Draft { ..draft, changes: [] })
  loop {
    id = copy call(api, "evening draft", "/drafts", no_changes).at("id").text()
    seen = call(api, "evening comparison", "/drafts/{id}/comparison")
    suggested = seen.at("options").item(0).at("suggested_swaps").decode<List<Swap>>()
    if suggested.size < 20 { break }

    evening = Choice { ..decision, swaps: suggested, revision: seen.at("revision").int() }
    _ = call(api, "evening publish", "/drafts/{id}/publish", json.encode(evening))
  }

  if exec.stop(server, :term, 10s) is not :exited(0) { panic("the server didn't stop cleanly") }
}
