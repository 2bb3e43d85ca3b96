// What the scenes share: sample terms, requests, readers of replies, people and a school.
import json { Json }
import time { Date }
import server/scenarios { Reply, TestClient, anonymous, as_user, wait }

// Dates and terms.

// Spring is in March 2027, and Winter and the terms after it are in 2030.
pub fn january(day_of_month: Int) -> Date { Date { year: 2030, month: 1, day: day_of_month } }

pub fn february(day_of_month: Int) -> Date { Date { year: 2030, month: 2, day: day_of_month } }

pub fn wait_until(moment: Str) {
  wait((time.parse(moment) else panic("that's a time")) - Clock.now())
}

// Ten school days, which read ABCABCABCA. Each of three periods sits out every third day.
pub const spring = `{"name":"Spring","first_day":"2027-03-08","last_day":"2027-03-19",`
  + `"periods":["1","2","3"],"rotation":[{"name":"A","periods":["1","2"]},`
  + `{"name":"B","periods":["3","1"]},{"name":"C","periods":["2","3"]}],`
  + `"start":"08:00","end":"14:30","passing_minutes":5,"shortest_class_minutes":30,`
  + `"lunches":[{"name":"Lunch","start":"11:00","end":"11:30"}]}`

// Ten school days in 2030, which read the same. Each of six periods meets every third day.
pub const winter = `{"name":"Winter","first_day":"2030-01-07","last_day":"2030-01-18",`
  + `"periods":["1","2","3","4","5","6"],"rotation":[{"name":"A","periods":["1","2"]},`
  + `{"name":"B","periods":["3","4"]},{"name":"C","periods":["5","6"]}],`
  + `"start":"08:00","end":"15:00","passing_minutes":5,"shortest_class_minutes":30,`
  + `"lunches":[{"name":"Lunch","start":"11:15","end":"11:45"}]}`

// Like Winter, but between these dates in 2030.
pub fn winter_between(first_day: Str, last_day: Str) -> Text {
  winter.replace("01-18", last_day).replace("01-07", first_day)
}

// Like Winter, but in February, and with its periods called P1 to P6.
pub fn renamed_term() -> Text {
  var term = winter_between("02-04", "02-15")
  for i in 1..=6 { term = term.replace("\"{i}\"", "\"P{i}\"") }
  term
}

// Changes and swaps.

// One of a draft's changes, as it's sent. There's a function for each kind.
pub data Change {
  kind: Text,
  date: Date,
  name: Text? = none,
  start: Text? = none,
  end: Text? = none,
  lost: Date? = none,
}

pub Change is Json { lost as "for" }

pub fn closure(date: Date) -> Change { Change { kind: "closure", date } }

pub fn regular(date: Date) -> Change { Change { kind: "regular", date } }

pub fn late_start(date: Date, start: Str) -> Change { Change { kind: "late_start", date, start } }

pub fn dismissal(date: Date, end: Str) -> Change { Change { kind: "early_dismissal", date, end } }

pub fn rally(date: Date, start: Str, end: Str) -> Change {
  Change { kind: "assembly", date, name: "Rally", start, end }
}

pub fn make_up(date: Date, lost: Date) -> Change { Change { kind: "make_up", date, lost } }

// Closes January 8, and makes it up on the 12th.
pub fn saturday_for_the_8th() -> List<Change> {
  [closure(january(8)), make_up(january(12), january(8))]
}

// The body that edits a draft.
pub fn edited(version: Int, title: Str, changes: [Change]) -> Text {
  `{"version":` + "{version}" + `,"title":"` + title + `","changes":` + json.encode(changes) + `}`
}

pub data Swap is Json { date: Date, periods: List<Text> }

pub fn swap_on(date: Date, periods: [Text]) -> Swap { Swap { date, periods } }

// A preview needs only the recovery. What's none is left out.
pub data Choice is Json {
  recovery: Text,
  swaps: List<Swap>?,
  revision: Int? = none,
  draft_version: Int? = none,
}

// Replies.

// A reply's status and error, as in "409 past_day".
pub fn refusal(reply: Reply) -> Text { "{reply.status()} {reply.text_at("error")}" }

// A refusal, with the month and the day that are at fault.
pub fn refusal_on(reply: Reply) -> Text { "{refusal(reply)} {reply.text_at("field")[5..]}" }

pub fn month_and_day(date: Date) -> Text { "{date.month.zero_pad(2)}-{date.day.zero_pad(2)}" }

// Writes the dates at this path as in "01-08 01-15".
pub fn dates_at(reply: Reply, path: Str) -> Text {
  json.decode<List<Date>>(reply.json_at(path)).map(date => month_and_day(date)).join(" ")
}

// A day and its blocks, as the public calendar has them.
pub data ShownBlock is Json { start: Text, end: Text, kind: Text, name: Text? }

pub data ShownDay is Json {
  date: Date,
  schedule: Text,
  rotation_day: Text?,
  swapped: Bool,
  exam: Bool,
  makes_up: Date?,
  blocks: List<ShownBlock>,
}

pub fn shown_on(date: Date) -> ShownDay {
  json.decode<ShownDay>(anonymous().get("/days/{date}").body)
}

pub fn ShownDay.classes(self) -> List<Text> {
  @blocks.filter(block => block.kind == "class").filter_map(block => block.name)
}

// Writes each class, lunch and assembly as in "3 08:00-11:10".
pub fn ShownDay.times(self) -> Text {
  @blocks.filter_map(block => block.name.map(name => "{name} {block.start}-{block.end}")).join(", ")
}

// Writes the days of the month in a student's changes, as in "09 11".
pub fn changed_dates(reply: Reply) -> Text {
  List.filled_by(reply.int_at("days.size"), i => "{reply.text_at("days.{i}.date")[8..]}").join(" ")
}

// Writes each changed day as in "12 no_school>regular".
pub fn news(reply: Reply) -> List<Text> {
  List.filled_by(reply.int_at("days.size"), i => {
    (was, now) = (reply.text_at("days.{i}.was.schedule"), reply.text_at("days.{i}.now.schedule"))
    "{reply.text_at("days.{i}.date")[8..]} {was}>{now}"
  })
}

// People.

pub fn sign_up(name: Str) -> TestClient {
  as_user(name).with_login(anonymous().post("/join", "name={name}&password={name}+password", :form))
}

pub fn log_in(name: Str) -> TestClient {
  as_user(name)
    .with_login(anonymous().post("/login", "name={name}&password={name}+password", :form))
}

// Signs someone up, and has the principal appoint them to the office. Returns their id too.
pub fn hire(principal: TestClient, name: Str) -> (TestClient, Text) {
  joined = anonymous().post("/join", "name={name}&password={name}+password", :form)
  id = joined.text_at("id")
  expect principal.put("/staff/{id}", "").status() == 204
  (as_user(name).with_login(joined), id)
}

// A student's body, with a course of this name in each of these periods.
pub fn taking(periods: [Text], name: Str = "Sam", course: Str = "Chemistry") -> Text {
  courses = periods.map(period => "{json.quote(period)}:{json.quote(course)}")
  `{"name":` + json.quote(name) + `,"courses":{` + courses.join(",") + `}}`
}

pub const sam = taking(["3"])
pub const kim_without_courses = taking([], "Kim")

// Returns the new student's path.
pub fn add_student(family: TestClient, student: Str) -> Text {
  "/students/{family.post("/students", student).text_at("id")}"
}

// Signs up a family, and returns it with its student's path.
pub fn family_of(student: Str) -> (TestClient, Text) {
  ann = sign_up("ann")
  (ann, add_student(ann, student))
}

// The school, and what its staff do.

// A school with one term, its principal and one person in the office.
pub data School { pat: TestClient, oli: TestClient, term: Text }

pub fn open_school(term: Str = spring) -> School {
  pat = log_in("pat")
  (oli, _) = hire(pat, "oli")
  School { pat, oli, term: pat.post("/terms", term).text_at("id") }
}

// Winter, with January 8 published as skipped.
pub fn school_that_skipped_the_8th() -> School {
  school = open_school(winter)
  expect school.letters_after([closure(january(8))], "skip") == "A-CABCABCA"
  school
}

pub fn School.try_draft(self, changes: [Change]) -> Reply {
  body = `{"term":"` + @term + `","title":"Snow","changes":` + json.encode(changes) + `}`
  @oli.post("/drafts", body)
}

// Returns the new draft's path.
pub fn School.draft(self, changes: [Change]) -> Text {
  "/drafts/{@try_draft(changes).text_at("id")}"
}

pub fn School.preview(self, draft: Str, recovery: Str, swaps: List<Swap>? = none) -> Reply {
  @oli.post("{draft}/preview", json.encode(Choice { recovery, swaps }))
}

// The body that publishes a draft as it compares right now.
pub fn School.decision(self, draft: Str, recovery: Str, swaps: [Swap] = []) -> Text {
  seen = @pat.get("{draft}/comparison")
  (revision, draft_version) = (seen.int_at("revision"), seen.int_at("draft_version"))
  json.encode(Choice { recovery, swaps: copy swaps, revision, draft_version })
}

pub fn School.publish(self, changes: [Change], recovery: Str, swaps: [Swap] = []) -> Reply {
  draft = @draft(changes)
  @pat.post("{draft}/publish", @decision(draft, recovery, swaps))
}

// Publishes the changes, and returns the term's letters.
pub fn School.letters_after(self, changes: [Change], recovery: Str) -> Text {
  expect @publish(changes, recovery).status() == 200
  @letters()
}

pub fn School.has_term(self) -> Bool { anonymous().get("/terms/{@term}").status() != 404 }

pub fn School.calendar(self) -> List<ShownDay> {
  if not @has_term() { return [] }

  json.decode<List<ShownDay>>(anonymous().get("/terms/{@term}").json_at("days"))
}

// Writes each day's rotation day, or a dash if it's closed. A make-up day is in brackets.
pub fn School.letters(self) -> Text {
  letters = @calendar().map(shown => {
    letter = if shown.schedule == "closed" { "-" } else { shown.rotation_day else "?" }
    if shown.makes_up is none { letter } else { "[{letter}]" }
  })

  letters.join("")
}

// The term's owed dates, each as a month and a day.
pub fn School.owed(self) -> Text { dates_at(anonymous().get("/terms/{@term}"), "owed") }
