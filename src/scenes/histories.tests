// Drawn histories of a term, which judge the server by nothing but its public calendar. What they
// share comes first.
import json { Json }
import time { Date }
import server/scenarios { TestClient, anonymous, day, kill, start, wait }
import ../main { with_server }
import ../samples { DayIndex, march }
import ./helpers {
  Change, School, ShownBlock, ShownDay, Swap, changed_dates, closure, dismissal, family_of,
  late_start, make_up, open_school, rally, refusal, regular, sam, spring, swap_on, taking,
}

type WaitHours = Int where 0 <= it <= 40

type Mishap = snow | fog | rally | storm | thaw

fn Mishap.on(self, date: Date) -> Change {
  match self {
    :snow => closure(date)
    :fog => late_start(date, "10:00")
    :rally => rally(date, "13:00", "13:30")
    :storm => dismissal(date, "13:30")
    :thaw => regular(date)
  }
}

type Mishaps = List<(DayIndex, Mishap)> where it.size <= 3

// The principal publishes `delay` hours after the preview.
data Plan { mishaps: Mishaps, pushes: Bool, swapped: DayIndex?, delay: WaitHours }

// Returns the calendar that was previewed if that was published, and otherwise the one from before.
fn School.try_plan(self, plan: Plan, before: [ShownDay]) -> List<ShownDay> {
  drafted = @try_draft(plan.mishaps.map(((i, mishap)) => mishap.on(before[i].date)))
  if drafted.status() == 409 { return before }

  draft = "/drafts/{drafted.text_at("id")}"
  recovery = if plan.pushes { "push" } else { "skip" }
  swaps: List<Swap> = if plan.swapped is some(i) {
    [swap_on(before[i].date, ["3", "2"])]
  } else {
    []
  }

  preview = @preview(draft, recovery, swaps)
  if preview.status() == 409 { return before }

  changed = json.decode<List<ShownDay>>(preview.json_at("options.0.changed_days"))
  decision = @decision(draft, recovery, swaps)
  wait(1h * plan.delay)
  published = @pat.post("{draft}/publish", decision)
  if published.status() != 200 {
    is_late = plan.delay > 0 and refusal(published) == "409 past_day"
    expect is_late or (changed.is_empty() and refusal(published) == "409 no_change")
    return before
  }

  before.map(old_day => changed.first_where(new_day => new_day.date == old_day.date) else old_day)
}

// A day as a student has it.
data ToldDay { first_bell: Text? = none, last_bell: Text? = none, blocks: List<ShownBlock> }

// The first and last bells, the assemblies, and the classes in these periods.
fn ShownDay.for_periods(self, taken: Set<Text>) -> ToldDay {
  own = @blocks.filter(block => block.kind == "assembly" or taken.has(block.name else ""))
  ToldDay { first_bell: @blocks.first()?.start, last_bell: @blocks.last()?.end, blocks: own }
}

// Sam takes period 3. In a term that doesn't have it, any class could be his.
fn School.sams_periods(self) -> Set<Text> {
  periods = json.decode<List<Text>>(anonymous().get("/terms/{@term}").json_at("term.periods"))
  if periods.has("3") { Set.of(["3"]) } else { Set.of(periods) }
}

// Chicago's clocks go forward in the middle of the term.
fn ShownDay.has_begun(self) -> Bool {
  is_summer = "{Clock.now()}" >= "2027-03-14T08:00"
  local = "{Clock.now() - if is_summer { 5h } else { 6h }}"
  local >= "{@date}T{@blocks.first()?.start else "24:00"}"
}

fn ShownDay.is_filled(self) -> Bool {
  last = @blocks.last() else return @schedule == "closed"
  end = if @schedule.contains("early_dismissal") { "13:30" } else { "14:30" }
  last.end == end
    and @classes().size == 2
    and @blocks.has(ShownBlock { start: "11:00", end: "11:30", kind: "lunch", name: "Lunch" })
    and @blocks[1..].map(block => block.start)
      == @blocks[..@blocks.size - 1].map(block => block.end)
}

type Step = publish(Plan) | pin(DayIndex) | unpin(DayIndex) | pass(WaitHours) | crash
type Steps = List<Step> where it.size <= 12

// Lives through a term, with its pins, crashes and delays.
fn School.live_through(self, steps: [Step]) {
  (ann, student) = family_of(sam)
  changes = "{student}/changes?from=2027-03-01"
  var calendar = @calendar(), by_revision = Map.of_pairs([(0, calendar)])
  wait(6 * day)
  for step in steps {
    var expected = copy calendar
    match step {
      :publish(plan) => expected = @try_plan(plan, calendar)
      :pin(i) | :unpin(i) => {
        path = "/exams/{calendar[i].date}"
        _ = if step is :pin(_) { @pat.put(path, "") } else { @pat.delete(path) }
        if not (calendar[i].has_begun() or calendar[i].blocks.is_empty()) {
          expected[i].exam = step is :pin(_)
        }
      }
      :pass(hours) => wait(1h * hours)
      :crash => {
        kill()
        start([])
      }
    }

    expect @calendar() == expected
    for i, shown in expected {
      expect shown.is_filled()
      is_fixed =
        calendar[i].has_begun() or shown.has_begun() or (calendar[i].exam and step != :unpin(i))
      if is_fixed { expect shown == calendar[i] }
    }

    calendar = expected
    by_revision[ann.get(changes).int_at("revision")] = calendar
  }

  periods = @sams_periods()
  for revision, seen in by_revision {
    var dates = List<Text>()
    for i, shown in calendar {
      if shown.for_periods(periods) != seen[i].for_periods(periods) {
        dates.push(shown.date.day.zero_pad(2))
      }
    }

    expect changed_dates(ann.get("{changes}&since={revision}")) == dates.join(" ")
  }
}

test "all term, only what's previewed is published, fixed days stay, and a family misses nothing" (
  steps: Steps,
) with scenarios {
  set_time_limit(120s)
  with_server(() => open_school().live_through(steps))
}

data ToldChange { date: Date, was: ToldDay, now: ToldDay }
data ToldPage is Json { revision: Int, days: List<ToldChange>, next: Text? }

// A student's open days, by their dates.
type Diary = Map<Date, ToldDay>

// What a date has if it isn't in the diary.
const day_off = ToldDay { blocks: [] }

fn diary_for(calendar: [ShownDay], taken: Set<Text>) -> Diary {
  open = calendar.filter(shown => not shown.blocks.is_empty())
  Map.of(open, shown => (shown.date, shown.for_periods(taken)))
}

fn School.sams_diary(self) -> Diary {
  if @has_term() { diary_for(@calendar(), @sams_periods()) } else { Map() }
}

data Follower {
  client: TestClient,
  path: Text,
  diary: Diary,
  since: Int,
  cursor: Text = "",
  // After an edit, a day may be repeated, so its `was` needn't be what the diary has.
  edits_courses: Bool = false,
}

// Returns whether that was the last page.
fn Follower.read_page(edit self) -> Bool {
  reply = @client.get("{@path}?limit=1&since={@since}&cursor={@cursor}")
  page = json.decode<ToldPage>(reply.body)
  for ToldChange { date, was, now } in page.days {
    expect was != now
    expect @edits_courses or was == (@diary.get(date) else day_off)
    if now == day_off { _ = @diary.swap_remove(date) } else { @diary[date] = now }
  }

  @cursor = page.next else ""
  if page.next is none { @since = page.revision }
  page.next is none
}

// The ways that the principal sets the spring term up again.
table Redo      | old_text: Str | new_text: Str {
  as_it_was     | "Spring"      | "Spring"
  shorter       | "03-08"       | "03-10"
  longer        | "03-19"       | "03-23"
  with_a_break  | `"last_day"`  | `"holidays":["2027-03-11"],"last_day"`
  later_start   | "08:00"       | "08:30"
  later_end     | "14:30"       | "14:45"
  sams_renamed  | `"3"`         | `"P3"`
  other_renamed | `"1"`         | `"P1"`
}

// Dates in March that at least one of those terms leaves free.
table SpareDate | day: Int {
  the_break     | 11
  saturday      | 13
  next_monday   | 22
}

// Whether this change closes a day that's skipped and made up. The calendar doesn't say how a day
// was closed, but only a skipped day's make-up day can be called off with a skip.
fn School.closes_a_made_up_skip(self, first: Change) -> Bool {
  make_up_day = @calendar().first_where(shown => shown.makes_up.map(lost => closure(lost)) == first)
    else return false

  call_off = @draft([closure(make_up_day.date)])
  @preview(call_off, "skip").status() == 200
}

// Publishes the changes, unless they're refused.
fn School.try_publish(self, changes: [Change], pushes: Bool) {
  drafted = @try_draft(changes)
  if drafted.status() == 409 { return }

  draft = "/drafts/{drafted.text_at("id")}"
  is_blocked = pushes and @closes_a_made_up_skip(changes[0])
  published = @pat.post("{draft}/publish", @decision(draft, if pushes { "push" } else { "skip" }))
  if is_blocked {
    expect refusal(published) == "409 made_up"
  } else {
    expect published.status() == 200 or refusal(published) is "409 needs_push" | "409 no_change"
  }
}

// Without a redo, the school is left with no term.
type Turn =
  | publishes(DayIndex, Mishap, pushes: Bool)
  | makes_up(DayIndex, SpareDate, pushes: Bool)
  | calls_off(SpareDate)
  | deletes_the_term(Redo?)
  | reads_a_page

type Turns = List<Turn> where it.size <= 12

// A family knows only what its student's changes tell it. It reads them a page at a time, while the
// schedule goes on changing.
fn School.be_followed(edit self, turns: [Turn]) {
  (client, student) = family_of(sam)
  path = "{student}/changes"
  var ann = Follower {
    client,
    path,
    diary: @sams_diary(),
    since: client.get(path).int_at("revision"),
  }

  var by_revision = Map.of_pairs([(ann.since, ann.diary)]), as_set_up = @sams_diary()
  for turn in turns {
    match turn {
      :publishes(i, mishap, pushes) => if i < @calendar().size {
        _ = @try_plan(Plan { mishaps: [(i, mishap)], pushes, swapped: none, delay: 0 }, @calendar())
      }
      :makes_up(i, spare, pushes) => if @calendar().get(i) is some(lost) {
        @try_publish([closure(lost.date), make_up(march(spare.day), lost.date)], pushes)
      }
      :calls_off(spare) => if @has_term() { @try_publish([closure(march(spare.day))], true) }
      :deletes_the_term(redo) => {
        if @has_term() { expect @pat.delete("/terms/{@term}").status() == 204 }
        if redo is some(how) {
          @term = @pat.post("/terms", spring.replace(how.old_text, how.new_text)).text_at("id")
        }

        as_set_up = @sams_diary()
      }
      :reads_a_page => if ann.read_page() { expect ann.diary == by_revision[ann.since] }
    }

    by_revision[client.get(path).int_at("revision")] = @sams_diary()
  }

  // She finishes the pages that she's begun, and then catches up.
  for _ in 0..2 {
    while not ann.read_page() {}
    expect ann.diary == by_revision[ann.since]
  }

  expect ann.diary == @sams_diary()

  // Without `since`, she only needs the term as it was last set up.
  var afresh = Follower { ..ann, diary: as_set_up, since: 0 }
  while not afresh.read_page() {}
  expect afresh.diary == @sams_diary()
}

test "after its last page, a family knows the calendar of the revision that it's given" (
  turns: Turns,
) with scenarios {
  set_time_limit(120s)
  with_server(() => {
    var school = open_school()
    school.be_followed(turns)
  })
}

test "a family follows a push in each kind of term, and then that term's deletion" with scenarios {
  pushed: List<Turn> = [:deletes_the_term(each(Redo.all)), :publishes(1, :snow, true)]
  deleted: List<Turn> = [:deletes_the_term(each(none, Redo.as_it_was))]
  with_server(() => {
    var school = open_school()
    school.be_followed(pushed + List.filled(12, Turn.reads_a_page) + deleted)
  })
}

test "a family follows a make-up day, whether it's called off or goes with its term"
    with scenarios {
  spare = each(SpareDate.all)
  made_up: List<Turn> = [:deletes_the_term(Redo.with_a_break), :makes_up(1, spare, false)]
  ended: List<Turn> = [each(Turn.calls_off(spare), Turn.deletes_the_term(Redo.longer))]
  pages = List.filled(3, Turn.reads_a_page)
  with_server(() => {
    var school = open_school()
    school.be_followed(made_up + pages + ended + pages + [:deletes_the_term(Redo.sams_renamed)])
  })
}

test "a family follows a made-up day that a push closes again" with scenarios {
  turns: List<Turn> = [:makes_up(3, :next_monday, each(false, true)), :calls_off(:the_break)]
  with_server(() => {
    var school = open_school()
    school.be_followed(turns)
  })
}

type Period = Int where 1 <= it <= 3

type Move =
  | publishes(DayIndex, Mishap, pushes: Bool)
  | swaps(DayIndex)
  | takes(List<Period>)
  | renames
  | reads_a_page

type Moves = List<Move> where it.size <= 12

// Sam's family edits its courses while the schedule changes. It knows the term as it was set up,
// and then only what it's told since its last revision.
fn School.be_followed_through_edits(self, moves: [Move]) {
  (client, student) = family_of(sam)
  (path, as_set_up) = ("{student}/changes", @calendar())
  var taken = Set<Text>.of(["3"]), edited_at = 0, by_revision = Map.of_pairs([(1, as_set_up)])
  var ann = Follower {
    client,
    path,
    diary: diary_for(as_set_up, taken),
    since: 1,
    edits_courses: true,
  }

  for i, move in moves {
    quiet = Plan { mishaps: [], pushes: false, swapped: none, delay: 0 }
    match move {
      :publishes(at, mishap, pushes) =>
        _ = @try_plan(Plan { ..quiet, mishaps: [(at, mishap)], pushes }, as_set_up)
      :swaps(at) => _ = @try_plan(Plan { ..quiet, swapped: at }, as_set_up)
      :takes(periods) => {
        wanted = Set<Text>.of(periods.map(period => "{period}"))
        expect client.put(student, taking(wanted.keys())).status() == 200
        if wanted != taken {
          taken = wanted
          edited_at = by_revision.size
          ann.diary = diary_for(as_set_up, taken)
        }
      }
      :renames =>
        expect client.put(student, taking(taken.keys().reversed(), "{i}", "{i}")).status() == 200
      :reads_a_page => _ = ann.read_page()
    }

    by_revision[client.get(path).int_at("revision")] = @calendar()
  }

  // She finishes the pages that she's begun, and then catches up.
  for _ in 0..2 {
    while not ann.read_page() {}
  }

  latest = diary_for(@calendar(), taken)
  expect ann.diary == latest

  // Nor is she shown more than that calls for, whichever revision she asks with.
  for since, calendar in by_revision {
    seen = diary_for(calendar, taken)
    expected = diary_for(as_set_up, taken).filter_map((date, first) => {
      (last_seen, now) = (seen.get(date) else day_off, latest.get(date) else day_off)
      was = if last_seen == now and since <= edited_at { first } else { last_seen }
      if was == now { none } else { ToldChange { date, was, now } }
    })

    expect json.decode<ToldPage>(client.get("{path}?since={since}").body).days == expected
  }
}

test "a family that asks with its last revision misses nothing, however it edits its courses" (
  moves: Moves,
) with scenarios {
  set_time_limit(120s)
  with_server(() => open_school().be_followed_through_edits(moves))
}
