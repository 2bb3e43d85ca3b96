import ./choice
import ./fairness { Swap }
import ./samples { DayIndex, at, early_on, march, spring }
import ./term { RotationDay }

// Writes each day's rotation day, or a dash if it's closed.
fn letters(calendar: Calendar) -> Text {
  calendar.days
    .map(each => if each.is_open() { "{each.lineup.rotation_day}" } else { "-" })
    .join("")
}

fn on(date: Int, action: Action) -> Change { Change { date: march(date), action } }

fn revised(calendar: Calendar, changes: [Change], recovery: Recovery) -> Calendar {
  revise(spring(), calendar, changes, recovery, early_on(1))
}

fn regular_days() -> Calendar { Calendar { days: day.lay_out(spring()) } }

test "skipping loses the closed day's rotation day, and pushing moves out the term's last" {
  expect letters(regular_days()) == "ABCABCABCA"
  snow = [on(9, :closure), on(12, :closure)]
  expect letters(revised(regular_days(), snow, :skip)) == "A-CA-CABCA"
  expect letters(revised(regular_days(), snow, :push)) == "A-BC-ABCAB"
}

test "a push steps over an exam day, and over a closure that was skipped" {
  var calendar = revised(regular_days(), [on(16, :closure)], :skip)
  calendar.days[2].is_exam = true
  expect letters(revised(calendar, [on(9, :closure)], :push)) == "A-CBAB-CBC"
}

test "a late start stays on its date when the rotation is pushed" {
  calendar = revised(regular_days(), [on(10, :late_start(at(10, 0))), on(9, :closure)], :push)
  expect calendar.days[2].lineup.rotation_day == "B"
    and calendar.days[2].hours()?.late_start == at(10, 0)
  expect calendar.days[2].blocks()[0].start == at(10, 0)
    and calendar.days[3].blocks()[0].start == at(8, 0)
}

test "calling a closure off puts the term back as it was" {
  date = each(8, 11, 19)
  skipped = revised(regular_days(), [on(date, :closure)], :skip)
  expect revised(skipped, [on(date, :regular)], each(Recovery.all)) == regular_days()
  pushed = revised(regular_days(), [on(date, :closure)], :push)
  expect revised(pushed, [on(date, :regular)], :push) == regular_days()
}

test "a change that can't be made is refused, with its date" {
  var calendar = regular_days()
  calendar.days[4].is_exam = true
  rally = Event { name: "Rally", start: at(9, 0), end: at(10, 0) }
  minutes = List.filled_by(11, i => Event { ..rally, start: at(8, i), end: at(8, i + 1) })
  cases: List<(List<Change>, Reason)> = [
    ([on(13, :closure)], :not_a_school_day),
    ([on(8, :closure)], :past_day),
    ([on(12, :closure)], :exam_day),
    ([on(10, :closure), on(10, :assembly(rally))], :closed_day),
    ([on(10, :closure), on(10, :late_start(at(9, 0)))], :closed_day),
    ([on(10, :late_start(at(8, 0)))], :not_late),
    ([on(10, :assembly(rally)), on(10, :late_start(at(9, 30)))], :outside_the_day),
    (minutes.map(event => on(10, :assembly(event))), :too_many_assemblies),
  ]

  recovery = each(Recovery.all)
  for (changes, reason) in cases {
    var refused: Refusal? = none
    _ = revise(spring(), calendar, changes, recovery, early_on(9)) catch e { refused = e }
    expect refused == Refusal { date: changes[0].date, reason }
  }
}

test "a late start can become a closure until its first bell, but can't move into the past" {
  calendar = revised(regular_days(), [on(9, :late_start(at(10, 0)))], :skip)
  nine = SchoolTime { date: march(9), minute: at(9, 0) }
  expect letters(revise(spring(), calendar, [on(9, :closure)], :push, nine)) == "A-BCABCABC"
  expect revise(spring(), calendar, [on(9, :regular)], :push, nine) fails Refusal {
    reason: :past_day,
    ..,
  }

  expect revise(spring(), calendar, [on(9, :closure)], :push, SchoolTime {
    ..nine,
    minute: at(10, 0),
  }) fails Refusal { reason: :past_day, .. }
}

test "a push is refused if it brings a day more classes than fit" {
  term = Term {
    ..spring(),
    rotation: [
      RotationDay { name: "A", periods: ["1", "2", "3"] },
      RotationDay { name: "B", periods: ["1"] },
    ],
  }

  fair = Event { name: "Fair", start: at(11, 30), end: at(14, 0) }
  changes = [on(8, :closure), on(9, :late_start(at(10, 0))), on(9, :assembly(fair))]
  laid_out = Calendar { days: day.lay_out(term) }
  expect letters(revise(term, laid_out, changes, :skip, early_on(1))) == "-BABABABAB"
  expect revise(term, laid_out, changes, :push, early_on(1)) fails Refusal {
    date: march(9),
    reason: :day_too_short,
  }
}

test "a push is refused if it brings a dismissed day more classes than fit" {
  long_day = RotationDay { name: "A", periods: ["1", "2", "3"] }
  term = Term { ..spring(), rotation: [long_day, RotationDay { name: "B", periods: ["1"] }] }
  changes = [on(9, :late_start(at(10, 0))), on(9, :early_dismissal(at(12, 0)))]
  calendar = revise(term, Calendar { days: day.lay_out(term) }, changes, :skip, early_on(1))
  expect revise(term, calendar, [on(8, :closure)], :push, early_on(1)) fails Refusal {
    date: march(9),
    reason: :day_too_short,
  }
}

test "pushed closures, one after another, never break the rotation's order" (
  closed: List<DayIndex>,
) {
  var calendar = regular_days()
  for i in closed {
    calendar = revised(calendar, [Change { date: calendar.days[i].date, action: :closure }], :push)
  }

  expect letters(calendar).replace("-", "") == "ABCABCABCA"[..10 - Set.of(closed).size]
  for i, each in calendar.days { expect each.is_open() != closed.has(i) }
}

type Past = closed(Recovery) | reopened(Recovery) | swapped | pinned

// The term after these things have happened to its days, apart from any that would be refused.
fn after_history(history: [(DayIndex, Past)]) -> Calendar {
  var calendar = regular_days()
  for (i, past) in history {
    if calendar.days[i].is_exam { continue }
    date = calendar.days[i].date
    match past {
      :closed(recovery) =>
        calendar = revised(calendar, [Change { date, action: :closure }], recovery)
      :reopened(recovery) =>
        calendar = revised(calendar, [Change { date, action: :regular }], recovery)
      :swapped => if calendar.days[i].is_open() {
        fairness.make_swap(
          spring(),
          edit calendar.days,
          Swap { date, periods: ["3", "2"] },
          early_on(1),
        )
      }
      :pinned => calendar.days[i].is_exam = calendar.days[i].is_open()
    }
  }

  calendar
}

test "whatever came before, a push that's called off on a later day leaves no trace" (
  history: List<(DayIndex, Past)>,
  stormy: List<DayIndex>,
  today: DayIndex,
) {
  before = after_history(history)
  closed =
    stormy.filter(i => i >= today and before.days[i].is_open() and not before.days[i].is_exam)
  pushed = revised(before, closed.map(i => on(before.days[i].date.day, :closure)), :push)
  call_offs = closed.map(i => on(before.days[i].date.day, :regular))
  expect revise(spring(), pushed, call_offs, :push, early_on(before.days[today].date.day)) == before
}

// The principal may publish hours after comparing, and has to get the same days or a refusal.
test "what a draft does doesn't depend on which earlier days have begun" (
  closed: List<(DayIndex, Recovery)>,
  is_kept: Bool,
  reopened: DayIndex,
  today: DayIndex,
) {
  var calendar = regular_days()
  for (i, recovery) in closed {
    calendar =
      revised(calendar, [Change { date: calendar.days[i].date, action: :closure }], recovery)
  }

  if not is_kept { calendar = without_pushed_out(calendar) }
  if today > reopened { return }
  changes = [Change { date: calendar.days[reopened].date, action: :regular }]
  expect revise(spring(), calendar, changes, :push, early_on(calendar.days[today].date.day))
    == revised(calendar, changes, :push)
}

// An earlier release didn't keep what it pushed out.
fn without_pushed_out(calendar: Calendar) -> Calendar { Calendar { days: calendar.days } }

test "with nothing kept, a last day that reopens carries on the rotation from the days that are past" {
  pushed = revised(revised(regular_days(), [on(19, :closure)], :push), [on(9, :closure)], :push)
  calendar = without_pushed_out(pushed)
  expect letters(revise(spring(), calendar, [on(19, :regular)], :push, early_on(19)))
    == "A-BCABCABC"
}

test "what's kept comes back first, and only then is the last day worked out" {
  var calendar = regular_days()
  calendar.days[8].is_exam = true
  calendar = without_pushed_out(revised(calendar, [on(9, :closure)], :push))
  expect letters(revised(calendar, [on(9, :regular)], :push)) == "ABCABCABCC"

  fairness.make_swap(
    spring(),
    edit calendar.days,
    Swap { date: march(19), periods: ["3", "2"] },
    early_on(1),
  )
  calendar = revised(
    revised(calendar, [on(10, :closure)], :push),
    [on(9, :regular), on(10, :regular)],
    :push,
  )
  expect letters(calendar) == "ABCABCABCC" and calendar.days[7].lineup.periods == ["3", "2"]
}

test "a later push puts its days in front of those that are kept, and skipping leaves them alone" {
  var calendar = revised(regular_days(), [on(9, :closure), on(10, :closure)], :push)
  calendar = revised(calendar, [on(11, :closure)], :push)
  expect calendar.pushed_out.map(lineup => lineup.rotation_day) == ["B", "C", "A"]
  skipped = revised(calendar, [on(9, :regular), on(19, :closure)], :skip)
  expect letters(skipped) == "AB--BCABC-" and skipped.pushed_out == calendar.pushed_out
}

test "today's make-up day goes by the first bell that the whole draft gives it" {
  calendar = revised(regular_days(), [on(9, :closure)], :skip)
  nine = SchoolTime { date: march(13), minute: at(9, 0) }
  added = on(13, :make_up(march(9)))
  expect revise(spring(), calendar, [added], :skip, nine) fails Refusal { reason: :past_day, .. }
  late = [added, on(13, :late_start(at(10, 0)))]
  expect letters(revise(spring(), calendar, late, :skip, nine)) == "A-CABBCABCA"
  expect revise(spring(), calendar, late, :skip, early_on(14)) fails Refusal {
    reason: :past_day,
    ..,
  }
}

test "with nothing kept, a pushed day's make-up day follows on from the last day that took a turn" {
  var calendar = without_pushed_out(revised(regular_days(), [on(9, :closure)], :push))
  calendar = revised(calendar, [on(8, :closure), on(20, :make_up(march(8)))], :skip)
  calendar = revised(calendar, [on(10, :closure), on(21, :make_up(march(10)))], :skip)
  expect letters(revised(calendar, [on(22, :make_up(march(9)))], :push)) == "---CABCABCABA"
}

test "one draft gives a make-up date to another lost day" {
  pushed = revised(regular_days(), [on(8, :closure)], :push)
  calendar = revised(pushed, [on(10, :closure), on(13, :make_up(march(10)))], :skip)
  expect letters(calendar) == "-A-CABBCABC"
  for_pushed = revised(calendar, [on(13, :closure), on(13, :make_up(march(8)))], :push)
  expect letters(for_pushed) == "-A-CABCABCA" and day.owed(for_pushed.days) == [march(10)]
  expect revised(for_pushed, [on(13, :closure), on(13, :make_up(march(10)))], :push) == calendar
}

test "a day that's published as pushed stays pushed, even if a draft closes it again" {
  pushed = revised(regular_days(), [on(9, :closure)], :push)
  changes = [on(9, :regular), on(9, :closure), on(13, :make_up(march(9)))]
  expect revised(pushed, changes, :skip) fails Refusal { date: march(13), reason: :needs_push }
}

test "a skipped day that's pushed takes its swap along, past the days that a push steps over" {
  var calendar = regular_days()
  swap = Swap { date: march(9), periods: ["3", "2"] }
  fairness.make_swap(spring(), edit calendar.days, swap, early_on(1))
  calendar = revised(calendar, [on(9, :closure), on(11, :closure)], :skip)
  calendar.days[2].is_exam = true

  // A closed day isn't past until its date is.
  evening = SchoolTime { date: march(9), minute: at(23, 59) }
  pushed = revise(spring(), calendar, [on(9, :closure)], :push, evening)
  expect letters(pushed) == "A-C-BBCABC" and pushed.days[4].lineup.periods == swap.periods
  expect revise(spring(), calendar, [on(9, :closure)], :push, early_on(10)) fails Refusal {
    reason: :past_day,
    ..,
  }
}

test "a skipped day that a draft closes and then reopens isn't pushed" {
  skipped = revised(regular_days(), [on(9, :closure)], :skip)
  expect revised(skipped, [on(9, :closure), on(9, :regular)], :push) == regular_days()
}

test "once a draft has pushed a skipped day and made it up, closing it again changes nothing" {
  skipped = revised(regular_days(), [on(9, :closure)], :skip)
  changes = [on(9, :closure), on(13, :make_up(march(9)))]
  expect revised(skipped, changes + [on(9, :closure)], :push) == revised(skipped, changes, :push)
  expect revised(skipped, changes.reversed(), :push) fails Refusal {
    date: march(9),
    reason: :made_up,
  }
}

// A number that's counted round the days that it could mean, so that most wishes are accepted.
type Pick = Int where 0 <= it < 60

// A drawn change to the spring term.
type Wish =
  | close(Pick)
  | close_again(Pick)
  | reopen(Pick)
  | make_up(Pick, lost: Pick)
  | call_off(Pick)
  | dismiss(Pick, end: Pick)

type Happening = wish(Wish, Recovery) | pin(Pick) | a_day_passes
type Happenings = List<Happening> where it.size <= 30

fn pick(days: [Day], number: Pick) -> Int {
  if days.is_empty() { 8 } else { days[number % days.size].date.day }
}

fn Wish.change_to(self, days: [Day]) -> Change {
  closed = days.filter(each => not each.is_open())
  match self {
    :close(number) => on(pick(days, number), :closure)
    :close_again(number) => on(pick(closed, number), :closure)
    :reopen(number) => on(pick(closed, number), :regular)
    :make_up(number, lost) =>
      on([13, 14, 19, 20, 22][number % 5], :make_up(march(pick(closed, lost))))
    :call_off(number) => on(pick(days.filter(each => each.makes_up is not none), number), :closure)
    :dismiss(number, end) => on(pick(days, number), :early_dismissal(at(12, 0) + 3 * end))
  }
}

const regular_end = at(14, 30)

// A plain model of the rules, which shifts letters along one change at a time.
data Cell {
  letter: Text,
  closed_by: Recovery? = none,
  lost: Int? = none,
  is_exam: Bool = false,
  end: Minute = regular_end,
}

data Model { cells: Map<Int, Cell>, kept: List<Text> = [], today: Int = 7 }

fn Model.turns_after(self, date: Int) -> List<Int> {
  @cells.keys().sorted().filter(later => {
    cell = @cells[later]
    is_for_skipped = cell.lost is some(lost) and @cells[lost].closed_by == :skip
    later > date and cell.closed_by is none and not cell.is_exam and not is_for_skipped
  })
}

fn Model.move_on(edit self, date: Int) {
  var carried = copy @cells[date].letter
  for later in @turns_after(date) { swap(edit carried, edit @cells[later].letter) }
  @kept.insert(0, carried)
}

fn Model.pull_back(edit self, date: Int) {
  var carried = @kept.remove(0)
  for later in @turns_after(date).reversed() { swap(edit carried, edit @cells[later].letter) }
  @cells[date].letter = carried
}

// Makes the change, or returns why it's refused.
fn Model.apply(edit self, change: Change, recovery: Recovery) -> Reason? {
  date = change.date.day
  if change.action is :make_up(lost_date) {
    lost = lost_date.day
    closed_by = @cells[lost].closed_by else return :nothing_to_make_up
    if @cells.any((_, cell) => cell.lost == lost) { return :nothing_to_make_up }
    if date <= lost or @cells.has(date) { return :bad_make_up_date }
    if date < @today { return :past_day }
    if closed_by is :push and recovery is :skip { return :needs_push }
    @cells[date] = Cell { letter: @cells[lost].letter, lost }
    if closed_by is :push { @pull_back(date) }
    return none
  }

  cell = @cells[date]
  if date < @today { return :past_day }
  if cell.is_exam { return :exam_day }
  if change.action is :early_dismissal(end) {
    if cell.closed_by is not none { return :closed_day }
    if end >= regular_end { return :not_early }
    @cells[date].end = end
  } else if change.action is :regular {
    if @cells.any((_, other) => other.lost == date) { return :made_up }
    if cell.closed_by == :push and recovery is :push { @pull_back(date) }
    @cells[date].closed_by = none
    @cells[date].end = regular_end
  } else if cell.lost is some(lost) {
    if @cells[lost].closed_by == :push {
      if recovery is :skip { return :needs_push }
      @move_on(date)
    }

    _ = @cells.swap_remove(date)
  } else if cell.closed_by is none or (cell.closed_by == :skip and recovery is :push) {
    if @cells.any((_, other) => other.lost == date) { return :made_up }
    if recovery is :push { @move_on(date) }
    @cells[date].closed_by = recovery
    @cells[date].end = regular_end
  }

  none
}

fn cells_of(calendar: Calendar) -> Map<Int, Cell> {
  Map.of(calendar.days, each => {
    closed_by = if each.status is :closed(recovery) { some(recovery) } else { none }
    lost = each.makes_up?.date.day
    end = each.blocks().last()?.end else regular_end
    (
      each.date.day,
      Cell { letter: each.lineup.rotation_day, closed_by, lost, is_exam: each.is_exam, end },
    )
  })
}

// Lives through the spring term, and checks each step against the model. Returns the calendar at
// the end.
fn live_through(happenings: [Happening]) -> Calendar {
  var calendar = regular_days(), model = Model { cells: cells_of(calendar) }
  for happening in happenings {
    match happening {
      :wish(wish, recovery) => {
        change = wish.change_to(calendar.days)
        var refused: Reason? = none
        calendar = revise(spring(), calendar, [change], recovery, early_on(model.today)) catch e {
          refused = e.reason
          calendar
        }

        expect refused == model.apply(change, recovery)
      }
      :pin(number) => {
        i = number % calendar.days.size
        calendar.days[i].is_exam = calendar.days[i].is_open()
        model.cells[calendar.days[i].date.day].is_exam = calendar.days[i].is_open()
      }
      :a_day_passes => model.today = min(model.today + 1, 22)
    }

    expect cells_of(calendar) == model.cells
    expect calendar.pushed_out.map(lineup => "{lineup.rotation_day}") == model.kept
    expect calendar.days.count(each => each.is_open()) + day.owed(calendar.days).size == 10
  }

  calendar
}

test "closures, reopenings, make-up days and dismissals agree with a plain model" (
  happenings: Happenings,
) {
  _ = live_through(happenings)
}

test "whatever came before, and whatever else a draft does, a dismissal changes no other day" (
  happenings: Happenings,
  wishes: List<Wish>,
  stormy: Pick,
  recovery: Recovery,
) {
  calendar = live_through(happenings)
  var changes = List<Change>(), without = copy calendar
  for change in wishes.map(wish => wish.change_to(calendar.days)) {
    without = revised(calendar, changes + [change], recovery) catch _ { continue }
    changes.push(change)
  }

  dismissed = without.days.filter(each => each.is_open() and not each.is_exam)
  if dismissed.is_empty() { return }
  date = pick(dismissed, stormy)
  after = revised(calendar, changes + [on(date, :early_dismissal(at(11, 45)))], recovery)
  expect choice.changed_days(without.days, after.days).all(each => each.date == march(date))
  expect after.pushed_out == without.pushed_out

  shortened = day.on(after.days, march(date)) else panic("it's still a school day")
  expect shortened.lineup == day.on(without.days, march(date))?.lineup
  expect shortened.blocks().last()?.end == at(11, 45)
  for period in shortened.lineup.periods { expect fairness.minutes_in_day(shortened, period) >= 30 }
}

test "once every closed day is made up, each rotation day is taught as often as it was" (
  happenings: Happenings,
) {
  // Reopening a pushed day with a skip repeats a rotation day, which is another change.
  calendar = live_through(happenings.filter(each => each is not :wish(:reopen(_), :skip)))
  owed = day.owed(calendar.days)
  make_ups = List.filled_by(owed.size, i => {
    Change { date: march(23).plus_days(i) else panic("that's a date"), action: :make_up(owed[i]) }
  })

  repaid = revise(spring(), calendar, make_ups, :push, early_on(22))
  expect letters(repaid).replace("-", "").char_list().sorted() == "AAAABBBCCC".char_list()
  expect day.owed(repaid.days).is_empty() and repaid.pushed_out.is_empty()
}

test "a push that closes skipped days again gives what it would if they'd never been skipped" (
  history: List<(DayIndex, Past)>,
  stormy: List<(DayIndex, Bool)>,
  wishes: List<Wish>,
) {
  before = after_history(history)
  closed = stormy.filter(((i, _)) => before.days[i].is_open() and not before.days[i].is_exam)
  var changes = closed.map(((i, _)) => on(before.days[i].date.day, :closure))
  skipped = closed.filter(((_, is_skipped)) => is_skipped)
  hasty = revised(before, skipped.map(((i, _)) => on(before.days[i].date.day, :closure)), :skip)

  // The rest of the draft may do anything that's accepted, such as make those days up.
  var expected = revised(before, changes, :push)
  expect revised(hasty, changes, :push) == expected
  for wish in wishes {
    change = wish.change_to(expected.days)
    expected = revised(before, changes + [change], :push) catch _ { continue }
    changes.push(change)
    expect revised(hasty, changes, :push) == expected
  }
}
