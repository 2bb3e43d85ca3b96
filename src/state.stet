// The stored data, and the rules that every change to it follows.
import error
import time { Date }
import tzdata
import server/private_rows { Private }
import server/saved_state { Tx }
import server/store
import ./access
import ./day { Day, Difference, Lineup, Recovery, SchoolTime }
import ./names { Name }
import ./revise { Calendar, Change }
import ./student { DayInTerm, Student }
import ./term { Periods, Term }

// `term` is a term's id, and `version` goes up with each edit.
pub data Draft { term: Text, title: Name, changes: List<Change>, version: Int = 1 }

pub fn Draft.check_version(self, seen: Int) {
  if seen != @version {
    fail error.conflict("the draft has been edited since", code: "stale")
  }
}

pub data DraftIndexes { term: store.Index<Text> }

pub DraftIndexes is store.Indexes<Text, Draft> {
  fn add_keys(edit self, _id: Text, draft: Draft) { @term.add(draft.term) }
}

pub data DayIndexes { makes_up: store.Index<Date> }

pub DayIndexes is store.Indexes<Date, Day> {
  fn add_keys(edit self, _date: Date, saved: Day) {
    if saved.makes_up is some(lost) { @makes_up.add(lost.date) }
  }
}

pub data Publication { title: Name, recovery: Recovery, at: Moment, dates: List<Date> }

// What a date had at one time. None is no school.
pub data Version { day: Day? }

pub Version is store.Row {
  version = 2
  fn upgrade(take old: Day) -> Version { Version { day: old } }
}

pub type State {
  // An IANA name, which main copies from its setting so that the rules can tell the time.
  pub time_zone: Text = "UTC",
  // How often main has done that, which is how the rules tell its change from a request's.
  zones_set: Int = 0,
  // Goes up with each change to the published days, so that a comparison can be told to be stale.
  pub revision: Int = 0,
  pub terms: store.Table<Text, Term> = store.Table(),
  pub days: store.Table<Date, Day, store.InMemory, DayIndexes> = store.Table(),
  // The lineups that pushes have moved past each term's end, by its id.
  pub pushed_out: store.Table<Text, List<Lineup>> = store.Table(),
  // Each date as it was before a change, by the date and the revision that changed it. Pins are
  // left out, and so is setting up a term that takes no other's place.
  pub replaced_days: store.Table<(Date, Int), Version> = store.Table(),
  // The periods of each deleted term, by the revision that deleted it.
  pub deleted_periods: store.Table<Int, Periods> = store.Table(),
  pub drafts: store.Table<Text, Draft, store.InMemory, DraftIndexes> = store.Table(),
  // By the revision that each one made.
  pub publications: store.Table<Int, Publication> = store.Table(),
  // By the family's id, and then the student's.
  pub students: store.Table<(Text, Text), Private<Student>> = store.Table(),
}

pub State is store.Tables

pub const database = saved_state.Database<State>.new()

// A claim in main keeps this from every route.
pub fn State.set_time_zone(edit self, name: Str) {
  @time_zone = name
  @zones_set += 1
}

pub fn State.school_time(self, now: Moment) -> SchoolTime {
  zone = tzdata.load(@time_zone) else panic("main only saves a zone that exists")
  local = zone.to_local(now)
  SchoolTime { date: local.date, minute: local.time.hour * 60 + local.time.minute }
}

// A term holds every date through its last make-up day.
fn State.last_date_of(self, term: Term) -> Date {
  make_ups = @days.all_by(it => it.makes_up).from(term.first_day).through(term.last_day).keys()
  max(term.last_day, make_ups.max() else term.last_day)
}

// How many of the saved terms hold one of the dates that this one was set up with.
pub fn State.count_overlapping(self, term: Term) -> Int {
  @terms.all()
    .values()
    .count(other => Term { ..other, last_day: @last_date_of(other) }.overlaps(term))
}

// The first day of the first term to start after this date.
fn State.next_term_after(self, date: Date) -> Date? {
  // Of the later dates, just those before the result are before all of the later terms.
  claim every later: Date {
    (result is not some(first_day) or later < first_day) == every id: Text {
      @terms.row(id) is not some(other) or other.first_day <= date or later < other.first_day
    }
  }

  first_days = @terms.all().keys().filter_map(id => @terms.read(id, term => term.first_day))
  first_days.filter(first_day => first_day > date).min()
}

pub fn State.days_of(self, term: Term) -> List<Day> {
  claim every each in result {
    @days.row(each.date) == each and term.covers(each.date_in_term())
  }

  claim revise.has_different_dates(result)

  // A proof starts from any rows at all, so it has to be told what the rules keep true.
  rows = @days.all().from(term.first_day).through(@last_date_of(term)).to_list()
  if rows.any(((date, each)) => each.date != date or not term.covers(each.date_in_term())) {
    panic("a term's days are saved under their own dates")
  }

  rows.map(((_, each)) => each)
}

pub fn State.calendar_of(self, id: Str, term: Term) -> Calendar {
  Calendar {
    days: @days_of(term),
    pushed_out: @pushed_out.get(id) else [],
    next_term: @next_term_after(term.last_day),
  }
}

// Returns the day that this date had at that revision, if it had school. A term that took no
// other's place counts as having always been there.
pub fn State.day_as_of(self, date: Date, revision: Int) -> DayInTerm? {
  version = @replaced_days.all().under(date).after((date, revision)).limit(1).values().first()
    else Version { day: @days.get(date) }
  day = try version.day

  // If an earlier release deleted the day's term, its periods are gone, and these are a later
  // one's.
  periods = @periods_as_of(day.date_in_term(), revision)
  fits = periods is some(found) and day.lineup.periods.all(period => found.has(period))
  DayInTerm { day, periods: if fits { periods } else { none } }
}

// The periods of the first term to lose this date after that revision, or else of its current term.
fn State.periods_as_of(self, date: Date, revision: Int) -> Periods? {
  for row in @deleted_periods.all().after(revision) {
    if @replaced_days.has((date, row.key())) { return row.value() }
  }

  // A term is large, so it's read in place.
  id = try @terms.all()
    .keys()
    .first_where(each => @terms.read(each, term => term.covers(date)) == true)
  @terms.read(id, term => copy term.periods)
}

// The same, but as the date's term at that revision was set up, before anything was published.
pub fn State.day_as_set_up(self, date: Date, revision: Int) -> DayInTerm? {
  found = try @day_as_of(date, revision)
  if found.day.makes_up is not none { return none }

  for row in @replaced_days.all().under(date).through((date, revision)).reversed() {
    if row.value().day is none { return @day_as_of(date, row.key().1) }
  }

  @day_as_of(date, 0)
}

// Whether no revision before this one changed the date.
pub fn State.is_first_change(self, date: Date, revision: Int) -> Bool {
  @replaced_days.all().under(date).before((date, revision)).limit(1).count() == 0
}

// Unless this date is as it was, the latest revision has what it was.
spec fn State.has_recorded(self, before: State, date: Date) -> Bool {
  @days.row(date) == before.days.row(date)
    or @replaced_days.row((date, @revision)) == Version { day: before.days.row(date) }
}

spec fn State.only_adds_history_to(self, before: State) -> Bool {
  every key: (Date, Int) {
    @replaced_days.row(key) == before.replaced_days.row(key)
      or (before.replaced_days.row(key) is none
        and key.1 == @revision
        and @replaced_days.row(key) == Version { day: before.days.row(key.0) })
  }
}

// Whether this free date was a deleted term's school day. Only publications change any other.
fn State.had_a_deleted_term(self, date: Date) -> Bool {
  @replaced_days.all().under(date).keys().any(((_, revision)) => not @publications.has(revision))
}

// Saves a new term with its days, as a new revision.
pub fn State.add_term(edit self, id: Str, term: Term, days: [Day]) {
  claim @terms.row(id) == term and @revision > old @revision
  claim every date: Date {
    @days.row(date) == (old @days).row(date)
      or ((old @days).row(date) is none
        and any each in days { each.date == date and @days.row(date) == each })
  }

  claim @only_adds_history_to(old self)
  claim every date: Date {
    @has_recorded(old self, date) or (old @replaced_days).count_in(:under(date)) == 0
  }

  // A new term isn't news, unless families may be counting on one that was deleted. A date whose
  // make-up day was called off is news by itself, since they were told that it has no school.
  takes_a_place = days.any(each => @had_a_deleted_term(each.date))
  @revision += 1
  @terms.insert(id, term)
  for each in days {
    if takes_a_place or @replaced_days.count_under(each.date) > 0 {
      @replaced_days.insert((each.date, @revision), Version { day: none })
    }

    @days.insert(each.date, each)
  }
}

// Deletes these days, as a new revision.
pub fn State.remove_days(edit self, days: [Day]) {
  claim @revision > old @revision
  claim every date: Date {
    @days.row(date) == (old @days).row(date)
      or (@days.row(date) is none and any each in days { each.date == date })
  }

  claim @only_adds_history_to(old self) and every date: Date { @has_recorded(old self, date) }

  @revision += 1
  for each in days {
    @replaced_days.insert((each.date, @revision), Version { day: @days.get(each.date) })
    @days.remove(each.date)
  }
}

// Saves the days that a draft changes, as a new revision.
pub fn State.publish(
  edit self,
  title: Name,
  recovery: Recovery,
  changed: [Difference],
  now: Moment,
) {
  claim @revision > old @revision
  claim every date: Date {
    @days.row(date) == (old @days).row(date) or any each in changed {
      each.date == date and (old @days).row(date) == each.before and @days.row(date) == each.after
    }
  }

  claim @only_adds_history_to(old self) and every date: Date { @has_recorded(old self, date) }

  @revision += 1
  for Difference { date, before, after } in changed {
    if @days.get(date) != before { panic("a draft only changes its term's days") }
    @replaced_days.insert((date, @revision), Version { day: before })
    if after is some(saved) { @days.put(date, saved) } else { @days.remove(date) }
  }

  dates = changed.map(each => each.date)
  @publications.insert(@revision, Publication { title, recovery, at: now, dates })
}

// Whether a day may be saved under this date. A pin doesn't touch the bells.
fn State.has_right_bells(self, date: Date, old_day: Day?, new_day: Day) -> Bool {
  claim result
    == ((old_day is some(pinned) and new_day.is_same_but_for_pin(pinned)) or any id: Text {
      @terms.row(id) is some(own)
        and new_day.date == date
        and own.covers(new_day.date_in_term())
        and new_day.has_own_bells(own)
    })

  if old_day is some(saved) and new_day.is_same_but_for_pin(saved) { return true }

  for row in @terms.all() {
    term = row.value()
    if new_day.date == date
        and term.covers(new_day.date_in_term())
        and new_day.has_own_bells(term) {
      return true
    }
  }

  false
}

// Whether this date has no make-up day, or is closed and has just one, which is open and later.
fn State.is_rightly_made_up(self, date: Date) -> Bool {
  make_ups = @days.all_with_key(it => it.makes_up, date).values()
  make_ups.size <= 1 and make_ups.all(each => {
    each.is_open()
      and each.date > date
      and @days.get(date)?.status is some(:closed(recovery))
      and each.makes_up?.recovery == recovery
  })
}

// Deletes what a removed member kept. The library calls it as that member.
pub fn State.remove_member(edit self, edit tx: Tx, _member_id: Str) {
  _ = @students.remove_range(:under(tx.user_id))
}

pub State is saved_state.Stored {
  keeps_members = true

  fn rules(before: State, after: State, edit tx: Tx) {
    // A new table won't compile until it's listed here.
    State {
      time_zone,
      zones_set,
      revision,
      terms,
      days,
      pushed_out,
      replaced_days,
      deleted_periods,
      drafts,
      publications,
      students,
    } = after

    // Otherwise a request could turn the clock back, and a day that had begun could change.
    keeps_zone = time_zone == before.time_zone or zones_set > before.zones_set
    kept_zone = tx.keeps_rule("no request changes the school's time zone", keeps_zone)
    proved require kept_zone

    is_principal = tx.role >= access.principal_role
    by_principal = terms.all_changes(before.terms, (_, _, _) => is_principal)
      and days.all_changes(before.days, (_, _, _) => is_principal)
      and pushed_out.all_changes(before.pushed_out, (_, _, _) => is_principal)
      and replaced_days.all_changes(before.replaced_days, (_, _, _) => is_principal)
      and deleted_periods.all_changes(before.deleted_periods, (_, _, _) => is_principal)
      and publications.all_changes(before.publications, (_, _, _) => is_principal)
    tx.guard_rule("only the principal changes the published schedule", by_principal)

    keeps_fixed_days = days.all_changes(before.days, (_, old_day, new_day) => {
      day.may_replace(old_day, new_day, before.school_time(tx.now))
    })

    kept_fixed_days = tx.keeps_rule("past days and pinned exam days never move", keeps_fixed_days)
    proved require kept_fixed_days

    has_right_bells = days.all_changes(before.days, (date, old_day, new_day) => {
      new_day is not some(saved) or after.has_right_bells(date, old_day, saved)
    })

    kept_right_bells =
      tx.keeps_rule("a day's bells are those of its own hours and periods", has_right_bells)
    proved require kept_right_bells

    // Otherwise a day's bells could become wrong without the day being saved.
    keeps_terms = terms.all_changes(before.terms, (_, old_term, new_term) => {
      match (old_term, new_term) {
        (none, some(added)) => after.count_overlapping(added) == 1
        (some(removed), none) => after.days_of(removed).is_empty()
        else => false
      }
    })

    tx.guard_rule("a term is never edited, overlapped or deleted without its days", keeps_terms)

    // The rule above keeps a new term off the dates that another holds.
    stays_in_term = days.all_changes(before.days, (date, _, new_day) => {
      lost = new_day?.makes_up else return true
      after.next_term_after(lost.date) is not some(first_day) or date < first_day
    })

    tx.guard_rule("a make-up day is before the next term", stays_in_term)

    has_lost_days = days.all_changes(before.days, (date, _, new_day) => {
      after.is_rightly_made_up(date)
        and (new_day?.makes_up is not some(lost) or after.is_rightly_made_up(lost.date))
    })

    tx.guard_rule("each make-up day stands for a closed day of its own", has_lost_days)

    has_terms = pushed_out.all().keys().all(id => terms.has(id))
    tx.guard_rule("pushed-out days don't outlast their term", has_terms)

    is_counted = revision >= before.revision
      and days.all_changes(before.days, (_, _, _) => revision > before.revision)
      and pushed_out.all_changes(before.pushed_out, (_, _, _) => revision > before.revision)
    kept_count = tx.keeps_rule("each change to the days makes a new revision", is_counted)
    proved require kept_count

    // A family's changed days are found from these, so one that's missing would hide a change.
    is_recorded = days.all_changes(before.days, (date, old_day, new_day) => {
      is_pin = old_day is some(was) and new_day is some(saved) and saved.is_same_but_for_pin(was)
      is_first = old_day is none and before.replaced_days.count_under(date) == 0
      is_pin or is_first or replaced_days.get((date, revision)) == Version { day: old_day }
    })

    stays_recorded = replaced_days.all_changes(
      before.replaced_days,
      ((date, at), old_row, new_row) => {
        old_row is none and at == revision and new_row == Version { day: before.days.get(date) }
      },
    )

    kept_history =
      tx.keeps_rule("a date's earlier versions are kept", is_recorded and stays_recorded)
    proved require kept_history

    keeps_periods = deleted_periods.all_old_rows(before.deleted_periods, _ => false)
      and terms.all_old_rows(before.terms, term => deleted_periods.get(revision) == term.periods)
    tx.guard_rule("a deleted term's periods are kept", keeps_periods)

    by_office = drafts.all_changes(before.drafts, (_, _, _) => tx.role >= access.office_role)
    tx.guard_rule("only staff change drafts", by_office)
    tx.guard_rule(
      "at most 1,000 drafts",
      drafts.size() <= 1_000,
      message: "there are too many drafts",
    )

    by_family = students.all_changes(before.students, ((family, _), _, _) => family == tx.user_id)
      and students.all_new_values(before.students, row => row.owner, id => id == tx.user_id)
    kept_by_family = tx.keeps_rule("a family changes only its own students", by_family)
    proved require kept_by_family

    within_quota = students.count_under(tx.user_id) <= 20
    tx.guard_rule(
      "at most 20 students a family",
      within_quota,
      message: "you have too many students",
    )
  }
}
