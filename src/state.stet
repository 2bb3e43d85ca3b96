// The stored tables, and the writes that change several of them together.
part state/history, state/rules

import error
import time { Date }
import tzdata
import server/private_rows { Private }
import server/saved_state { Tx }
import server/store
import ./access
import ./day { Day, Difference, Lineup, Recovery, SchoolTime }
import ./names { Name }
import ./revise { Calendar, Change }
import ./student { DayInTerm, Student }
import ./term { Periods, Term }

// `term` is a term's id, and `version` goes up with each edit.
pub data Draft { term: Text, title: Name, changes: List<Change>, version: Int = 1 }

pub fn Draft.check_version(self, seen: Int) {
  if seen != @version {
    fail error.conflict("the draft has been edited since", code: "stale")
  }
}

pub data DraftIndexes { term: store.Index<Text> }

pub DraftIndexes is store.Indexes<Text, Draft> {
  fn add_keys(edit self, _id: Text, draft: Draft) { @term.add(draft.term) }
}

pub data DayIndexes { makes_up: store.Index<Date> }

pub DayIndexes is store.Indexes<Date, Day> {
  fn add_keys(edit self, _date: Date, saved: Day) {
    if saved.makes_up is some(lost) { @makes_up.add(lost.date) }
  }
}

pub data Publication { title: Name, recovery: Recovery, at: Moment, dates: List<Date> }

// What a date had at one time. None is no school.
pub data Version { day: Day? }

pub Version is store.Row {
  version = 2
  fn upgrade(take old: Day) -> Version { Version { day: old } }
}

pub type State {
  // An IANA name, which main copies from its setting so that the rules can tell the time.
  pub time_zone: Text = "UTC",
  // How often main has done that, which is how the rules tell its change from a request's.
  zones_set: Int = 0,
  // Goes up with each change to the published days, so that a comparison can be told to be stale.
  pub revision: Int = 0,
  pub terms: store.Table<Text, Term> = store.Table(),
  pub days: store.Table<Date, Day, store.InMemory, DayIndexes> = store.Table(),
  // The lineups that pushes have moved past each term's end, by its id.
  pub pushed_out: store.Table<Text, List<Lineup>> = store.Table(),
  // Each date as it was before a change, by the date and the revision that changed it. Pins are
  // left out, and so is setting up a term that takes no other's place.
  pub replaced_days: store.Table<(Date, Int), Version> = store.Table(),
  // The periods of each deleted term, by the revision that deleted it.
  pub deleted_periods: store.Table<Int, Periods> = store.Table(),
  pub drafts: store.Table<Text, Draft, store.InMemory, DraftIndexes> = store.Table(),
  // By the revision that each one made.
  pub publications: store.Table<Int, Publication> = store.Table(),
  // By the family's id, and then the student's.
  pub students: store.Table<(Text, Text), Private<Student>> = store.Table(),
}

pub State is store.Tables

pub const database = saved_state.Database<State>.new()

// A claim in main keeps this from every route.
pub fn State.set_time_zone(edit self, name: Str) {
  @time_zone = name
  @zones_set += 1
}

pub fn State.school_time(self, now: Moment) -> SchoolTime {
  zone = tzdata.load(@time_zone) else panic("main only saves a zone that exists")
  local = zone.to_local(now)
  SchoolTime { date: local.date, minute: local.time.hour * 60 + local.time.minute }
}

// A term holds every date through its last make-up day.
fn State.last_date_of(self, term: Term) -> Date {
  make_ups = @days.all_by(it => it.makes_up).from(term.first_day).through(term.last_day).keys()
  max(term.last_day, make_ups.max() else term.last_day)
}

// How many of the saved terms hold one of the dates that this one was set up with.
pub fn State.count_overlapping(self, term: Term) -> Int {
  @terms.all()
    .values()
    .count(other => Term { ..other, last_day: @last_date_of(other) }.overlaps(term))
}

// The first day of the first term to start after this date.
fn State.next_term_after(self, date: Date) -> Date? {
  // Of the later dates, just those before the result are before all of the later terms.
  claim every later: Date {
    (result is not some(first_day) or later < first_day) == every id: Text {
      @terms.row(id) is not some(other) or other.first_day <= date or later < other.first_day
    }
  }

  first_days = @terms.all().keys().filter_map(id => @terms.read(id, term => term.first_day))
  first_days.filter(first_day => first_day > date).min()
}

pub fn State.days_of(self, term: Term) -> List<Day> {
  claim every each in result {
    @days.row(each.date) == each and term.covers(each.date_in_term())
  }

  claim revise.has_different_dates(result)

  // A proof starts from any rows at all, so it has to be told what the rules keep true.
  rows = @days.all().from(term.first_day).through(@last_date_of(term)).to_list()
  if rows.any(((date, each)) => each.date != date or not term.covers(each.date_in_term())) {
    panic("a term's days are saved under their own dates")
  }

  rows.map(((_, each)) => each)
}

pub fn State.calendar_of(self, id: Str, term: Term) -> Calendar {
  Calendar {
    days: @days_of(term),
    pushed_out: @pushed_out.get(id) else [],
    next_term: @next_term_after(term.last_day),
  }
}

// Unless this date is as it was, the latest revision has what it was.
spec fn State.has_recorded(self, before: State, date: Date) -> Bool {
  @days.row(date) == before.days.row(date)
    or @replaced_days.row((date, @revision)) == Version { day: before.days.row(date) }
}

spec fn State.only_adds_history_to(self, before: State) -> Bool {
  every key: (Date, Int) {
    @replaced_days.row(key) == before.replaced_days.row(key)
      or (before.replaced_days.row(key) is none
        and key.1 == @revision
        and @replaced_days.row(key) == Version { day: before.days.row(key.0) })
  }
}

// Saves a new term with its days, as a new revision.
pub fn State.add_term(edit self, id: Str, term: Term, days: [Day]) {
  claim @terms.row(id) == term and @revision > old @revision
  claim every date: Date {
    @days.row(date) == (old @days).row(date)
      or ((old @days).row(date) is none
        and any each in days { each.date == date and @days.row(date) == each })
  }

  claim @only_adds_history_to(old self)
  claim every date: Date {
    @has_recorded(old self, date) or (old @replaced_days).count_in(:under(date)) == 0
  }

  // A new term isn't news, unless families may be counting on one that was deleted. A date whose
  // make-up day was called off is news by itself, since they were told that it has no school.
  takes_a_place = days.any(each => @had_a_deleted_term(each.date))
  @revision += 1
  @terms.insert(id, term)
  for each in days {
    if takes_a_place or @replaced_days.count_under(each.date) > 0 {
      @replaced_days.insert((each.date, @revision), Version { day: none })
    }

    @days.insert(each.date, each)
  }
}

// Deletes a term with its days and its drafts, as a new revision. Its periods and its days' last
// versions are kept, for the families who saw them.
pub fn State.remove_term(edit self, id: Str, term: Term, days: [Day]) {
  claim @revision > old @revision
  claim every date: Date {
    @days.row(date) == (old @days).row(date)
      or (@days.row(date) is none and any each in days { each.date == date })
  }

  claim @only_adds_history_to(old self) and every date: Date { @has_recorded(old self, date) }

  @revision += 1
  for each in days {
    @replaced_days.insert((each.date, @revision), Version { day: @days.get(each.date) })
    @days.remove(each.date)
  }

  @deleted_periods.insert(@revision, term.periods)
  for draft_id in @drafts.all_with_key(it => it.term, id).keys() { @drafts.remove(draft_id) }
  @pushed_out.remove(id)
  @terms.remove(id)
}

// Saves the days that a draft changes and the lineups that it leaves pushed out, as a new revision,
// and deletes the draft.
pub fn State.publish(
  edit self,
  draft_id: Str,
  draft: Draft,
  recovery: Recovery,
  changed: [Difference],
  take pushed_out: List<Lineup>,
  now: Moment,
) {
  claim @revision > old @revision
  claim every date: Date {
    @days.row(date) == (old @days).row(date) or any each in changed {
      each.date == date and (old @days).row(date) == each.before and @days.row(date) == each.after
    }
  }

  claim @only_adds_history_to(old self) and every date: Date { @has_recorded(old self, date) }

  @revision += 1
  for Difference { date, before, after } in changed {
    if @days.get(date) != before { panic("a draft only changes its term's days") }
    @replaced_days.insert((date, @revision), Version { day: before })
    if after is some(saved) { @days.put(date, saved) } else { @days.remove(date) }
  }

  dates = changed.map(each => each.date)
  @publications.insert(@revision, Publication { title: draft.title, recovery, at: now, dates })
  @pushed_out.put(draft.term, pushed_out)
  @drafts.remove(draft_id)
}

// Deletes what a removed member kept. The library calls it as that member.
pub fn State.remove_member(edit self, edit tx: Tx, _member_id: Str) {
  _ = @students.remove_range(:under(tx.user_id))
}
