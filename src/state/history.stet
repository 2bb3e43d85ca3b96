// Reads what a date had at an earlier revision, from the versions that each write leaves in
// `replaced_days`.
part of state

// Returns the day that this date had at that revision, if it had school. A term that took no
// other's place counts as having always been there.
pub fn State.day_as_of(self, date: Date, revision: Int) -> DayInTerm? {
  version = @replaced_days.all().under(date).after((date, revision)).limit(1).values().first()
    else Version { day: @days.get(date) }
  day = try version.day

  // If an earlier release deleted the day's term, its periods are gone, and these are a later
  // one's.
  periods = @periods_as_of(day.date_in_term(), revision)
  fits = periods is some(found) and day.lineup.periods.all(period => found.has(period))
  DayInTerm { day, periods: if fits { periods } else { none } }
}

// The same, but as the date's term at that revision was set up, before anything was published.
pub fn State.day_as_set_up(self, date: Date, revision: Int) -> DayInTerm? {
  found = try @day_as_of(date, revision)
  if found.day.makes_up is not none { return none }

  for row in @replaced_days.all().under(date).through((date, revision)).reversed() {
    if row.value().day is none { return @day_as_of(date, row.key().1) }
  }

  @day_as_of(date, 0)
}

// The periods of the first term to lose this date after that revision, or else of its current term.
fn State.periods_as_of(self, date: Date, revision: Int) -> Periods? {
  for row in @deleted_periods.all().after(revision) {
    if @replaced_days.has((date, row.key())) { return row.value() }
  }

  // A term is large, so it's read in place.
  id = try @terms.all()
    .keys()
    .first_where(each => @terms.read(each, term => term.covers(date)) == true)
  @terms.read(id, term => copy term.periods)
}

// Whether no revision before this one changed the date.
pub fn State.is_first_change(self, date: Date, revision: Int) -> Bool {
  @replaced_days.all().under(date).before((date, revision)).limit(1).count() == 0
}

// Whether this free date was a deleted term's school day. Only publications change any other.
fn State.had_a_deleted_term(self, date: Date) -> Bool {
  @replaced_days.all().under(date).keys().any(((_, revision)) => not @publications.has(revision))
}
