// The rules that every change to the tables has to pass.
part of state

pub State is saved_state.Stored {
  keeps_members = true

  fn rules(before: State, after: State, edit tx: Tx) {
    // A new table won't compile until it's listed here.
    State {
      time_zone,
      zones_set,
      revision,
      terms,
      days,
      pushed_out,
      replaced_days,
      deleted_periods,
      drafts,
      publications,
      students,
    } = after

    // Otherwise a request could turn the clock back, and a day that had begun could change.
    keeps_zone = time_zone == before.time_zone or zones_set > before.zones_set
    kept_zone = tx.keeps_rule("no request changes the school's time zone", keeps_zone)
    proved require kept_zone

    is_principal = tx.role >= access.principal_role
    by_principal = terms.all_changes(before.terms, (_, _, _) => is_principal)
      and days.all_changes(before.days, (_, _, _) => is_principal)
      and pushed_out.all_changes(before.pushed_out, (_, _, _) => is_principal)
      and replaced_days.all_changes(before.replaced_days, (_, _, _) => is_principal)
      and deleted_periods.all_changes(before.deleted_periods, (_, _, _) => is_principal)
      and publications.all_changes(before.publications, (_, _, _) => is_principal)
    tx.guard_rule("only the principal changes the published schedule", by_principal)

    keeps_fixed_days = days.all_changes(before.days, (_, old_day, new_day) => {
      day.may_replace(old_day, new_day, before.school_time(tx.now))
    })

    kept_fixed_days = tx.keeps_rule("past days and pinned exam days never move", keeps_fixed_days)
    proved require kept_fixed_days

    has_right_bells = days.all_changes(before.days, (date, old_day, new_day) => {
      new_day is not some(saved) or after.has_right_bells(date, old_day, saved)
    })

    kept_right_bells =
      tx.keeps_rule("a day's bells are those of its own hours and periods", has_right_bells)
    proved require kept_right_bells

    // Otherwise a day's bells could become wrong without the day being saved.
    keeps_terms = terms.all_changes(before.terms, (_, old_term, new_term) => {
      match (old_term, new_term) {
        (none, some(added)) => after.count_overlapping(added) == 1
        (some(removed), none) => after.days_of(removed).is_empty()
        else => false
      }
    })

    tx.guard_rule("a term is never edited, overlapped or deleted without its days", keeps_terms)

    // The rule above keeps a new term off the dates that another holds.
    stays_in_term = days.all_changes(before.days, (date, _, new_day) => {
      lost = new_day?.makes_up else return true
      after.next_term_after(lost.date) is not some(first_day) or date < first_day
    })

    tx.guard_rule("a make-up day is before the next term", stays_in_term)

    has_lost_days = days.all_changes(before.days, (date, _, new_day) => {
      after.is_rightly_made_up(date)
        and (new_day?.makes_up is not some(lost) or after.is_rightly_made_up(lost.date))
    })

    tx.guard_rule("each make-up day stands for a closed day of its own", has_lost_days)

    has_terms = pushed_out.all().keys().all(id => terms.has(id))
    tx.guard_rule("pushed-out days don't outlast their term", has_terms)

    is_counted = revision >= before.revision
      and days.all_changes(before.days, (_, _, _) => revision > before.revision)
      and pushed_out.all_changes(before.pushed_out, (_, _, _) => revision > before.revision)
    kept_count = tx.keeps_rule("each change to the days makes a new revision", is_counted)
    proved require kept_count

    // A family's changed days are found from these, so one that's missing would hide a change.
    is_recorded = days.all_changes(before.days, (date, old_day, new_day) => {
      is_pin = old_day is some(was) and new_day is some(saved) and saved.is_same_but_for_pin(was)
      is_first = old_day is none and before.replaced_days.count_under(date) == 0
      is_pin or is_first or replaced_days.get((date, revision)) == Version { day: old_day }
    })

    stays_recorded = replaced_days.all_changes(
      before.replaced_days,
      ((date, at), old_row, new_row) => {
        old_row is none and at == revision and new_row == Version { day: before.days.get(date) }
      },
    )

    kept_history =
      tx.keeps_rule("a date's earlier versions are kept", is_recorded and stays_recorded)
    proved require kept_history

    keeps_periods = deleted_periods.all_old_rows(before.deleted_periods, _ => false)
      and terms.all_old_rows(before.terms, term => deleted_periods.get(revision) == term.periods)
    tx.guard_rule("a deleted term's periods are kept", keeps_periods)

    by_office = drafts.all_changes(before.drafts, (_, _, _) => tx.role >= access.office_role)
    tx.guard_rule("only staff change drafts", by_office)
    tx.guard_rule(
      "at most 1,000 drafts",
      drafts.size() <= 1_000,
      message: "there are too many drafts",
    )

    by_family = students.all_changes(before.students, ((family, _), _, _) => family == tx.user_id)
      and students.all_new_values(before.students, row => row.owner, id => id == tx.user_id)
    kept_by_family = tx.keeps_rule("a family changes only its own students", by_family)
    proved require kept_by_family

    within_quota = students.count_under(tx.user_id) <= 20
    tx.guard_rule(
      "at most 20 students a family",
      within_quota,
      message: "you have too many students",
    )
  }
}

// Whether a day may be saved under this date. A pin doesn't touch the bells.
fn State.has_right_bells(self, date: Date, old_day: Day?, new_day: Day) -> Bool {
  claim result
    == ((old_day is some(pinned) and new_day.is_same_but_for_pin(pinned)) or any id: Text {
      @terms.row(id) is some(own)
        and new_day.date == date
        and own.covers(new_day.date_in_term())
        and new_day.has_own_bells(own)
    })

  if old_day is some(saved) and new_day.is_same_but_for_pin(saved) { return true }

  for row in @terms.all() {
    term = row.value()
    if new_day.date == date
        and term.covers(new_day.date_in_term())
        and new_day.has_own_bells(term) {
      return true
    }
  }

  false
}

// Whether this date has no make-up day, or is closed and has just one, which is open and later.
fn State.is_rightly_made_up(self, date: Date) -> Bool {
  make_ups = @days.all_with_key(it => it.makes_up, date).values()
  make_ups.size <= 1 and make_ups.all(each => {
    each.is_open()
      and each.date > date
      and @days.get(date)?.status is some(:closed(recovery))
      and each.makes_up?.recovery == recovery
  })
}
