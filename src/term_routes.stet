// The routes for setting up terms, and pinning their exam days.
import error
import json { Json }
import time { Date }
import server/http { Anyone, Created, Reply, Request, Response }
import server/verbs { Verbs }
import ./access { Principal }
import ./day
import ./names { Name }
import ./refusal { Refusal }
import ./state { database }
import ./term { Periods, Rotation, Term }
import ./timetable { Bells, ClassMinutes, PassingMinutes }
import ./views { ClockTime, DayView, EventView }

pub fn add_routes(edit router: http.Router<Text>) {
  router.write("POST /terms", create)
  router.read("GET /terms", list)
  router.read("GET /terms/:id", show)
  router.write("DELETE /terms/:id", delete)
  router.write("PUT /exams/:date", pin)
  router.write("DELETE /exams/:date", unpin)
}

type Holidays = List<Date> where it.size <= 366, "must have at most 366 dates"
type Lunches = List<EventView> where it.size <= 10, "must have at most 10 lunches"

data TermBody is Json {
  name: Name,
  first_day: Date,
  last_day: Date,
  holidays: Holidays = [],
  periods: Periods,
  rotation: Rotation,
  start: ClockTime,
  end: ClockTime,
  passing_minutes: PassingMinutes,
  shortest_class_minutes: ClassMinutes,
  lunches: Lunches,
}

fn TermBody.to_term(self) -> Term {
  TermBody { name, first_day, last_day, holidays, periods, rotation, .. } = self
  bells = Bells {
    start: @start.minute,
    end: @end.minute,
    passing: @passing_minutes,
    shortest_class: @shortest_class_minutes,
    lunches: @lunches.map(lunch => lunch.to_event()),
  }

  Term { name, first_day, last_day, holidays, periods, rotation, bells }
}

data TermSummary is Json { id: Text, name: Text, first_day: Date, last_day: Date, periods: Periods }

fn TermSummary.of(id: Str, term: Term) -> TermSummary {
  Term { name, first_day, last_day, periods, .. } = term
  TermSummary { id, name, first_day, last_day, periods }
}

fn create(principal: Principal, request: Request, body: TermBody) -> Response {
  term = body.to_term()
  if term.flaw() is some(flaw) { fail error.bad_request("{flaw.message}", code: "{flaw}") }

  database.write(request, principal.caller, (state, tx) => {
    // The proof of the store's rules only knows about days that are laid out inside the change.
    days = day.lay_out(term) catch reason {
      fail error.bad_request("{reason.message}", code: "{reason}")
    }

    if state.count_overlapping(term) > 0 {
      fail error.conflict("another term has some of these dates", code: "terms_overlap")
    }

    now = state.school_time(tx.now)
    if days.any(each => each.has_begun(now)) {
      fail error.conflict("the term's first school day has already begun", code: "past_day")
    }

    id = tx.new_id()
    state.add_term(id, term, days)
    Created(TermSummary.of(id, term)).respond()
  })
}

data TermList is Json { terms: List<TermSummary> }

fn list(_: Anyone, request: Request) -> TermList {
  database.read(request, state => {
    terms = state.terms.all().to_list().map(((id, term)) => TermSummary.of(id, term))
    TermList { terms: terms.sorted_by(term => term.first_day) }
  })
}

data TermCalendar is Json { term: TermSummary, days: List<DayView>, owed: List<Date> }

fn show(_: Anyone, request: Request, id: Str) -> TermCalendar {
  database.read(request, state => {
    term = error.found(state.terms.get(id))
    days = state.days_of(term)
    TermCalendar {
      term: TermSummary.of(id, term),
      days: days.map(each => DayView.of(each)),
      owed: day.owed(days),
    }
  })
}

// A term that was set up wrongly can be deleted, with its drafts, until it begins.
fn delete(principal: Principal, request: Request, id: Str) -> Response {
  database.write(request, principal.caller, (state, tx) => {
    term = error.found(state.terms.get(id))
    days = state.days_of(term)
    now = state.school_time(tx.now)
    for each in days {
      each.check_movable(now) catch refusal { fail refusal.to_error() }
    }

    state.remove_term(id, term, days)
    http.empty(204)
  })
}

fn pin(principal: Principal, request: Request, date: Date) -> Response {
  set_pin(principal, request, date, true)
}

fn unpin(principal: Principal, request: Request, date: Date) -> Response {
  set_pin(principal, request, date, false)
}

fn set_pin(principal: Principal, request: Request, date: Date, is_exam: Bool) -> Response {
  database.write(request, principal.caller, (state, tx) => {
    var saved = error.found(state.days.get(date))
    if saved.is_exam != is_exam {
      if saved.has_begun(state.school_time(tx.now)) {
        fail Refusal { date, reason: :past_day }.to_error()
      }

      if not saved.is_open() { fail Refusal { date, reason: :closed_day }.to_error() }
      saved.is_exam = is_exam
      state.days.put(date, saved)
      state.revision += 1  // A pin changes what a push would do.
    }

    http.empty(204)
  })
}
