// The routes for setting up terms.
import error
import json { Json }
import time { Date }
import server/http { Created, Reply, Request, Response }
import server/verbs { Verbs }
import ./access { Principal }
import ./state { database }
import ./term { Name, Periods, Rotation, Term }

pub fn add_routes(edit router: http.Router<Text>) { router.write("POST /terms", create) }

type Holidays = List<Date> where it.size <= 366, "must have at most 366 dates"

data TermBody is Json {
  name: Name,
  first_day: Date,
  last_day: Date,
  holidays: Holidays = [],
  periods: Periods,
  rotation: Rotation,
}

fn TermBody.to_term(self) -> Term {
  TermBody { name, first_day, last_day, holidays, periods, rotation } = self
  Term { name, first_day, last_day, holidays, periods, rotation }
}

data NewId is Json { id: Text }

fn create(principal: Principal, request: Request, body: TermBody) -> Response {
  term = body.to_term()
  if term.flaw() is some(flaw) { fail error.bad_request("{flaw.message}", code: "{flaw}") }

  database.write(request, principal.caller, (state, tx) => {
    if state.terms.all().values().any(other => other.overlaps(term)) {
      fail error.conflict("another term has some of these dates", code: "terms_overlap")
    }

    id = tx.new_id()
    state.terms.insert(id, term)
    Created(NewId { id }).respond()
  })
}
