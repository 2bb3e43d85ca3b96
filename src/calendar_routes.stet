// The published schedule, which anyone may read.
import time { Date }
import server/http { Anyone, Request }
import server/verbs { Verbs }
import ./state { database, State }
import ./views { DayView }

pub fn add_routes(edit router: http.Router<Text>) {
  router.read("GET /today", show_today)
  router.read("GET /days/:date", show_day)
}

fn show_today(_: Anyone, request: Request) -> DayView {
  now = Clock.now()
  database.read(request, state => view_date(state, state.school_time(now).date))
}

fn show_day(_: Anyone, request: Request, date: Date) -> DayView {
  database.read(request, state => view_date(state, date))
}

fn view_date(state: State, date: Date) -> DayView {
  day = state.days.get(date) else return DayView { date, schedule: :no_school }
  DayView.of(day)
}
