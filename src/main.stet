// A service that publishes a high school's rotating bell schedule. NOTES.md lists the rules that
// must always hold, and README.md says what enforces each.
import cores
import settings
import system
import tzdata
import server/auth
import server/config
import server/http
import server/members
import server/private_rows
import server/rules
import server/saved_state
import ./access
import ./accounts
import ./calendar_routes
import ./choice_routes
import ./draft_routes
import ./join_code { JoinCode }
import ./staff_routes
import ./state { database, State }
import ./student_routes
import ./term_routes

// With the claims in access.stet, this shows that a saved student is only read for their family.
claim never uses private_rows.read_as except [access.family_asking, access.family_changing]

// Nobody signs up unless the school's code has let their request in. package.stet rules out the
// library's other ways to add an account.
claim before members.sign_up_by_name(_, _) inside accounts.join { join_code.check returned _ }

fn add_routes(edit router: http.Router<Text>) {
  // The store's rules refuse any other way to change the zone.
  claim never uses State.set_time_zone

  accounts.add_routes(edit router)
  calendar_routes.add_routes(edit router)
  staff_routes.add_routes(edit router)
  student_routes.add_routes(edit router)
  router.health("/healthz", () => true)

  // The largest choice that the limits allow is about 400 KB, and takes a while to weigh.
  router.with(http.Options { max_body: 524_288, cpu: 2s }, group => {
    choice_routes.add_routes(edit group)
    draft_routes.add_routes(edit group)
    term_routes.add_routes(edit group)
  })
}

fn sign_in(request: http.SignInRequest) -> auth.SignIn<Text> {
  members.identify_caller(request, database.members())
}

// There's no default, since a wrong zone would let a day be changed after it has begun.
fn time_zone_setting() -> Text {
  name = settings.text("SCHOOL_TIME_ZONE") else ""
  if tzdata.load(name) is none {
    fail settings.invalid("SCHOOL_TIME_ZONE", "must be a time zone, such as America/Chicago")
  }

  "{name}"
}

fn main() {
  system.private_file_modes()  // so that this machine's other users can't read what it saves
  host = settings.host("HOST") else "127.0.0.1"
  port = settings.port("PORT") else 8080
  time_zone = time_zone_setting()
  code = JoinCode.from_setting()
  http_config = http.Config {
    max_body: 65_536,
    staff_role: access.office_role,
    logged_params: ["id"],  // The log shows each write's :id, so it mustn't be a secret.
  }

  // Check the settings first, since opening the data may upgrade it, and that can't be undone.
  http_config.validate(host)
  with saved_state.Store = database.open(), settings.Given = settings.give(code) {
    if database.state().time_zone != time_zone {
      database.change(rules.no_caller(), (state, _) => state.set_time_zone(time_zone))
    }

    members.add_admin_from_env(
      "PRINCIPAL_NAME",
      "PRINCIPAL_PASSWORD",
      database,
      role: access.principal_role,
    )

    cores.each(config.core_count(port), _ => {
      http.serve(
        host,
        port,
        http_config,
        sign_in,
        http.coded_errors,
        add_routes,
        store: database.upkeep(),
      )
    })
  }
}
