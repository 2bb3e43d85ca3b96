// Appointing and dismissing staff, and replacing a principal.
import tasks
import server/scenarios { TestClient, day, kill, start, wait }
import ../main { with_server }
import ./helpers { hire, log_in, refusal, sign_up, spring }

test "only the principal appoints and dismisses office staff" with scenarios {
  with_server(() => {
    pat = log_in("pat")
    pat_id = pat.get("/staff").text_at("staff.0.id")
    (oli, oli_id) = hire(pat, "oli")
    _ = sign_up("ann")
    expect pat.get("/staff").int_at("staff.size") == 2
    expect oli.delete("/staff/{pat_id}").status() == 403
    expect oli.post("/terms", spring).status() == 403
    expect refusal(pat.delete("/staff/{pat_id}")) == "409 own_role"
    expect pat.put("/staff/nobody", "").status() == 404
    expect pat.delete("/staff/{oli_id}").status() == 204
    expect pat.get("/staff").int_at("staff.size") == 1
  })
}

test "a new principal can dismiss the old one" with scenarios {
  with_server(() => {
    pat = log_in("pat")
    pat_id = pat.get("/staff").text_at("staff.0.id")
    kill()
    start(["PRINCIPAL_NAME=quinn", "PRINCIPAL_PASSWORD=quinn password"])
    expect log_in("quinn").delete("/staff/{pat_id}").status() == 204
    expect pat.post("/terms", spring).status() == 403
  })
}

test "the only principal can't leave, even if the office has staff" with scenarios {
  with_server(() => {
    pat = log_in("pat")
    (oli, _) = hire(pat, "oli")
    expect refusal(pat.delete("/me")) == "409 last_principal"
    expect oli.delete("/me").status() == 204

    kill()
    start([])
    expect log_in("pat").post("/terms", spring).status() == 201
  })
}

// Restarts the server with a second principal, and returns both.
fn two_principals() -> List<TestClient> {
  kill()
  start(["PRINCIPAL_NAME=quinn", "PRINCIPAL_PASSWORD=quinn password"])
  [log_in("pat"), log_in("quinn")]
}

test "a principal who has a successor can leave, with the password if the session is old"
    with scenarios {
  with_server(() => {
    [pat, quinn] = two_principals() else panic("there are two")
    wait(day)
    expect pat.delete("/me").status() == 403
    expect pat.call("DELETE", "/me", `{"password":"pat password"}`).status() == 204
    expect pat.get("/staff").status() == 401
    expect quinn.get("/staff").int_at("staff.size") == 1
  })
}

type Departure = leaves | dismisses_the_other

test "when two principals leave or dismiss each other at once, one remains" with scenarios {
  departures = [each(Departure.all), each(Departure.all)]
  with_server(() => {
    principals = two_principals()
    staff = principals[0].get("/staff")
    expect staff.text_at("staff.0.name") == "pat"
    replies = simulate(only: [], () => tasks.map_index(2, i => {
      principals[i].delete(match departures[i] {
        :leaves => "/me"
        :dismisses_the_other => "/staff/{staff.text_at("staff.{1 - i}.id")}"
      })
    }))

    expect replies.any(reply => reply.status() == 204)
    expect principals.count(principal => principal.get("/staff").status() == 200) == 1
  })
}
