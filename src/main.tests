// These tests run the real server on a simulated network, disk and clock. Each starts on Monday,
// March 1, 2027.
import server/scenarios { Reply, TestClient, anonymous, as_user, day, kill, start, wait }

fn with_server(scene: fn()) {
  scenarios.run(main, settings: ["PRINCIPAL_NAME=pat", "PRINCIPAL_PASSWORD=pat password"], scene)
}

fn sign_up(name: Str) -> TestClient {
  as_user(name).with_login(anonymous().post("/join", "name={name}&password={name}+password", :form))
}

fn log_in(name: Str) -> TestClient {
  as_user(name)
    .with_login(anonymous().post("/login", "name={name}&password={name}+password", :form))
}

fn refusal(reply: Reply) -> Text { "{reply.status()} {reply.text_at("error")}" }

const spring = `{"name":"Spring","first_day":"2027-03-08","last_day":"2027-03-19",`
  + `"periods":["1","2","3"],"rotation":[{"name":"A","periods":["1","2"]},`
  + `{"name":"B","periods":["3","1"]},{"name":"C","periods":["2","3"]}]}`

test "only the principal sets up a term, and it survives a crash" with scenarios {
  with_server(() => {
    pat = log_in("pat")
    expect anonymous().post("/terms", spring).status() == 401
    expect sign_up("ann").post("/terms", spring).status() == 403
    expect refusal(pat.post("/terms", spring.replace("03-19", "03-05")))
      == "400 ends_before_it_starts"
    expect pat.post("/terms", spring).status() == 201

    kill()
    start([])
    expect refusal(pat.post("/terms", spring)) == "409 terms_overlap"
  })
}

test "an old session needs the password to delete the account" with scenarios {
  with_server(() => {
    ann = sign_up("ann")
    wait(day)
    expect ann.delete("/me").status() == 403
    expect ann.call("DELETE", "/me", `{"password":"ann password"}`).status() == 204
  })
}
