// Signing up with the school's code, changing a password and leaving.
import json { Json }
import tasks
import server/scenarios {
  Reply, anonymous, as_user, checkpoint, day, kill, run_command, start, wait,
}
import ../main { with_server }
import ./helpers { log_in, refusal, sign_up }

// A code of none is left out.
data JoinBody is Json { name: Text, password: Text, code: Text? }

fn try_to_join(name: Str, code: Text?) -> Reply {
  anonymous().post("/join", json.encode(JoinBody { name, password: "{name} password", code }))
}

fn can_log_in(name: Str) -> Bool {
  anonymous().post("/login", "name={name}&password={name}+password", :form).status() == 200
}

test "where the school has a code, signing up needs it" with scenarios {
  with_server(() => {
    start(["JOIN_CODE=go-wildcats"])
    ann = as_user("ann").with_login(try_to_join("ann", "go-wildcats"))
    expect ann.get("/students").status() == 200

    refused = try_to_join("bob", "GO-WILDCATS")
    expect refusal(refused) == "403 bad_code"
      and refusal(try_to_join("bob", none)) == "403 bad_code"
    expect not can_log_in("bob")

    taken = try_to_join("ann", "GO-WILDCATS")
    expect taken.status() == 403 and taken.body == refused.body
    expect refusal(try_to_join("ann", "go-wildcats")) == "409 taken"
  })
}

test "a restart with another code affects only new sign-ups" with scenarios {
  with_server(() => {
    start(["JOIN_CODE=go-wildcats"])
    ann = as_user("ann").with_login(try_to_join("ann", "go-wildcats"))

    start(["JOIN_CODE=spring-2030"])
    expect can_log_in("ann") and ann.get("/students").status() == 200
    expect refusal(try_to_join("bob", "go-wildcats")) == "403 bad_code"
    _ = try_to_join("bob", "spring-2030")
    expect can_log_in("bob")
  })
}

test "the service refuses to start with a code of the wrong length, and doesn't repeat it"
    with scenarios {
  with_server(() => {
    kill()
    for code in ["", "short", "x".repeat(7), "x".repeat(201), "é".repeat(101)] {
      ended = run_command("JOIN_CODE='{code}'")
      expect ended.exit_code == 2 and ended.stderr.contains("JOIN_CODE")
      expect code.is_empty() or not ended.stderr.contains(code)
    }

    // Without the setting, sign-up is open.
    start([])
    _ = try_to_join("cy", none)
    expect can_log_in("cy")
  })
}

test "only the exact code lets anyone in, and it's in no reply or log line" with scenarios {
  code = each("8 bytes!", " wildcats ", "é".repeat(100))
  with_server(() => {
    since = checkpoint()
    start(["JOIN_CODE={code}"])
    near_misses: List<Text> = ["", code.first_bytes(7), "{code} ", "{code}\0", code.repeat(2)]
    others: List<Text> = ["null", "true", "12345678", "[{json.quote(code)}]"]
    for sent in near_misses.map(text => json.quote(text)) + others {
      reply =
        anonymous().post("/join", `{"name":"bob","password":"bob password","code":` + sent + `}`)
      expect refusal(reply) == "403 bad_code" and not reply.contains(code)
    }

    expect not can_log_in("bob")
    form = "name=bob&password=bob+password&code={code.percent_encode()}"
    (joined, again) = (anonymous().post("/join", form, :form), try_to_join("bob", code))
    expect can_log_in("bob") and refusal(again) == "409 taken"
    expect not joined.contains(code) and not again.contains(code)
    expect since.places_reached(code).is_empty()
  })
}

test "wrong guesses at the code are limited, even all at once, and right ones don't count"
    with scenarios {
  with_server(() => {
    start(["JOIN_CODE=go-wildcats"])
    for i in 0..3 { expect try_to_join("ann{i}", "go-wildcats").status() == 200 }
    guesses = tasks.map_index(40, i => try_to_join("bob", "guess {i}").status())
    expect guesses.sorted() == List.filled(30, 403) + List.filled(10, 429)
    expect try_to_join("bob", "go-wildcats").status() == 429
    expect can_log_in("ann0") and not can_log_in("bob")

    wait(1m)
    expect try_to_join("bob", "go-wildcats").status() == 200
  })
}

test "the principal can replace the password that the server was started with" with scenarios {
  with_server(() => {
    body = `{"old_password":"pat password","new_password":"known only to pat"}`
    expect log_in("pat").post("/password", body).status() == 200
    kill()
    start([])
    expect anonymous().post("/login", "name=pat&password=pat+password", :form).status() == 401
    expect anonymous().post("/login", "name=pat&password=known+only+to+pat", :form).status() == 200
  })
}

test "an old session needs the password to delete the account" with scenarios {
  with_server(() => {
    ann = sign_up("ann")
    wait(day)
    expect ann.delete("/me").status() == 403
    expect ann.call("DELETE", "/me", `{"password":"ann password"}`).status() == 204
  })
}
