// Who may call: joining, logging out, and the keys that owners give their gateways.
import server/scenarios { Reply, anonymous, as_user, day, kill, move_clock, start }
import /src/main { with_server, with_settings }
import ./helpers {
  add_gateway, log_in, now, register, report, rotate, sign_up, statuses, use, used_ago, versions,
}

// ## Joining

// `code` is JSON.
fn join_with(name: Str, code: Str?) -> Reply {
  field = if code is some(sent) { `,"code":` + sent } else { "" }
  anonymous().post("/join", "\{\"name\":\"{name}\",\"password\":\"{name} password\"{field}}")
}

test "while JOIN_CODE is set, nobody joins without it, and it's never saved, logged or sent"
    with scenarios {
  with_server(() => {
    ann = sign_up("ann")
    start(["JOIN_CODE=open-sesame-42"])
    for name in ["bob", "ann"] {
      refused = join_with(name, none)
      expect refused.status() == 403 and not refused.contains("sesame")
      for wrong in [
        `"open-sesame-43"`,
        `"open-sesame-4"`,
        `"open-sesame-42 "`,
        `"OPEN-SESAME-42"`,
        `"open-sesame-42\u0000"`,
        `["open-sesame-42"]`,
        `""`,
        "null",
        "true",
        "42",
      ] {
        reply = join_with(name, wrong)
        expect reply.status() == 403 and reply.body == refused.body
      }
    }

    expect anonymous().post("/login", "name=bob&password=bob+password", :form).status() == 401
    expect join_with("ann", `"open-sesame-42"`).status() == 409
    joined = join_with("bob", `"open-sesame-42"`)
    for owner in [as_user("bob").with_login(joined), ann, log_in("ann")] {
      expect owner.get("/credentials").status() == 200
    }

    expect not joined.contains("sesame") and scenarios.count_writes_containing("sesame") == 0
    expect not scenarios.server_log(0).any(line => line.contains("sesame"))
  })
}

test "a form may have the code too, and an idempotency key neither saves it nor stands in for it"
    with scenarios {
  with_settings(["JOIN_CODE=open-sesame-42"], scene: () => {
    (keyed, form) =
      (anonymous().with_header("idempotency-key", "k"), "name=bob&password=bob+password")
    bob = as_user("bob").with_login(keyed.post("/join", "{form}&code=open-sesame-42", :form))
    expect bob.get("/credentials").status() == 200
    expect keyed.post("/join", form, :form).status() == 403
    expect scenarios.count_writes_containing("sesame") == 0
  })
}

test "without JOIN_CODE anyone may join, whatever code they send" with scenarios {
  with_server(() => {
    bob = as_user("bob").with_login(join_with("bob", each(`"anything"`, "42")))
    expect bob.get("/credentials").status() == 200
  })
}

test "the server doesn't start if JOIN_CODE is empty" with scenarios {
  with_settings([], autostart: false, () => {
    ended = scenarios.run_command("JOIN_CODE=")
    expect ended.exit_code == 2 and ended.stderr.contains("JOIN_CODE: is set but empty")
  })
}

test "the server doesn't start with a JOIN_CODE of 11 bytes, and does with one of 12"
    with scenarios {
  with_server(() => {
    db = register(sign_up("ann"))
    kill()
    writes = scenarios.count_writes_containing("")
    ended = scenarios.run_command("JOIN_CODE=open-sesame")
    expect ended.exit_code == 2 and ended.stderr.contains("JOIN_CODE: is too short")
    expect not (ended.stdout + ended.stderr).contains("sesame")
    expect writes > 0 and scenarios.count_writes_containing("") == writes

    start(["JOIN_CODE=open-sesame4"])
    expect join_with("bob", `"open-sesame4"`).status() == 200
    expect log_in("ann").get(db).status() == 200
  })
}

test "the health check needs no token" with scenarios {
  with_server(() => { expect anonymous().get("/healthz").status() == 200 })
}

// ## Gateways

test "a gateway sees which of its owner's versions are valid, until its key is revoked"
    with scenarios {
  with_server(() => {
    (ann, bo) = (sign_up("ann"), sign_up("bo"))
    (db, gateway) = (register(ann), add_gateway(ann))
    expect versions(gateway.get("{db}/versions")) == "[1]"
    expect add_gateway(bo).get("{db}/versions").status() == 404
    expect rotate(gateway, db, now() + day).status() == 401
    expect rotate(ann, db, now() + day).status() == 201
    expect versions(gateway.get("{db}/versions")) == "[1,2]"

    id = ann.get("/gateways").text_at("gateways.0.id")
    expect bo.delete("/gateways/{id}").status() == 404
    expect ann.delete("/gateways/{id}").status() == 204
    expect gateway.get("{db}/versions").status() == 401
  })
}

test "a gateway's key outlasts its owner's session, but once it's revoked even a repeat is refused"
    with scenarios {
  with_server(() => {
    ann = sign_up("ann")
    (db, gateway) = (register(ann), add_gateway(ann))
    expect ann.post("/logout", "").status() == 204
    expect ann.get(db).status() == 401
    expect use(gateway, db, "web", 1).status() == 200
    (keyed, uses) = (gateway.with_header("idempotency-key", "k"), [used_ago("job", 0s)].list())
    expect report(keyed, db, uses).status() == 200

    back = log_in("ann")
    expect back.delete("/gateways/{back.get("/gateways").text_at("gateways.0.id")}").status() == 204
    expect report(keyed, db, uses).status() == 401
    expect use(gateway, db, "new", 1).status() == 401
    expect statuses(back, db) == "job=moved web=moved"
  })
}

test "a repeat of the request that made a gateway's key doesn't show it, or make another"
    with scenarios {
  with_server(() => {
    ann = sign_up("ann").with_header("idempotency-key", "k")
    expect ann.post("/gateways", `{"label":"edge"}`).status() == 201
    repeated = ann.post("/gateways", `{"label":"edge"}`)
    expect repeated.status() == 409 and repeated.text_at("error") == "already_done"
    expect ann.get("/gateways").int_at("gateways.size") == 1
  })
}

test "an old session needs the password to make a key" with scenarios {
  with_server(() => {
    ann = sign_up("ann")
    move_clock(1h)
    expect ann.post("/gateways", `{"label":"edge"}`).status() == 403
    expect ann.post("/gateways", `{"label":"edge","password":"ann password"}`).status() == 201
  })
}
