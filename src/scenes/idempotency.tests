// Reports that are repeated under an idempotency key, or whose key there's no room for.
import random
import server/scenarios { TestClient, day, kill, move_clock, start, wait }
import /src/few_keys
import /src/main { with_server }
import ./helpers {
  Sent, add_gateway, now, register, report, rotate, sign_up, statuses, use, versions,
}

fn under(caller: TestClient, key: Str) -> TestClient { caller.with_header("idempotency-key", key) }

test "a report that's sent again under its key gets the versions that are valid now"
    with scenarios {
  with_server(() => {
    ann = sign_up("ann")
    (db, gateway) = (register(ann), under(add_gateway(ann), "k"))
    uses = [Sent { client: "web", version: 1, at: now() }]
    expect versions(report(gateway, db, uses)) == "[1]"
    _ = rotate(ann, db, now() + day)
    expect versions(report(gateway, db, uses)) == "[1,2]"
    _ = use(ann, db, "web", 2)
    expect versions(report(gateway, db, uses)) == "[2]"
  })
}

type FewKeys = Int where 1 <= it <= 4

test "a report is recorded however many keys came before it, and only once if its key is remembered" (
  max_keys: FewKeys,
  seed: u64,
) with scenarios {
  set_time_limit(120s)
  scenarios.run(few_keys.main, settings: ["MAX_KEYS={max_keys}"], () => {
    ann = sign_up("ann")
    (db, gateways, began) = (register(ann), [add_gateway(ann), add_gateway(ann)], now())
    var rng = random.new(seed), remembered = [Set<Int>(), Set<Int>()]
    for _ in 0..60 {
      (sender, key) = (rng.below(2), rng.below(6))
      keyed = under(gateways[sender], "k{key}")
      reply = report(keyed, db, [Sent { client: "c{key}", version: 1, at: began }])
      expect reply.body == `{"valid_versions":[1],"turned_away":[]}`

      // The client can only be forgotten if this report has recorded it.
      expect ann.delete("{db}/clients?client=c{key}").status()
        == if remembered[sender].has(key) { 404 } else { 204 }
      if remembered[sender].size < max_keys { remembered[sender].add(key) }

      if rng.below(20) == 0 {
        kill()
        start([])
      }

      if rng.below(20) == 0 {
        move_clock(day)
        wait(1m)
        remembered = [Set(), Set()]
      }
    }
  })
}

test "an owner who has no keys left can still report, but can't make another write under a new one"
    with scenarios {
  scenarios.run(few_keys.main, settings: ["MAX_KEYS=3"], () => {
    ann = sign_up("ann")
    db = register(ann)
    for key in 0..3 {
      expect use(under(ann, "k{key}"), db, "busy", 1).status() == 200
    }

    expect use(under(ann, "web"), db, "web", 1).status() == 200
    uses = [Sent { client: "job", version: 1 }, Sent { client: "web", version: 2 }]
    refused = report(under(ann, "job"), db, uses)
    expect refused.status() == 400 and refused.text_at("error") == "unknown_version"
    expect statuses(ann, db) == "busy=moved web=moved"
    expect use(under(ann, "unknown"), "/credentials/unknown", "web", 1).status() == 404

    expect rotate(under(ann, "rotate"), db, now() + day).status() == 429
    expect rotate(ann, db, now() + day).status() == 201
  })
}
