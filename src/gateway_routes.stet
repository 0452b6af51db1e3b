// The keys that owners give their gateways, and the routes that those keys open.
import error
import json { Json }
import server/account
import server/api_keys
import server/http { Created, Reply, Request, Response, SignedIn }
import server/members
import server/verbs { Verbs }
import ./access { Owner }
import ./client { ReportedUse }
import ./idempotency
import ./state { BadUse, database, Receipt, State }

pub fn add_routes(edit router: http.Router<Text>) {
  router.with(members.slow, group => group.write("POST /gateways", add_gateway))
  router.read("GET /gateways", list_gateways)
  router.write("DELETE /gateways/:id", revoke_gateway)

  // A gateway's key works only in this group. Owners may call it too.
  router.with(http.Options { caller_kinds: ["_", "team_key"] }, group => {
    group.read("GET /credentials/:id/versions", show_versions)

    // `:finish` keeps a busy server from dropping a report that's waiting for its turn.
    group.with(http.Options { max_body: 1 << 20, slow: :finish }, large => {
      large.write("POST /credentials/:id/uses", report_uses)
    })
  })
}

// A key outlasts the session that makes it, so ten minutes after logging in, this needs the
// password.
fn add_gateway(caller: SignedIn<Text>, request: Request) -> Response {
  api_keys.create(
    request,
    caller,
    account.password_if_sent(request),
    account.text_in(request, "label"),
    database,
    password_grace: 10m,
    (_, _, key) => Created(key).respond(),
    rights: :team(caller.id),
  )
}

data GatewaysResponse is Json { gateways: List<api_keys.Key> }

fn list_gateways(caller: SignedIn<Text>) -> GatewaysResponse {
  GatewaysResponse { gateways: api_keys.list(database.members(), :team(caller.id)) }
}

fn revoke_gateway(caller: SignedIn<Text>, request: Request, id: Str) -> Response {
  database.write(request, caller, (_, tx) => {
    api_keys.revoke(edit tx, :team(tx.user_id), id)
    http.empty(204)
  })
}

pub data VersionsResponse is Json { valid_versions: List<Int> }

fn show_versions(caller: SignedIn<Text>, id: Str) -> VersionsResponse {
  versions_for(access.served_owner(database.members(), caller), database.state(), id, Clock.now())
}

// privacy.stet's proof covers this and not its handler, so put any new logic here.
pub fn versions_for(owner: Owner, state: State, id: Str, now: Moment) -> VersionsResponse {
  claim match state.credentials.row((owner.id, id)) {
    some(stored) => succeeds and result.valid_versions == stored.valid_versions(now)
    none => fails
  }

  VersionsResponse { valid_versions: state.credential(owner.key(id)).valid_versions(now) }
}

type ReportedUses = List<ReportedUse> where it.size <= 1_000
data Report is Json { uses: ReportedUses }

// A reply that an earlier release kept for a repeat has no `turned_away`.
data ReportResponse is Json { valid_versions: List<Int>, turned_away: List<Text> = [] }

fn report_uses(caller: SignedIn<Text>, request: Request, id: Str, report: Report) -> Response {
  response = idempotency.write(request, caller, (state, tx) => {
    claim if succeeds { State.take_report(uses: report.uses) returned _ }
    claim before State.take_report(_, _, to, uses) { to.1 == id and uses == report.uses }

    key = access.served_owner(tx.members, caller).key(id)
    receipt = state.take_report(edit tx, key, report.uses) catch BadUse(bad) {
      fail refuse_use(bad.refusal, bad.index)
    }

    Receipt { valid_versions, turned_away } = receipt
    http.json_of(200, ReportResponse { valid_versions, turned_away })
  })

  if not response.is_repeat { return response }
  with_versions(response, show_versions(caller, id).valid_versions)
}

// Gateways enforce a reply's versions, and those that were kept for a repeat may be out of date.
fn with_versions(kept: Response, valid_versions: List<Int>) -> Response {
  body = kept.bytes() else panic("a report's reply has no secret")
  first = json.decode<ReportResponse>(body) catch _ {
    panic("the reply that was kept is a report's")
  }

  http.json_of(200, ReportResponse { ..first, valid_versions }).as_repeat()
}

fn refuse_use(refusal: client.UseRefusal, index: Int) -> error.Error {
  match refusal {
    :unknown_version => error.with_field(
      error.bad_request("that version hasn't been issued", code: "unknown_version"),
      "uses[{index}].version",
    )
    :in_the_future => error.with_field(
      error.bad_request("that time is in the future", code: "in_the_future"),
      "uses[{index}].at",
    )
  }
}
