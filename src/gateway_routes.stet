// The keys that owners give their gateways, and the routes that those keys open.
import json { Json }
import server/account
import server/api_keys
import server/http { Created, Reply, Request, Response, SignedIn }
import server/members
import server/verbs { Verbs }
import ./access
import ./state { database }

pub fn add_routes(edit router: http.Router<Text>) {
  router.with(members.slow, group => group.write("POST /gateways", add_gateway))
  router.read("GET /gateways", list_gateways)
  router.write("DELETE /gateways/:id", revoke_gateway)

  // A gateway's key works only in this group. Owners may call it too.
  router.with(http.Options { caller_kinds: ["_", "team_key"] }, group => {
    group.read("GET /credentials/:id/versions", show_versions)
  })
}

// A key outlasts the session that makes it, so ten minutes after logging in, this needs the
// password.
fn add_gateway(caller: SignedIn<Text>, request: Request) -> Response {
  api_keys.create(
    request,
    caller,
    account.password_if_sent(request),
    account.text_in(request, "label"),
    database,
    password_grace: 10m,
    (_, _, key) => Created(key).respond(),
    rights: :team(caller.id),
  )
}

data GatewaysResponse is Json { gateways: List<api_keys.Key> }

fn list_gateways(caller: SignedIn<Text>) -> GatewaysResponse {
  GatewaysResponse { gateways: api_keys.list(database.members(), :team(caller.id)) }
}

fn revoke_gateway(caller: SignedIn<Text>, request: Request, id: Str) -> Response {
  database.write(request, caller, (_, tx) => {
    api_keys.revoke(edit tx, :team(tx.user_id), id)
    http.empty(204)
  })
}

data VersionsResponse is Json { valid_versions: List<Int> }

fn show_versions(caller: SignedIn<Text>, id: Str) -> VersionsResponse {
  key = access.served_owner(database.members(), caller).key(id)
  VersionsResponse { valid_versions: database.state().credential(key).valid_versions(Clock.now()) }
}
