// The routes by which an owner follows a credential's clients.
import json { Json }
import server/http { Request, SignedIn }
import server/verbs { Verbs }
import ./access
import ./client { Client, Status }
import ./credential { Credential }
import ./state { database }

pub fn add_routes(edit router: http.Router<Text>) {
  router.read("GET /credentials/:id/clients", list)
}

data ClientResponse { client: Text, status: Status, last_version: Int, last_used_at: Moment }
ClientResponse is Json { writes_null = true }

fn describe(name: Str, client: Client, credential: Credential) -> ClientResponse {
  ClientResponse {
    client: name,
    status: client.status(credential.version),
    last_version: client.latest.version,
    last_used_at: client.latest.at,
  }
}

data ClientsResponse is Json { clients: List<ClientResponse> }

// The quota keeps this short enough for one response.
fn list(caller: SignedIn<Text>, request: Request, id: Str) -> ClientsResponse {
  database.read(request, state => {
    key = access.owner(caller).key(id)
    credential = state.credential(key)
    rows = state.clients.all().under(key)
    ClientsResponse { clients: rows.map(row => describe(row.key().2, row.value(), credential)) }
  })
}
