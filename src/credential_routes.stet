// The routes by which owners manage their credentials.
import json { Json }
import server/http { Created, Reply, Request, Response, SignedIn }
import server/verbs { Verbs }
import ./credential { Credential, Name }
import ./state { database }

pub fn add_routes(edit router: http.Router<Text>) { router.write("POST /credentials", create) }

data CredentialResponse is Json { id: Text, name: Text, version: Int }

data NewCredential is Json { name: Name }

fn create(caller: SignedIn<Text>, request: Request, new: NewCredential) -> Response {
  database.write(request, caller, (state, tx) => {
    id = tx.new_id()
    created = Credential { name: new.name }
    state.credentials.insert((tx.user_id, id), created)
    Created(CredentialResponse { id, name: created.name, version: created.version }).respond()
  })
}
