// Owners' accounts: signing up, logging in and logging out.
import error
import settings
import sha256
import server/account
import server/http { Anyone, NoLimit, Request, Response, SignedIn }
import server/members
import server/verbs { Verbs }
import ./state { database }

// It's none if anyone may join.
pub type JoinCode { secret: settings.Secret? }
  claim @secret is not some(code) or code.expose().size >= 12

pub fn JoinCode.from_env() -> JoinCode {
  secret = settings.secret("JOIN_CODE")

  // `settings` takes an empty variable for one that isn't set, which would let anyone join.
  if secret is none and Env.names().has("JOIN_CODE") {
    fail settings.invalid("JOIN_CODE", "is set but empty")
  }

  // Wrong guesses aren't limited.
  if secret is some(code) and code.expose().size < 12 {
    fail settings.invalid("JOIN_CODE", "is too short, and needs at least 12 bytes")
  }

  JoinCode { secret }
}

fn JoinCode.admits(self, request: Request) -> Bool {
  secret = @secret else return true

  // A code that can't be read, such as one that isn't text, is a wrong one.
  sent = account.text_in(request, "code") catch _ { return false }

  // Comparing hashes hides the code's length too.
  sha256.constant_time_eq(sha256.sha256(sent), sha256.sha256(secret.expose()))
}

pub fn add_routes(edit router: http.Router<Text>) {
  router.write("POST /logout", log_out)

  // These hash a password, so they have a time limit of their own.
  router.with(members.slow, group => {
    group.write("POST /join", join)
    group.write("POST /login", log_in)
  })
}

// server/members limits these two itself.
fn join(_: Anyone<NoLimit>, request: Request) -> Response {
  claim before members.sign_up_by_name(_, _) { JoinCode.admits(request: request) returned true }

  // This comes first, or a 409 would tell a stranger which names are taken.
  if not settings.Given<JoinCode>.get().admits(request) {
    fail error.forbidden("the join code is missing or wrong")
  }

  members.sign_up_by_name(request, database)
}

fn log_in(_: Anyone<NoLimit>, request: Request) -> Response {
  members.log_in_by_name(request, database)
}

fn log_out(caller: SignedIn<Text>, request: Request) -> Response {
  members.log_out(request, caller, database)
}
