// Signing up, and getting or giving up a token. An account has no role of its own, so one person
// can run one campaign and play in another.
import error
import settings
import sha256
import server/account
import server/http { Anyone, NoLimit, Request, Response, SignedIn }
import server/members
import server/verbs { Verbs }
import /src/state { database }

pub fn add_routes(edit router: http.Router<Text>) {
  router.write("POST /logout", log_out)

  // These hash a password, so they get a longer time limit.
  router.with(members.slow, group => {
    group.write("POST /join", join)
    group.write("POST /login", log_in)
  })
}

// Who may get an account. Only the code's hash is kept, so nothing here can show the code.
pub type SignUp = open | closed(code_hash: [u8; 32])

pub fn read_sign_up() -> SignUp {
  match settings.secret("SIGNUP_CODE") {
    some(code) if code.expose().char_count() >= 16 => :closed(sha256.sha256(code.expose()))

    // `settings` takes an empty variable for one that isn't set, which would leave sign-up open.
    none if not Env.names().has("SIGNUP_CODE") => :open
    else => fail settings.invalid("SIGNUP_CODE", "must have at least 16 characters")
  }
}

fn SignUp.check_code(self, request: Request) {
  claim if succeeds and self is :closed(needed) {
    any account.text_in(from, field) returned given {
      identical(from, request) and field == "code" and sha256.sha256(given) == needed
    }
  }

  :closed(code_hash) = self else return

  // A code that's missing, or that isn't text, is as wrong as any other.
  sent = account.text_in(request, "code") catch error.Error { status: 400, .. } {
    fail signup_closed()
  }

  if not sha256.constant_time_eq(sha256.sha256(sent), code_hash) { fail signup_closed() }
}

fn signup_closed() -> error.Error {
  error.forbidden("Joining this server takes its sign-up code.", code: "signup_closed")
}

// server/members limits the rate of these two itself.
fn join(_: Anyone<NoLimit>, request: Request) -> Response {
  // This comes first, or a 409 would tell a stranger which names are taken.
  settings.Given<SignUp>.get().check_code(request)
  members.sign_up_by_name(request, database)
}

fn log_in(_: Anyone<NoLimit>, request: Request) -> Response {
  members.log_in_by_name(request, database)
}

fn log_out(caller: SignedIn<Text>, request: Request) -> Response {
  members.log_out(request, caller, database)
}
