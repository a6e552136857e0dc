// Signing up, logging in and changing a password. An account can't be deleted, since its batches
// carry the label.
import error
import json
import unicode
import server/account
import server/http { Anyone, NoLimit, Request, Response, SignedIn }
import server/members
import server/verbs { Verbs }
import ./state { database }

pub fn add_routes(edit router: http.Router<Text>) {
  router.write("POST /logout", log_out)

  // These hash a password, so they get a longer time limit.
  router.with(members.slow, group => {
    group.write("POST /join", join)
    group.write("POST /login", log_in)
    group.write("POST /password", change_password)
  })
}

// server/members limits the rate of these two itself.
fn join(_: Anyone<NoLimit>, request: Request) -> Response {
  members.sign_up_by_name(request, database)
}

fn log_in(_: Anyone<NoLimit>, request: Request) -> Response {
  members.log_in_by_name(request, database)
}

fn log_out(caller: SignedIn<Text>, request: Request) -> Response {
  members.log_out(request, caller, database)
}

// This ends all of the caller's sessions, and begins a new one.
fn change_password(caller: SignedIn<Text>, request: Request, body: json.Doc) -> Response {
  old_password = account.password_in(request, "old_password")
  new_password = account.password_in(request, "new_password")

  name = error.found(database.members().get(caller.id)).name
  must_differ_from_name(body.at("new_password").text(), name)

  members.new_password(request, caller, old_password, new_password, database, (_, member) => {
    member.to_response()
  })
}

// server/members makes this test only at signing up.
pub fn must_differ_from_name(password: Str, name: Str) {
  error.check(
    without_case(password) != without_case(name),
    "the password can't be the name that you sign in with",
    code: "bad_password",
  )
}

// This follows signing up, which differs from `unicode.name_key` on Turkish letters and ligatures.
fn without_case(text: Str) -> Text {
  lower = unicode.lower_simple(unicode.nfc(unicode.trim(text)))
  unicode.fold_simple(lower).replace("ß", "ss").replace("ı", "i")
}
