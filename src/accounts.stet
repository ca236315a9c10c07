// Signing up, logging in and out, and changing a password. Accounts are never deleted, since
// sign-offs name them.
import error
import settings
import unicode
import server/account
import server/http { Anyone, NoLimit, Request, Response, SignedIn }
import server/members
import server/verbs { Verbs }
import ./join_code { JoinCode }
import ./state { database }

pub fn add_routes(edit router: http.Router<Text>) {
  router.write("POST /logout", log_out)

  // These hash a password, so they get a longer time limit.
  router.with(members.slow, group => {
    group.write("POST /join", join)
    group.write("POST /login", log_in)
    group.write("POST /password", change_password)
  })
}

// server/members limits sign-ups and logins itself.
fn join(_: Anyone<NoLimit>, request: Request) -> Response {
  // This comes first, or a 409 would tell a stranger which names are taken.
  settings.Given<JoinCode>.get().permit(request)
  members.sign_up_and_log_in(request, members.login_in(request, "name"), database, (_, member) => {
    // This server sends no mail, so can't confirm an address, and `by_name` would never find it.
    if member.unconfirmed {
      fail error.bad_request("Choose a name that isn't an e-mail address.", code: "bad_name")
    }

    member.to_member().to_response()
  })
}

fn log_in(_: Anyone<NoLimit>, request: Request) -> Response {
  members.log_in_by_name(request, database)
}

fn log_out(caller: SignedIn<Text>, request: Request) -> Response {
  members.log_out(request, caller, database)
}

// This ends all of the account's sessions, and begins a new one.
fn change_password(caller: SignedIn<Text>, request: Request) -> Response {
  old_password = account.password_in(request, "old_password")
  new_password = account.password_in(request, "new_password")
  check_not_own_name(caller, request)
  members.new_password(request, caller, old_password, new_password, database, (_, member) => {
    member.to_response()
  })
}

// server/members refuses that at sign-up, but not in a change of password.
fn check_not_own_name(caller: SignedIn<Text>, request: Request) {
  member = database.members().get(caller.id) else panic("accounts are never deleted")

  // A password may have a NUL, which can't be read as text. No name has one.
  typed = account.text_in(request, "new_password") catch _ { return }
  if unicode.name_key(typed) == unicode.name_key(member.name) {
    fail error.bad_request("The password can't be the account's name.", code: "bad_password")
  }
}
