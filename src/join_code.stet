// The code that an operator can set to keep strangers from signing up.
import error
import settings
import sha256
import server/account
import server/http { Request }

// With no secret, anyone may sign up.
pub type JoinCode { secret: settings.Secret? }

pub fn JoinCode.from_settings() -> JoinCode {
  secret = settings.secret("JOIN_CODE")

  // `settings` takes an empty variable for one that isn't set, which would let everyone in.
  if secret is none and Env.names().has("JOIN_CODE") {
    fail settings.invalid("JOIN_CODE", "is empty. Give it a code, or unset it to let anyone join")
  }

  JoinCode { secret }
}

fn JoinCode.admits(self, given: Str?) -> Bool {
  claim result
    == if @secret is some(secret) {
      given is some(it) and it.bytes == secret.expose().bytes
    } else {
      true
    }

  secret = @secret else return true
  given is some(it) and sha256.constant_time_eq(it, secret.expose())
}

// Fails with 403 unless the request may sign up. A code that can't be read counts as missing.
pub fn JoinCode.permit(self, request: Request) {
  claim if succeeds { JoinCode.admits returned true }

  given = account.text_if_sent(request, "join_code") catch _ { none }
  if not @admits(given) {
    fail error.forbidden("The join code is missing or wrong.", code: "bad_join_code")
  }
}
