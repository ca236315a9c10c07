// Changing a password, and ending sessions.
import json
import server/scenarios {
  anonymous, as_user, fill_in_path, kill, served_routes, start, stored_rows, wait,
}
import /src/main { with_server }
import ./helpers/acme { found_acme }
import ./helpers/drafts { two_divisions }
import ./helpers/requests { oppose }
import ./helpers/sign_in {
  change_password, first_password, is_signed_in, log_in, second_password, sign_up, try_to_sign_up,
}

const walts_password = first_password("walt")

test "a new password ends all of the account's sessions, and keeps its posts" with scenarios {
  with_server(() => {
    acme = found_acme()
    disputed = acme.dispute_servers(acme.publish(two_divisions))
    sessions = [acme.walt, as_user("walt").with_login(log_in("walt", walts_password))]
    expect change_password(anonymous(), walts_password, second_password).status() == 401
    wrong = change_password(acme.walt, "a wrong guess", second_password)
    expect wrong.status() == 403 and wrong.text_at("error") == "bad_password"
    expect change_password(acme.walt, walts_password, "abc").status() == 400
    expect sessions.all(is_signed_in) and log_in("walt", walts_password).status() == 200

    changed = change_password(acme.walt, walts_password, second_password)
    expect changed.status() == 200
    if each(false, true) {
      kill()
      start([])
    }

    expect not sessions.any(is_signed_in) and log_in("walt", walts_password).status() == 401
    again = log_in("walt", second_password)
    expect again.body == changed.body.replace(changed.text_at("token"), again.text_at("token"))
    walt = as_user("walt").with_login(changed)
    expect oppose(walt, disputed, "wholesale", 203_462).status() == 200
    expect is_signed_in(acme.rita)
  })
}

test "logging out ends just that session, for good" with scenarios {
  with_server(() => {
    walt = found_acme().walt
    other = as_user("walt").with_login(log_in("walt", walts_password))
    expect walt.post("/logout", "").status() == 204
    expect not is_signed_in(walt) and is_signed_in(other)

    kill()
    start([])
    expect not is_signed_in(walt) and is_signed_in(other)
  })
}

// The thief repeats requests that once worked, and then tries every route, including a new one.
test "after a new password, nothing that a thief holds gets them in" with scenarios {
  with_server(() => {
    walt = sign_up("walt")
    retrying = anonymous().with_header("idempotency-key", "login")
    thief = as_user("walt").with_login(log_in("walt", walts_password, retrying))
    founder = thief.with_header("idempotency-key", "founding")
    id = founder.post("/corporations", `{"name":"Acme"}`).text_at("id")
    _ = change_password(
      walt.with_header("idempotency-key", "change"),
      walts_password,
      second_password,
    )

    wait(1m)  // A new store saves its own id soon after it starts.
    saved = stored_rows()
    expect founder.post("/corporations", `{"name":"Acme"}`).status() == 401
    expect log_in("walt", walts_password, retrying).status() == 401
    for client in [walt, thief] {
      resent = client.with_header("idempotency-key", "change")
      expect change_password(resent, walts_password, second_password).status() == 401
    }

    for (method, pattern) in served_routes() {
      if pattern is "/join" | "/login" | "/healthz" { continue }
      for path in fill_in_path(pattern, [id]) {
        expect thief.call(method, path, "").status() == 401
      }
    }

    expect stored_rows() == saved
  })
}

test "a new password is refused just when signing up would refuse it" with scenarios {
  with_server(() => {
    (name, long) = ("André Strauß", "a long one, ".repeat(400))
    password = each(
      "",
      "seven77",
      "eight888",
      "password",
      "éééé",
      long[..4_096],
      long[..4_097],
      name,
      " ANDRÉ STRAUSS\n",
      "andre\u{301} strauß",
      "Andre Strauß",
      "{name}!",
      "{name}\u{0}",
    )

    body = json.object().put("name", name).put("password", password).finish()
    is_allowed = anonymous().post("/join", body).status() == 200

    if not is_allowed { expect try_to_sign_up(name, sent_as: :json).status() == 200 }
    current = if is_allowed { Text(password) } else { first_password(name) }
    member = as_user(name).with_login(log_in(name, current))
    changed = change_password(member, current, password)
    expect changed.status() == if is_allowed { 200 } else { 400 }
    expect is_signed_in(member) == not is_allowed
  })
}
