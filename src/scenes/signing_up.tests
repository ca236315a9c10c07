// Who may sign up, with a join code and without one.
import json
import server/scenarios {
  Reply, anonymous, as_user, checkpoint, count_writes_containing, fill_in_path, served_routes,
  start, stored_rows, wait,
}
import /src/main { with_server, with_setting }
import ./helpers/replies { is_refusal }
import ./helpers/sign_in { try_to_sign_up }

test "an e-mail address is refused at sign-up, since it couldn't be appointed" with scenarios {
  with_server(() => {
    refused = try_to_sign_up("ann@example.com", sent_as: :json)
    expect refused.status() == 400 and refused.text_at("error") == "bad_name"
    login = "name=ann@example.com&password=ann@example.com+password"
    expect anonymous().post("/login", login, :form).status() == 401
    expect try_to_sign_up("ann", sent_as: :json).text_at("name") == "ann"
  })
}

// ## Join codes

const right_code = "blue-heron-42"

const ann_login = "name=ann&password=ann+password"

fn with_join_code(scenario: fn()) { with_setting("JOIN_CODE={right_code}", scenario) }

fn is_turned_away(reply: Reply) -> Bool { is_refusal(reply, 403, "bad_join_code") }

test "a join code is needed to sign up, but not to log in" with scenarios {
  with_join_code(() => {
    expect is_turned_away(try_to_sign_up("ann", sent_as: :json))
      and is_turned_away(try_to_sign_up("ann", "Blue-heron-42"))
    expect anonymous().post("/login", ann_login, :form).status() == 401
    ann = as_user("ann").with_login(try_to_sign_up("ann", right_code))
    expect ann.get("/corporations").status() == 200
    expect is_turned_away(try_to_sign_up("ann", "Blue-heron-42"))
    expect try_to_sign_up("ann", right_code).status() == 409

    start(["JOIN_CODE=grey-egret-7"])
    expect anonymous().post("/login", ann_login, :form).status() == 200
    expect is_turned_away(try_to_sign_up("ann", right_code))
    as_json = `{"name":"bo","password":"a long one","join_code":"grey-egret-7"}`
    expect anonymous().post("/join", as_json).status() == 200
  })
}

// The code cut short, or with one character dropped, added or changed.
fn near_misses() -> List<Text> {
  var misses = List<Text>()
  for at in 0..=right_code.size {
    (head, tail) = (right_code[..at], right_code[at..])
    misses.push(head)
    for slip in ["", " ", "\n", "\u{0}", "é", tail.first_bytes(1).upper_ascii()] {
      misses.push(head + slip + tail)
      if not tail.is_empty() { misses.push(head + slip + tail[1..]) }
    }
  }

  misses.filter(miss => miss != right_code)
}

test "without the exact join code, no route saves anything for a stranger" with scenarios {
  with_join_code(() => {
    if each(false, true) { expect try_to_sign_up("ann", right_code).status() == 200 }
    wait(1m)  // A new store saves its own id soon after it starts.
    saved = stored_rows()
    for miss in near_misses() { expect is_turned_away(try_to_sign_up("ann", miss)) }

    not_text: List<Text> = ["null", "true", "42", "[{json.quote(right_code)}]"]
    for value in near_misses().map(miss => json.quote(miss)) + not_text {
      body = `{"name":"ann","password":"a long one","join_code":` + value + "}"
      expect is_turned_away(anonymous().post("/join", body))
    }

    for body in ["", "[]", `{}`, `{"name":"ann@example.com","password":"x"}`] {
      expect is_turned_away(anonymous().post("/join", body))
    }

    for (method, pattern) in served_routes() {
      for path in fill_in_path(pattern, ["x"]) {
        _ = anonymous().call(method, path, "name=eve&password=a+long+one", :form)
      }
    }

    expect stored_rows() == saved
  })
}

test "the join code reaches no reply, log or file" with scenarios {
  with_join_code(() => {
    since = checkpoint()
    start([])
    retrying = anonymous().with_header("idempotency-key", "join")
    for reply in [
      retrying.post("/join", "{ann_login}&join_code={right_code}", :form),
      try_to_sign_up("ann", right_code),
      try_to_sign_up("ann", "{right_code}!"),
      anonymous().post("/join", "join_code={right_code}", :form),
      anonymous().post("/join?join_code={right_code}", ann_login, :form),
      anonymous().post("/join", `{"join_code":` + right_code),
    ] {
      expect not reply.contains(right_code)
    }

    expect since.places_reached(right_code) == [] and count_writes_containing(right_code) == 0
  })
}

test "a server with no join code ignores one that's sent" with scenarios {
  with_server(() => {
    expect try_to_sign_up("ann", each("", "anything", "\u{0}")).status() == 200
  })
}
