// Signing up, logging in and changing a password.
import json
import server/scenarios { BodyType, Reply, TestClient, anonymous, as_user }

// The password that an account signs up with.
pub fn first_password(name: Str) -> Text { "{name} password" }

pub const second_password = "a better secret"

pub fn try_to_sign_up(name: Str, join_code: Str? = none, sent_as: BodyType = :form) -> Reply {
  var fields: List<(Text, Text)> = [("name", name), ("password", first_password(name))]
  if join_code is some(code) { fields.push(("join_code", code)) }
  body = if sent_as is :form {
    fields.map(((field, value)) => "{field}={value.percent_encode()}").join("&")
  } else {
    json.encode(Map.of_pairs(fields))
  }

  anonymous().post("/join", body, sent_as)
}

pub fn sign_up(name: Str) -> TestClient { as_user(name).with_login(try_to_sign_up(name)) }

pub fn log_in(name: Str, password: Str, client: TestClient = anonymous()) -> Reply {
  client.post("/login", json.object().put("name", name).put("password", password).finish())
}

pub fn change_password(client: TestClient, old_password: Str, new_password: Str) -> Reply {
  body = json.object().put("old_password", old_password).put("new_password", new_password)
  client.post("/password", body.finish())
}

pub fn is_signed_in(client: TestClient) -> Bool {
  status = client.get("/corporations").status()
  expect status is 200 | 401
  status == 200
}
