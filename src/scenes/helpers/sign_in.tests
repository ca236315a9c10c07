// Signing up, logging in and changing a password.
import json
import server/scenarios { Reply, TestClient, anonymous, as_user }

pub const first_password = "walt password"

pub const second_password = "a better secret"

pub fn sign_up(name: Str) -> TestClient {
  as_user(name).with_login(anonymous().post("/join", "name={name}&password={name}+password", :form))
}

pub fn try_to_join(name: Str) -> Reply {
  anonymous().post("/join", json.object().put("name", name).put("password", "a long one").finish())
}

pub fn log_in(name: Str, password: Str, client: TestClient = anonymous()) -> Reply {
  client.post("/login", json.object().put("name", name).put("password", password).finish())
}

pub fn change_password(client: TestClient, old_password: Str, new_password: Str) -> Reply {
  body = json.object().put("old_password", old_password).put("new_password", new_password)
  client.post("/password", body.finish())
}

pub fn is_signed_in(client: TestClient) -> Bool {
  status = client.get("/corporations").status()
  expect status is 200 | 401
  status == 200
}
