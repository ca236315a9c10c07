// These tests run the real server on a simulated network, disk and clock.
import server/access_test { Customer }
import server/request_search
import server/scenarios { TestClient, anonymous, as_user }

fn with_server(scenario: fn()) { scenarios.run(main, scenario) }

fn sign_up(name: Str) -> TestClient {
  as_user(name).with_login(anonymous().post("/join", "name={name}&password={name}+password", :form))
}

fn log_in(name: Str) -> TestClient {
  as_user(name)
    .with_login(anonymous().post("/login", "name={name}&password={name}+password", :form))
}

// ## Corporations

test "whoever founds a corporation is its finance chief, up to a quota" with scenarios {
  with_server(() => {
    expect anonymous().post("/corporations", `{"name":"Acme"}`).status() == 401
    cleo = sign_up("cleo")
    expect cleo.post("/corporations", `{"name":" "}`).status() == 400
    for _ in 0..10 {
      expect cleo.post("/corporations", `{"name":"Acme"}`).text_at("chief") == "cleo"
    }

    expect cleo.post("/corporations", `{"name":"Acme"}`).status() == 409
  })
}

// ## Every route

// Creates one corporation. The tests below find each route by themselves.
fn set_up_customer(name: Str) -> Customer {
  (chief, spare) = (sign_up(name), log_in(name))
  Customer { people: [chief], leavers: [(spare, spare.new_request("POST", "/logout", ""))] }
}

test "each route keeps corporations apart" with scenarios {
  set_time_limit(5m)
  access_test.run(with_server, set_up_customer)
}

// This sends thousands of generated requests, and fails if one breaks a rule in rules.stet, causes
// a panic or gets a 500.
test "no sequence of requests breaks a rule" (seed: request_search.Seed) with scenarios {
  request_search.run(with_server, seed, set_up_customer)
}
