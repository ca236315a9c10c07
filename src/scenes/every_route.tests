// What holds of every route. Most of these find a new route by themselves.
import json
import server/access_test { Customer }
import server/request_search
import server/scenarios { anonymous }
import server/two_worlds
import /src/main { with_server }
import /src/samples { servers }
import ./helpers/acme { Acme, found_acme }
import ./helpers/drafts { Draft, three_divisions }
import ./helpers/replies { challenge_path }
import ./helpers/requests {
  accept, appoint, cost_entry, figure_entry, file_challenge, oppose, try_to_publish,
}
import ./helpers/sign_in { change_password, first_password, second_password, sign_up }

// Creates one corporation. The tests below find each route by themselves.
fn set_up_customer(name: Str) -> Customer {
  acme = found_acme(name)
  Acme { path, cleo, rita, walt, olga } = acme
  _ = change_password(sign_up("{name}sam"), first_password("{name}sam"), second_password)
  quarter = acme.publish(Draft { ..three_divisions, name: "{name} Q1" })
  _ = accept(rita, quarter, "retail", 560_000, 500)
  disputed = acme.dispute_servers(quarter)
  _ = oppose(walt, disputed, "wholesale", 150_385)
  _ = oppose(olga, disputed, "online", 53_077)
  _ = acme.dispute_servers(quarter)
  _ = acme.adjust(quarter, [figure_entry("servers", "retail", -1), cost_entry("computing", 500)])
  settled = acme.publish(Draft { ..three_divisions, name: "{name} Q2" })

  // A department doesn't charge itself, so this moves no bill.
  recount = challenge_path(file_challenge(rita, settled, "retail", servers("computing", 5)))
  expect acme.grant(recount, 6).status() == 200
  _ = accept(rita, settled, "retail", 560_000, 0)
  _ = accept(walt, settled, "wholesale", 445_000, 0)
  _ = accept(olga, settled, "online", 165_000, 0)
  replace_olga = json.object().put("controller", "{name}walt").finish()
  Customer {
    people: [cleo, rita, walt],
    leavers: [(olga, cleo.new_request("PUT", "{path}/divisions/online", replace_olga))],
  }
}

test "each route keeps corporations apart" with scenarios {
  set_time_limit(5m)

  // Accounts belong to the server and not to a corporation, so a chief may appoint any of them.
  access_test.run(with_server, set_up_customer, [
    :shared_input("PUT /corporations/:corporation_id/divisions/:division", "controller"),
    :shared_input("PUT /corporations/:corporation_id/chief", "chief"),
  ])
}

// This sends thousands of generated requests, and fails if one breaks a rule in rules.stet, causes
// a panic or gets a 500.
test "no sequence of requests breaks a rule" (seed: request_search.Seed) with scenarios {
  set_time_limit(120s)
  request_search.run(with_server, seed, set_up_customer)
}

// This runs in two worlds, and the quarter is published in only one. Then another corporation's
// chief and a guest try every route, and the test fails if they're sent anything different.
test "no outsider can tell that a quarter has been published" with scenarios {
  set_time_limit(120s)
  two_worlds.run(with_server, worlds => {
    (acme, rival) = (found_acme(), set_up_customer("rival").people[0])
    _ = worlds.secretly(
      owner: acme.cleo,
      outsiders: [rival, anonymous()],
      () => try_to_publish(acme.cleo, acme.path, three_divisions),
    )
  })
}

test "no outsider can tell that a figure has been challenged" with scenarios {
  set_time_limit(120s)
  two_worlds.run(with_server, worlds => {
    (acme, rival) = (found_acme(), set_up_customer("rival").people[0])
    quarter = acme.publish(three_divisions)

    // Olga has been replaced, but still knows the quarter's id.
    _ = appoint(acme.cleo, acme.path, "online", "walt")
    _ = worlds.secretly(
      owner: acme.rita,
      outsiders: [rival, acme.olga],
      () => file_challenge(acme.rita, quarter, "retail", servers("retail", 15)),
    )
    worlds.also_get(["{quarter}/challenges", "/corporations?limit=1"])
  })
}

test "a replaced controller's retry changes nothing, and shows nothing new" with scenarios {
  with_server(() => {
    acme = found_acme()
    quarter = acme.publish(three_divisions)
    rita = acme.rita.with_header("idempotency-key", "filing")
    filed = file_challenge(rita, quarter, "retail", servers("retail", 15))
    _ = appoint(acme.cleo, acme.path, "retail", "walt")
    _ = oppose(acme.walt, challenge_path(filed), "wholesale", 150_385)

    expect file_challenge(rita, quarter, "retail", servers("retail", 15)).body == filed.body
    expect file_challenge(acme.rita, quarter, "retail", servers("retail", 15)).status() == 404
    expect acme.cleo.get("{quarter}/challenges").int_at("items.size") == 1
  })
}
