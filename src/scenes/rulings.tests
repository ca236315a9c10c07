// What a ruling waits for, and what it does to the bills and the other challenges.
import server/scenarios { wait }
import /src/main { with_server }
import /src/samples { servers }
import ./helpers/acme { Acme, found_acme }
import ./helpers/drafts { three_divisions, two_divisions }
import ./helpers/replies { accepted, amounts, challenge_path, increases, is_refusal }
import ./helpers/requests { accept, file_challenge, oppose, respond, rule_on }

test "an upheld challenge moves the bills, and ends the acceptances that they outgrow"
    with scenarios {
  with_server(() => {
    acme = found_acme()
    Acme { cleo, rita, walt, olga, .. } = acme
    quarter = acme.publish(three_divisions)
    _ = accept(walt, quarter, "wholesale", 445_000, 200_000)
    _ = accept(olga, quarter, "online", 165_000, 50_000)
    disputed = acme.dispute_servers(quarter)
    _ = oppose(walt, disputed, "wholesale", 150_385)
    expect rule_on(cleo, disputed, each("upheld", "rejected")).text_at("error") == "turns_pending"

    wait(48h)
    expect rule_on(rita, disputed, "upheld").status() == 403
    expect rule_on(cleo, disputed, "upheld").text_at("status") == "upheld"
    expect amounts(rita.get(quarter)) == [356_538, 595_385, 218_077]
    expect accepted(rita.get(quarter)) == [false, true, false]
    expect oppose(olga, disputed, "online", 53_077).text_at("error") == "challenge_ended"

    expect accept(olga, quarter, "online", 165_000, 0).text_at("error") == "amount_changed"
    expect accept(olga, quarter, "online", 218_077, 0).json_at("is_accepted") == "true"
  })
}

test "one ruling gives a turn to a division that another challenge would now hurt" with scenarios {
  with_server(() => {
    acme = found_acme()
    Acme { cleo, rita, walt, .. } = acme
    quarter = acme.publish(three_divisions)

    // At first, Walt's challenge would raise retail's figure from 40 to 41, and cost it under $100.
    small = challenge_path(file_challenge(walt, quarter, "wholesale", servers("retail", 41)))
    expect walt.get(small).json_at("awaiting") == "[]"
    disputed = acme.dispute_servers(quarter)
    wait(48h)
    expect rule_on(cleo, disputed, "upheld").status() == 200

    shown = rita.get(small)
    expect shown.int_at("disputed_quantity") == 15 and shown.json_at("awaiting") == `["retail"]`
    expect shown.is_time_near("impact.0.respond_by", 48h)
    expect rule_on(cleo, small, "upheld").text_at("error") == "turns_pending"
    _ = oppose(rita, small, "retail", shown.int_at("impact.0.increase_cents"))
    expect rule_on(cleo, small, "rejected").text_at("ending.reason") == "cleo checked"
    expect amounts(rita.get(quarter)) == [356_538, 595_385, 218_077]
  })
}

test "a challenge that would hurt only its challenger waits for that division's turn"
    with scenarios {
  with_server(() => {
    acme = found_acme()
    (cleo, quarter) = (acme.cleo, acme.publish(two_divisions))
    disputed = acme.dispute_servers(quarter, 50)
    shown = cleo.get(disputed)
    expect increases(shown) == [52_900, -52_900] and shown.json_at("awaiting") == `["retail"]`
    expect is_refusal(rule_on(cleo, disputed, "rejected"), 409, "turns_pending")
    expect is_refusal(cleo.post("{quarter}/close", ""), 409, "challenges_open")

    expect respond(acme.rita, disputed, "retail", "supports", 52_900).status() == 200
    expect rule_on(cleo, disputed, "upheld").text_at("status") == "upheld"
    expect amounts(cleo.get(quarter)) == [612_900, 557_100]
  })
}
