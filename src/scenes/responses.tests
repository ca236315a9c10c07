// Responding to a challenge, and the record of earlier responses.
import server/scenarios { Reply, TestClient, kill, start, wait }
import /src/challenge { Position }
import /src/main { with_server }
import ./helpers/acme { Acme, Seat, found_acme }
import ./helpers/drafts { three_divisions, two_divisions }
import ./helpers/requests { appoint, oppose, respond, rule_on }

test "a division that would pay more responds, to the increase that it faces" with scenarios {
  with_server(() => {
    acme = found_acme()
    disputed = acme.dispute_servers(acme.publish(three_divisions))
    expect oppose(acme.cleo, disputed, "wholesale", 150_385).status() == 403
    expect oppose(acme.olga, disputed, "wholesale", 150_385).status() == 403
    expect oppose(acme.rita, disputed, "retail", -203_462).text_at("error") == "not_hurt"
    expect oppose(acme.walt, disputed, "wholesale", 1).text_at("error") == "amount_changed"

    expect oppose(acme.walt, disputed, "wholesale", 150_385).status() == 200
    shown = acme.cleo.get(disputed)
    expect shown.json_at("awaiting") == `["online"]`
    expect shown.text_at("impact.1.response.reason") == "walt disagrees"
  })
}

// ## Earlier responses

// Gives wholesale to this account, which responds to 203,462. Returns that response's JSON.
fn Acme.respond_as(self, client: TestClient, path: Str, position: Str) -> Text {
  expect appoint(@cleo, @path, "wholesale", client.name).status() == 200
  respond(client, path, "wholesale", position, 203_462).json_at("impact.1.response")
}

// Whether wholesale shows just these responses, of which the last is its latest, and retail none.
fn shows_responses(shown: Reply, responses: [Text]) -> Bool {
  earlier = responses[..responses.size - 1].join(",")
  shown.json_at("impact.1.response") == responses.last()
    and shown.json_at("impact.1.earlier_responses") == "[{earlier}]"
    and shown.json_at("impact.0.earlier_responses") == "[]"
}

test "an objection stays on the record when another account responds for the division"
    with scenarios {
  with_server(() => {
    acme = found_acme()
    Acme { path, cleo, rita, walt, .. } = acme
    disputed = acme.dispute_servers(acme.publish(two_divisions))
    _ = acme.respond_as(walt, disputed, "abstains")
    objection = acme.respond_as(walt, disputed, "opposes")
    alone = cleo.get(disputed)

    wait(1h)
    support = acme.respond_as(rita, disputed, "supports")
    expect cleo.get(disputed).contains("walt disagrees")
    expect shows_responses(alone, [objection])
    expect shows_responses(cleo.get(disputed), [objection, support])

    if each(false, true) {
      renewed = acme.respond_as(walt, disputed, "opposes")
      expect renewed != objection and shows_responses(cleo.get(disputed), [support, renewed])
    } else {
      expect rule_on(cleo, disputed, "upheld").status() == 200
      _ = appoint(cleo, path, "wholesale", "walt")
      kill()
      start([])
      expect shows_responses(walt.get(disputed), [objection, support])
    }
  })
}

test "whoever responds for a division, each account's last response is shown in order" (
  steps: [(Seat, Position); 12],
) with scenarios {
  with_server(() => {
    acme = found_acme()
    disputed = acme.dispute_servers(acme.publish(two_divisions))
    var said = List<(Seat, Text)>()
    for (seat, position) in steps {
      client = [acme.rita, acme.walt, acme.olga][seat]
      said.retain(it => it.0 != seat)
      said.push((seat, acme.respond_as(client, disputed, position.name)))
      expect shows_responses(acme.cleo.get(disputed), said.map(it => it.1))
    }
  })
}
