// Publishing a quarter.
import server/scenarios
import /src/main { with_server }
import ./helpers/acme { Acme, found_acme }
import ./helpers/drafts { Draft, three_divisions, two_divisions }
import ./helpers/replies { amounts, is_refusal }
import ./helpers/requests { try_to_publish }

test "a published quarter bills each division, and is listed newest first" with scenarios {
  with_server(() => {
    acme = found_acme()
    quarter = acme.publish(three_divisions)
    expect amounts(acme.rita.get(quarter)) == [560_000, 445_000, 165_000]
    expect acme.rita.get(quarter).int_at("total_cents") == 1_170_000

    _ = acme.publish(Draft { ..three_divisions, name: "2027 Q2" })
    first = acme.walt.get("{acme.path}/quarters?limit=1")
    expect first.text_at("items.0.name") == "2027 Q2"
    second = acme.walt.get("{acme.path}/quarters?from={first.text_at("next")}")
    expect second.text_at("items.0.name") == "2027 Q1"
  })
}

test "a quarter is published once, by the chief, with figures that work" with scenarios {
  with_server(() => {
    Acme { path, cleo, rita, .. } = found_acme()
    expect try_to_publish(rita, path, three_divisions).status() == 403
    with_labs = Draft {
      ..three_divisions,
      divisions: ["retail", "wholesale", "labs"],
      servers: [("personnel", 20), ("retail", 40), ("wholesale", 30), ("labs", 10)],
      headcount: [
        ("computing", 50),
        ("personnel", 7),
        ("retail", 20),
        ("wholesale", 20),
        ("labs", 10),
      ],
    }

    misspelled = Draft {
      ..three_divisions,
      servers: [("personnel", 20), ("retial", 40), ("wholesale", 30), ("online", 10)],
    }

    for (draft, code) in [
      (with_labs, "no_controller"),
      (misspelled, "unknown_unit"),
      (Draft { ..three_divisions, servers: [] }, "trapped_cost"),
    ] {
      reply = try_to_publish(cleo, path, draft)
      expect reply.status() == 400 and reply.text_at("error") == code
    }

    negative = try_to_publish(cleo, path, Draft { ..three_divisions, computing_cents: -1 })
    expect negative.text_at("field") == "sheet.departments[0].cost_cents"
    expect try_to_publish(cleo, path, three_divisions).status() == 201
    expect try_to_publish(cleo, path, three_divisions).text_at("error") == "same_quarter"
  })
}

test "a turn lasts 1 to 2,160 hours, and the materiality is at least a cent" with scenarios {
  with_server(() => {
    Acme { path, cleo, .. } = found_acme()
    for (draft, field) in [
      (Draft { ..two_divisions, response_hours: 0 }, "response_hours"),
      (Draft { ..two_divisions, response_hours: 2_161 }, "response_hours"),
      (Draft { ..two_divisions, materiality: 0 }, "materiality_cents"),
    ] {
      expect is_refusal(try_to_publish(cleo, path, draft), 400, "bad_request", field)
    }

    at_limits = Draft { ..two_divisions, response_hours: 2_160, materiality: 1 }
    expect try_to_publish(cleo, path, at_limits).status() == 201
  })
}

test "a quarter can't be published again by typing its name another way" with scenarios {
  with_server(() => {
    acme = found_acme()
    first = acme.publish(Draft { ..three_divisions, name: "Été Q3" })
    for name in ["Été Q3 ", " Été Q3", "été q3", "E\u{301}te\u{301} Q3"] {
      reply = try_to_publish(acme.cleo, acme.path, Draft { ..three_divisions, name })
      expect reply.status() == 409 and reply.text_at("error") == "same_quarter"
    }

    expect acme.cleo.post("{first}/cancel", "").text_at("name") == "Été Q3"
    again = try_to_publish(acme.cleo, acme.path, Draft { ..three_divisions, name: "été q3" })
    expect again.text_at("name") == "été q3"
  })
}
