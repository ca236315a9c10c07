// Publishing a quarter.
import server/scenarios
import /src/main { with_server }
import /src/samples { sheet_json }
import ./helpers/acme { found_acme }
import ./helpers/replies { amounts, is_refusal }
import ./helpers/requests { quarter_json }
import ./helpers/sheets { sheet_for_two }

test "a published quarter bills each division, and is listed newest first" with scenarios {
  with_server(() => {
    acme = found_acme()
    quarter = acme.publish()
    expect amounts(acme.rita.get(quarter)) == [560_000, 445_000, 165_000]
    expect acme.rita.get(quarter).int_at("total_cents") == 1_170_000

    _ = acme.publish("2027 Q2")
    first = acme.walt.get("{acme.path}/quarters?limit=1")
    expect first.text_at("items.0.name") == "2027 Q2"
    second = acme.walt.get("{acme.path}/quarters?from={first.text_at("next")}")
    expect second.text_at("items.0.name") == "2027 Q1"
  })
}

test "a quarter is published once, by the chief, with figures that work" with scenarios {
  with_server(() => {
    acme = found_acme()
    quarters = "{acme.path}/quarters"
    expect acme.rita.post(quarters, quarter_json("Q1")).status() == 403
    for (text, replacement, code) in [
      ("online", "labs", "no_controller"),
      (`"retail": 40`, `"retial": 40`, "unknown_unit"),
      (`"personnel": 20, "retail": 40, "wholesale": 30, "online": 10`, "", "trapped_cost"),
    ] {
      reply = acme.cleo.post(quarters, quarter_json("Q1", sheet_json.replace(text, replacement)))
      expect reply.status() == 400 and reply.text_at("error") == code
    }

    negative = quarter_json("Q1", sheet_json.replace("900000", "-1"))
    expect acme.cleo.post(quarters, negative).text_at("field") == "sheet.departments[0].cost_cents"
    expect acme.cleo.post(quarters, quarter_json("Q1")).status() == 201
    expect acme.cleo.post(quarters, quarter_json("Q1")).text_at("error") == "same_quarter"
  })
}

test "a turn lasts 1 to 2,160 hours, and the materiality is at least a cent" with scenarios {
  with_server(() => {
    acme = found_acme()
    quarters = "{acme.path}/quarters"
    for (hours, materiality, field) in [
      (0, 20_000, "response_hours"),
      (2_161, 20_000, "response_hours"),
      (48, 0, "materiality_cents"),
    ] {
      body = quarter_json("Q1", sheet_for_two, materiality).replace(":48,", ":{hours},")
      expect is_refusal(acme.cleo.post(quarters, body), "bad_request", field)
    }

    longest = quarter_json("Q1", sheet_for_two, 1).replace(":48,", ":2160,")
    expect acme.cleo.post(quarters, longest).status() == 201
  })
}

test "a quarter can't be published again by typing its name another way" with scenarios {
  with_server(() => {
    acme = found_acme()
    quarters = "{acme.path}/quarters"
    first = acme.publish("Été Q3")
    for name in ["Été Q3 ", " Été Q3", "été q3", "E\u{301}te\u{301} Q3"] {
      reply = acme.cleo.post(quarters, quarter_json(name))
      expect reply.status() == 409 and reply.text_at("error") == "same_quarter"
    }

    expect acme.cleo.post("{first}/cancel", "").text_at("name") == "Été Q3"
    expect acme.cleo.post(quarters, quarter_json("été q3")).text_at("name") == "été q3"
  })
}
