// Filing, listing and withdrawing challenges.
import json
import server/scenarios { Reply }
import /src/main { with_server }
import /src/samples { servers }
import /src/sheet { Figure }
import ./helpers/acme { Acme, found_acme }
import ./helpers/drafts { Draft, three_divisions, two_divisions }
import ./helpers/replies { amounts, has_field, is_refusal }
import ./helpers/requests {
  adjustments_json, appoint, cost_entry, figure_entry, file_challenge, staff_transfer,
}

test "a challenge shows who would pay more, and changes no bill" with scenarios {
  with_server(() => {
    acme = found_acme()
    quarter = acme.publish(three_divisions)
    shown = acme.olga.get(acme.dispute_servers(quarter))
    expect shown.int_at("disputed_quantity") == 40
    expect shown.json_at("impact.0")
      == `{"division":"retail","increase_cents":-203462,"unheard_cents":0,"is_material":false,`
        + `"earlier_responses":[]}`
    expect shown.int_at("impact.1.increase_cents") == 150_385
    expect shown.int_at("impact.2.increase_cents") == 53_077
    expect shown.is_time_near("impact.2.respond_by", 48h)

    listed = acme.walt.get("{quarter}/challenges")
    expect listed.json_at("items.0.awaiting") == `["wholesale","online"]`
    expect amounts(acme.rita.get(quarter)) == [560_000, 445_000, 165_000]
  })
}

test "a challenge needs its challenger, a part in the quarter, and a new figure" with scenarios {
  with_server(() => {
    acme = found_acme()
    Acme { path, cleo, rita, walt, .. } = acme
    quarter = acme.publish(three_divisions)
    expect file_challenge(walt, quarter, "retail", servers("retail", 15)).status() == 403
    expect file_challenge(cleo, quarter, "retail", servers("retail", 15)).status() == 403
    expect file_challenge(rita, quarter, "", servers("retail", 15)).status() == 403
    expect file_challenge(rita, quarter, "retail", servers("retail", 40)).text_at("error")
      == "no_change"
    expect file_challenge(rita, quarter, "retail", servers("moon", 1)).text_at("error")
      == "unknown_unit"
    expect file_challenge(cleo, quarter, "", servers("personnel", 25)).status() == 201

    _ = appoint(cleo, path, "labs", "rita")
    expect file_challenge(rita, quarter, "labs", servers("retail", 15)).status() == 404
  })
}

test "a reason has up to 4,000 bytes, and isn't blank" with scenarios {
  with_server(() => {
    acme = found_acme()
    challenges = "{acme.publish(two_divisions)}/challenges"
    filing = json.object().put("division", "retail").put("figure", servers("retail", 15))
    longest = "é".repeat(2_000)
    expect acme.rita.post(challenges, filing.put("reason", longest).finish()).status() == 201
    for reason in ["{longest}a", " "] {
      refused = acme.rita.post(challenges, filing.put("reason", reason).finish())
      expect is_refusal(refused, 400, "bad_request", field: "reason")
    }
  })
}

// The quantity of each challenge on a page.
fn quantities(page: Reply) -> List<Int> {
  List.filled_by(page.int_at("items.size"), at => page.int_at("items.{at}.figure.quantity"))
}

test "a quarter's challenges are listed oldest first, in pages of 1 to 100" with scenarios {
  with_server(() => {
    acme = found_acme()
    (rita, quarter) = (acme.rita, acme.publish(two_divisions))
    for quantity in [39, 38, 37] { _ = acme.dispute_servers(quarter, quantity) }

    first = rita.get("{quarter}/challenges?limit=2")
    expect quantities(first) == [39, 38]
    second = rita.get("{quarter}/challenges?limit=2&from={first.text_at("next")}")
    expect quantities(second) == [37] and second.json_at("next") == "null"

    for limit in [0, 101] {
      refused = rita.get("{quarter}/challenges?limit={limit}")
      expect is_refusal(refused, 400, "bad_request", field: "limit")
    }

    expect rita.get("{quarter}/challenges?limit=100").status() == 200
  })
}

test "an unknown unit or basis is refused with its field in the request" with scenarios {
  with_server(() => {
    acme = found_acme()
    quarter = acme.publish(three_divisions)
    for (figure, code, field) in [
      (servers("retial", 15), "unknown_unit", "figure.unit"),
      (Figure { basis: "desks", unit: "retail", quantity: 15 }, "unknown_basis", "figure.basis"),
    ] {
      expect is_refusal(file_challenge(acme.rita, quarter, "retail", figure), 400, code, field)
    }

    // If a slip weren't made, the quarter would be published, and this would fail.
    right = Draft { ..three_divisions, name: "Q2" }.body()
    for (text, slip, code, field) in [
      (`"retail":40`, `"retial":40`, "unknown_unit", "sheet.figures.servers.retial"),
      (`"servers":{`, `"desks":{`, "unknown_basis", "sheet.figures.desks"),
    ] {
      body = right.replace(text, slip)
      expect is_refusal(acme.cleo.post("{acme.path}/quarters", body), 400, code, field)
    }
  })
}

// The JSON once for each of its names and strings, with just that one misspelled.
fn misspellings(body: Str) -> List<Text> {
  var misspelled = List<Text>(), is_quoted = false
  for at, byte in body.bytes {
    if byte != '"' { continue }
    if is_quoted { misspelled.push(body[..at] + "x" + body[at..]) }
    is_quoted = not is_quoted
  }

  misspelled
}

test "whatever is misspelled in a request, a refusal's field is one of the request's"
    with scenarios {
  with_server(() => {
    acme = found_acme()
    filing = json.object().put("figure", servers("retail", 15)).put("reason", "Sold.").finish()
    entries = [figure_entry("servers", "retail", 1), cost_entry("computing", 1)]
    first = acme.publish(three_divisions)
    third = acme.publish(Draft { ..three_divisions, name: "Q3" })
    for (path, right) in [
      ("{first}/challenges", filing),
      ("{third}/challenges", adjustments_json("", entries)),
      ("{acme.path}/quarters", Draft { ..three_divisions, name: "Q2" }.body()),
    ] {
      for body in misspellings(right) {
        reply = acme.cleo.post(path, body)
        if not has_field(reply.body, "field") { continue }

        // A required field that's misspelled is named as it should have been.
        field = reply.text_at("field")
        expect has_field(body, field) or has_field(right, field)
      }
    }
  })
}

// ## Quotas

test "a division may withdraw its own challenge, but only 50 times a quarter" with scenarios {
  with_server(() => {
    acme = found_acme()
    quarter = acme.publish(three_divisions)
    disputed = acme.dispute_servers(quarter)
    expect each(acme.cleo, acme.walt).post("{disputed}/withdrawal", "").status() == 403
    withdrawn = acme.rita.post("{disputed}/withdrawal", "")
    expect withdrawn.text_at("status") == "withdrawn" and withdrawn.json_at("awaiting") == "[]"

    for _ in 1..50 {
      _ = acme.rita.post("{acme.dispute_servers(quarter)}/withdrawal", "")
    }

    expect file_challenge(acme.rita, quarter, "retail", servers("retail", 15)).status() == 409
    expect file_challenge(acme.walt, quarter, "wholesale", servers("retail", 15)).status() == 201
  })
}

test "other divisions' open challenges can't stop a division from filing its first" with scenarios {
  with_server(() => {
    acme = found_acme()
    quarter = acme.publish(three_divisions)
    for _ in 0..50 { _ = acme.dispute_servers(quarter) }
    expect file_challenge(acme.walt, quarter, "wholesale", servers("wholesale", 1)).status() == 201
    expect file_challenge(acme.walt, quarter, "wholesale", servers("wholesale", 2)).status() == 409
  })
}

test "a challenge counts once toward the quota, however many entries it has" with scenarios {
  with_server(() => {
    acme = found_acme()
    quarter = acme.publish(two_divisions)
    for _ in 0..50 {
      expect acme.try_to_adjust(quarter, staff_transfer()).status() == 201
    }

    expect acme.try_to_adjust(quarter, staff_transfer()).status() == 409
  })
}
