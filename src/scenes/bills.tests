// A bill's lines, its acceptance and its movements.
import server/scenarios
import /src/main { with_server }
import ./helpers/acme { Acme, found_acme }
import ./helpers/drafts { Draft, three_divisions, two_divisions }
import ./helpers/replies { movements }
import ./helpers/requests { accept, rule_on }

// ## Lines

test "a controller can follow a bill back to what the departments charge one another"
    with scenarios {
  with_server(() => {
    acme = found_acme()
    quarter = acme.publish(three_divisions)
    expect acme.rita.get(quarter).json_at("workings.0")
      == `{"department":"computing","own_cost_cents":900000,`
        + `"charged_by_cents":{"personnel":"250000"},"full_cost_cents":"1150000"}`

    bill = acme.rita.get("{quarter}/bills/retail")
    expect bill.int_at("amount_cents") == 560_000 and bill.int_at("lines.0.amount_cents") == 460_000
    expect bill.json_at("lines.1")
      == `{"department":"personnel","basis":"headcount","usage":20,"total_usage":100,`
        + `"amount_cents":100000}`
    expect acme.rita.get("{quarter}/bills/computing").status() == 404
  })
}

// A bill's amount, and then those of its two lines.
fn Acme.itemized(self, quarter: Str, division: Str) -> List<Int> {
  bill = @cleo.get("{quarter}/bills/{division}")
  [
    bill.int_at("amount_cents"),
    bill.int_at("lines.0.amount_cents"),
    bill.int_at("lines.1.amount_cents"),
  ]
}

test "a bill's odd cent goes on the line that lost most by rounding down" with scenarios {
  with_server(() => {
    acme = found_acme()
    only_retail: List<(Text, Int)> = [("retail", 40)]
    only_online: List<(Text, Int)> = [("online", 40)]
    everyone: List<(Text, Int)> = [("retail", 40), ("wholesale", 40), ("online", 40)]
    (personnel_cents, servers, division, expected) = each(
      (100_000, only_retail, "retail", [933_334, 900_000, 33_334]),
      (100_000, everyone, "retail", [333_334, 300_000, 33_334]),
      (100_000, everyone, "wholesale", [333_333, 300_000, 33_333]),
      (100_000, everyone, "online", [333_333, 300_000, 33_333]),
      (200_000, only_online, "online", [966_666, 900_000, 66_666]),
    )

    // Neither department uses the other, and each division has a third of the staff.
    headcount: List<(Text, Int)> = [("retail", 10), ("wholesale", 10), ("online", 10)]
    quarter = acme.publish(Draft { ..three_divisions, personnel_cents, servers, headcount })
    expect acme.itemized(quarter, division) == expected
  })
}

test "of two lines that lost the same, the odd cent goes on the first" with scenarios {
  with_server(() => {
    acme = found_acme()
    quarter = acme.publish(Draft {
      ..two_divisions,
      computing_cents: 101,
      personnel_cents: 301,
      servers: [("retail", 1), ("wholesale", 1)],
      headcount: [("retail", 1), ("wholesale", 1)],
    })

    for division in ["retail", "wholesale"] {
      expect acme.itemized(quarter, division) == [201, 51, 150]
    }
  })
}

// ## Acceptances

test "a controller accepts their own division's bill, at the amount that it has" with scenarios {
  with_server(() => {
    acme = found_acme()
    quarter = acme.publish(three_divisions)
    expect accept(acme.walt, quarter, "retail", 560_000, 0).status() == 403
    expect accept(acme.cleo, quarter, "retail", 560_000, 0).status() == 403
    expect accept(acme.rita, quarter, "retail", 560_000, -1).status() == 400
    expect accept(acme.rita, quarter, "retail", 559_999, 5).text_at("error") == "amount_changed"
    expect acme.cleo.get(quarter).json_at("bills.0.is_accepted") == "false"

    expect accept(acme.rita, quarter, "retail", 560_000, 500).status() == 200
    bills = acme.cleo.get(quarter)
    expect bills.json_at("bills.0.is_accepted") == "true"
    expect bills.text_at("bills.0.acceptance.by") == "rita"
    expect bills.json_at("bills.1.is_accepted") == "false"
  })
}

// ## Movements

test "a bill's movements are the upheld challenges that moved it, in the order of filing"
    with scenarios {
  with_server(() => {
    acme = found_acme()
    Acme { cleo, rita, walt, .. } = acme
    quarter = acme.publish(two_divisions)
    other = acme.publish(Draft { ..three_divisions, name: "2027 Q2" })
    first = acme.dispute_servers(quarter, 38)
    second = acme.dispute_servers(quarter, 41)
    repeat = acme.dispute_servers(quarter, 38)
    for path in [second, first, repeat] { expect rule_on(cleo, path, "upheld").status() == 200 }
    expect rule_on(cleo, acme.dispute_servers(quarter, 39), "rejected").status() == 200
    expect rita.post("{acme.dispute_servers(quarter, 39)}/withdrawal", "").status() == 200
    _ = acme.dispute_servers(quarter, 39)

    expect movements(walt.get("{quarter}/bills/wholesale")) == [(first, 17_836), (second, -5_813)]
    expect acme.history(quarter, "retail") == (560_000, [-17_836, 5_813], 547_977)
    expect acme.history(other, "retail") == (560_000, [], 560_000)
    expect walt.get(quarter).int_at("bills.1.published_cents") == 610_000
    expect accept(walt, quarter, "wholesale", 622_023, 0).int_at("published_cents") == 610_000
    expect cleo.post("{quarter}/cancel", "").int_at("bills.1.published_cents") == 610_000
  })
}
