// Challenges that add to several figures and costs.
import json
import server/scenarios { kill, start, wait }
import /src/main { with_server }
import /src/samples { servers }
import /src/sheet { Figure }
import ./helpers/acme { Acme, found_acme }
import ./helpers/drafts { Draft, only_retail_has_servers, two_divisions }
import ./helpers/replies {
  accepted, amounts, challenge_path, costs, has_field, increases, is_refusal, unheard_rises,
}
import ./helpers/requests {
  accept, adjustments_json, cost_entry, figure_entry, file_challenge, oppose, rule_on,
  staff_transfer,
}

test "a transfer between two divisions gives a third no turn, and keeps its acceptance"
    with scenarios {
  with_server(() => {
    acme = found_acme()
    quarter = acme.publish(Draft {
      ..two_divisions,
      divisions: ["retail", "wholesale", "online"],
      servers: [("personnel", 20), ("retail", 40), ("online", 25), ("wholesale", 40)],
      headcount: [
        ("computing", 50),
        ("personnel", 7),
        ("retail", 20),
        ("online", 25),
        ("wholesale", 30),
      ],
    })

    expect amounts(acme.cleo.get(quarter)) == [415_385, 450_769, 303_846]
    expect accept(acme.olga, quarter, "online", 303_846, 0).status() == 200

    transfer = acme.adjust(quarter, staff_transfer())
    shown = acme.olga.get(transfer)
    expect shown.json_at("adjustments")
      == `[{"basis":"headcount","unit":"retail","change":-12,"disputed_quantity":20},`
        + `{"basis":"headcount","unit":"wholesale","change":12,"disputed_quantity":30}]`
    expect not has_field(shown.body, "figure") and not has_field(shown.body, "disputed_quantity")
    expect shown.int_at("cost_change_cents") == 0
    listed = acme.olga.get("{quarter}/challenges")
    expect listed.json_at("items.0.adjustments") == shown.json_at("adjustments")
    expect increases(shown) == [-42_462, 42_462, 0] and shown.json_at("awaiting") == `["wholesale"]`
    for verdict in ["upheld", "rejected"] {
      expect rule_on(acme.cleo, transfer, verdict).status() == 409
    }

    acme.respond_and_uphold(transfer)
    expect amounts(acme.cleo.get(quarter)) == [372_923, 493_231, 303_846]
    expect accepted(acme.cleo.get(quarter)) == [false, false, true]
    expect acme.history(quarter, "online") == (303_846, [], 303_846)
  })
}

test "adjustments that have gone out of range can't win until a ruling makes room" with scenarios {
  with_server(() => {
    acme = found_acme()
    Acme { cleo, rita, walt, .. } = acme
    quarter = acme.publish(two_divisions)
    transfer = acme.adjust(quarter, staff_transfer())
    expect increases(walt.get(transfer)) == [-60_000, 60_000]
    if each(false, true) {
      expect oppose(walt, transfer, "wholesale", 60_000).status() == 200
    }

    headcount = Figure { basis: "headcount", unit: "retail", quantity: 10 }
    recount = challenge_path(file_challenge(rita, quarter, "retail", headcount))
    acme.respond_and_uphold(recount)
    stuck = walt.get(transfer)
    expect stuck.json_at("can_win") == "false" and stuck.json_at("awaiting") == "[]"
    expect stuck.int_at("adjustments.0.disputed_quantity") == 10
    refused = rule_on(cleo, transfer, "upheld")
    expect refused.status() == 409 and refused.text_at("error") == "out_of_range"
    expect not has_field(refused.body, "field")

    wait(50h)
    hires = acme.adjust(quarter, [figure_entry("headcount", "retail", 2)])
    expect rule_on(cleo, hires, "upheld").status() == 200
    freed = walt.get(transfer)
    expect freed.json_at("can_win") == "true" and freed.json_at("awaiting") == `["wholesale"]`
    expect increases(freed)[1] == 65_854 and freed.is_time_near("impact.1.respond_by", 48h)

    acme.respond_and_uphold(transfer)
    expect acme.history(quarter, "wholesale") == (610_000, [65_854, 31_250, -6_860], 700_244)
  })
}

test "a trapped cost is judged only with every entry applied" with scenarios {
  with_server(() => {
    acme = found_acme()
    quarter = acme.publish(only_retail_has_servers)
    expect amounts(acme.cleo.get(quarter)) == [1_089_000, 81_000]
    sold = figure_entry("servers", "retail", -40)
    alone = acme.try_to_adjust(quarter, [sold])
    expect alone.status() == 409 and alone.text_at("error") == "trapped_cost"

    moved = acme.adjust(quarter, [sold, figure_entry("servers", "wholesale", 40)])
    expect acme.cleo.get(moved).int_at("adjustments.0.disputed_quantity") == 40
    expect acme.cleo.get(moved).int_at("adjustments.1.disputed_quantity") == 0
    acme.respond_and_uphold(moved)
    expect amounts(acme.cleo.get(quarter)) == [54_000, 1_116_000]
  })
}

test "bad adjustments are refused with their field in the request, and save nothing"
    with scenarios {
  with_server(() => {
    acme = found_acme()
    quarter = acme.publish(two_divisions)
    (small, too_low) = (cost_entry("computing", 5), cost_entry("personnel", -270_001))
    sign = each(1, -1)
    (most_cents, most_servers) = (sign * 10_000_000_000_000, sign * 1_000_000_000_000)
    cases: List<(List<Text>, Str)> = [
      ([small, too_low], "409 out_of_range adjustments[1]"),
      ([small, cost_entry("computing", -5)], "400 repeated_adjustment adjustments[1]"),
      ([too_low, small, small], "400 repeated_adjustment adjustments[2]"),
      ([cost_entry("retail", 5)], "400 unknown_department adjustments[0].department"),
      ([figure_entry("servers", "retial", 5)], "400 unknown_unit adjustments[0].unit"),
      ([too_low, figure_entry("desks", "retail", 5)], "400 unknown_basis adjustments[1].basis"),
      ([], "400 bad_request adjustments"),
      (List.filled(151, small), "400 bad_request adjustments"),
      ([figure_entry("servers", "retail", 0)], "400 bad_request adjustments[0].change"),
      ([cost_entry("computing", 0)], "400 bad_request adjustments[0].change_cents"),
      ([small.replace("5", "5.5")], "400 bad_request adjustments[0].change_cents"),
      ([cost_entry("computing", most_cents)], "409 out_of_range adjustments[0]"),
      ([cost_entry("computing", most_cents + sign)], "400 bad_request adjustments[0].change_cents"),
      ([figure_entry("servers", "retail", most_servers)], "409 out_of_range adjustments[0]"),
      (
        [figure_entry("servers", "retail", most_servers + sign)],
        "400 bad_request adjustments[0].change",
      ),
      ([too_low, small.replace("5", `5,"unit":"retail"`)], "400 bad_request adjustments[1]"),
      ([small.replace("change_cents", "change")], "400 bad_request adjustments[0]"),
      ([`{"basis":"servers","change":5}`], "400 bad_request adjustments[0]"),
      ([`{}`], "400 bad_request adjustments[0]"),
    ]

    for (entries, expected) in cases {
      reply = acme.try_to_adjust(quarter, entries)
      expect "{reply.status()} {reply.text_at("error")} {reply.text_at("field")}" == expected
    }

    (challenges, figure) = ("{quarter}/challenges", json.encode(servers("retail", 39)))
    both = adjustments_json("", [small]).replace(`"reason"`, `"figure":` + figure + `,"reason"`)
    expect is_refusal(acme.cleo.post(challenges, both), 400, "bad_request", field: "adjustments")
    neither = acme.cleo.post(challenges, `{"reason":"None."}`)
    expect is_refusal(neither, 400, "bad_request", field: "figure")
    expect acme.walt.post(challenges, adjustments_json(each("", "retail"), [small])).status() == 403
    expect acme.cleo.get(challenges).int_at("items.size") == 0
  })
}

test "a late invoice raises the total, and ends only the acceptance that it outgrows"
    with scenarios {
  with_server(() => {
    acme = found_acme()
    Acme { path, cleo, rita, walt, .. } = acme
    quarter = acme.publish(two_divisions)
    _ = accept(rita, quarter, "retail", 560_000, 25_000)
    _ = accept(walt, quarter, "wholesale", 610_000, 20_000)
    wait(48h)
    filed =
      cleo.post("{quarter}/challenges", adjustments_json("", [cost_entry("computing", 40_000)]))
    expect filed.json_at("adjustments")
      == `[{"department":"computing","change_cents":40000,"disputed_cents":900000}]`
    expect filed.int_at("cost_change_cents") == 40_000 and increases(filed) == [19_556, 20_444]
    expect filed.json_at("awaiting") == `["wholesale"]`

    acme.respond_and_uphold(challenge_path(filed))
    (shown, listed) = (cleo.get(quarter), cleo.get("{path}/quarters"))
    for (field, cents) in [("total_cents", 1_210_000), ("published_total_cents", 1_170_000)] {
      expect shown.int_at(field) == cents and listed.int_at("items.0.{field}") == cents
    }

    expect costs(shown) == [940_000, 270_000] and amounts(shown) == [579_556, 630_444]
    expect unheard_rises(shown) == [19_556, 0] and shown.json_at("bills.0.is_accepted") == "true"
    expect has_field(shown.body, "bills[1].acceptance.lapsed_at")

    wait(47h)
    expect cleo.post("{quarter}/close", "").status() == 409
    if each(false, true) { wait(1h) } else { _ = accept(walt, quarter, "wholesale", 630_444, 0) }
    expect cleo.post("{quarter}/close", "").int_at("published_total_cents") == 1_170_000
    expect acme.try_to_adjust(quarter, [cost_entry("computing", 1)]).text_at("error")
      == "quarter_ended"
    expect acme.try_to_adjust(quarter, [cost_entry("catering", 1)]).status() == 400
  })
}

test "two late invoices both count, and add up to a turn" with scenarios {
  with_server(() => {
    acme = found_acme()
    (cleo, quarter) = (acme.cleo, acme.publish(two_divisions))
    first = acme.adjust(quarter, [cost_entry("computing", 27_000)])
    second = acme.adjust(quarter, [cost_entry("computing", 18_000)])
    expect increases(cleo.get(first)) == [13_200, 13_800]
    expect increases(cleo.get(second)) == [8_800, 9_200]
    for path in [first, second] { expect cleo.get(path).json_at("awaiting") == "[]" }

    expect rule_on(cleo, first, "upheld").status() == 200
    expect cleo.get(second).int_at("adjustments.0.disputed_cents") == 927_000
    expect cleo.get(second).json_at("awaiting") == `["retail","wholesale"]`
    acme.respond_and_uphold(second)
    if each(false, true) {
      kill()
      start([])
    }

    expect costs(cleo.get(quarter)) == [945_000, 270_000]
    expect cleo.get(quarter).int_at("published_total_cents") == 1_170_000
    expect acme.history(quarter, "retail") == (560_000, [13_200, 8_800], 582_000)
    expect acme.history(quarter, "wholesale") == (610_000, [13_800, 9_200], 633_000)
    expect cleo.get(first).int_at("adjustments.0.disputed_cents") == 900_000
    expect cleo.get(second).int_at("adjustments.0.disputed_cents") == 927_000
  })
}

test "one challenge moves a cost between departments and corrects a figure" with scenarios {
  with_server(() => {
    acme = found_acme()
    (cleo, quarter) = (acme.cleo, acme.publish(two_divisions))
    mixed = acme.adjust(quarter, [
      cost_entry("computing", -90_000),
      cost_entry("personnel", 90_000),
      figure_entry("servers", "retail", -1),
    ])

    expect increases(cleo.get(mixed)) == [-9_685, 9_685]
    expect rule_on(cleo, mixed, "upheld").int_at("cost_change_cents") == 0
    expect costs(cleo.get(quarter)) == [810_000, 360_000]
    expect amounts(cleo.get(quarter)) == [550_315, 619_685]
  })
}

test "a cost can be taken down to nothing, and so can all of them" with scenarios {
  with_server(() => {
    acme = found_acme()
    quarter = acme.publish(two_divisions)
    waived = acme.adjust(quarter, [cost_entry("personnel", -270_000)])
    expect increases(acme.cleo.get(waived)) == [-120_000, -150_000]
    expect acme.cleo.get(waived).int_at("cost_change_cents") == -270_000

    acme.respond_and_uphold(waived)
    acme.respond_and_uphold(acme.adjust(quarter, [cost_entry("computing", -900_000)]))
    expect acme.history(quarter, "retail") == (560_000, [-120_000, -440_000], 0)
    expect acme.cleo.get(quarter).int_at("total_cents") == 0
  })
}
