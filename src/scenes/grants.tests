// Upholding a figure at another quantity than the one that was filed.
import server/scenarios { kill, start, stored_rows, wait }
import /src/main { with_server }
import ./helpers/acme { Acme, found_acme }
import ./helpers/drafts { Draft, only_retail_has_servers, two_divisions }
import ./helpers/replies {
  amounts, has_field, increases, is_refusal, movements, unheard_rises, wholesale_impact,
}
import ./helpers/requests { accept, cost_entry, figure_entry, oppose, rule_on, staff_transfer }

test "a granted quantity waits for the challenge's turns, and then takes effect at once"
    with scenarios {
  with_server(() => {
    acme = found_acme()
    Acme { cleo, rita, walt, .. } = acme
    quarter = acme.publish(two_divisions)
    _ = accept(walt, quarter, "wholesale", 610_000, 70_000)
    _ = accept(rita, quarter, "retail", 560_000, 0)
    wait(48h)
    disputed = acme.dispute_servers(quarter)
    for quantity in [30, 39, 40, 44] {
      expect is_refusal(acme.grant(disputed, quantity), 409, "turns_pending")
    }

    _ = oppose(walt, disputed, "wholesale", 203_462)
    expect acme.grant(disputed, 30).status() == 200
    bills = cleo.get(quarter)
    expect amounts(bills) == [493_875, 676_125] and unheard_rises(bills) == [0, 0]
    expect bills.json_at("bills.1.is_accepted") == "true"
    expect has_field(bills.body, "bills[0].acceptance.lapsed_at")
    expect movements(walt.get("{quarter}/bills/wholesale")) == [(disputed, 66_125)]
    expect is_refusal(cleo.post("{quarter}/close", ""), 409, "review_pending")
  })
}

test "the record shows what was asked for and what was granted" with scenarios {
  with_server(() => {
    acme = found_acme()
    quarter = acme.publish(two_divisions)
    disputed = acme.opposed_dispute(quarter)
    ruled = acme.grant(disputed, 30)
    if each(false, true) {
      kill()
      start([])
    }

    (shown, listed) = (acme.walt.get(disputed), acme.walt.get("{quarter}/challenges"))
    for (field, value) in [
      ("figure.quantity", 15),
      ("disputed_quantity", 40),
      ("granted_quantity", 30),
    ] {
      expect shown.int_at(field) == value and listed.int_at("items.0.{field}") == value
    }

    expect shown.body == ruled.body and shown.text_at("status") == "upheld"
    expect increases(shown) == [-66_125, 66_125]
    expect shown.int_at("impact.1.response.increase_cents") == 203_462
  })
}

test "a granted rise that isn't material stays unheard, even after a turn" with scenarios {
  with_server(() => {
    acme = found_acme()
    quarter = acme.publish(two_divisions)
    ruled = acme.grant(acme.opposed_dispute(quarter), 39)
    expect wholesale_impact(ruled) == (5_944, 0, false)
    expect not has_field(ruled.body, "impact[1].respond_by")
    expect ruled.int_at("impact.1.response.increase_cents") == 203_462
    expect acme.wholesale_bill(quarter) == (615_944, 5_944)
    expect acme.history(quarter, "wholesale") == (610_000, [5_944], 615_944)
  })
}

test "the other open challenges follow a granted quantity" with scenarios {
  with_server(() => {
    acme = found_acme()
    (cleo, quarter) = (acme.cleo, acme.publish(two_divisions))
    invoice = acme.adjust(quarter, [cost_entry("computing", 18_000)])
    sale = acme.adjust(quarter, [figure_entry("servers", "retail", -35)])
    expect increases(cleo.get(invoice)) == [8_800, 9_200]

    expect acme.grant(acme.opposed_dispute(quarter), 30).status() == 200
    expect increases(cleo.get(invoice)) == [7_650, 10_350]
    stuck = cleo.get(sale)
    expect stuck.int_at("adjustments.0.disputed_quantity") == 30
    expect stuck.json_at("can_win") == "false" and not stuck.contains("granted_quantity")
  })
}

test "a ruling with a bad quantity is refused, and saves nothing" with scenarios {
  with_server(() => {
    acme = found_acme()
    (cleo, quarter) = (acme.cleo, acme.publish(two_divisions))
    disputed = acme.opposed_dispute(quarter)
    invoice = acme.adjust(quarter, [cost_entry("computing", 18_000)])

    // A good ruling on either of these would get 409.
    awaited = acme.dispute_servers(quarter)
    ended = acme.adjust(quarter, staff_transfer())
    _ = acme.rita.post("{ended}/withdrawal", "")

    wait(1m)  // A new store saves its own id soon after it starts.
    saved = stored_rows()
    expect is_refusal(acme.grant(disputed, 40), 409, "no_change")
    expect rule_on(acme.rita, disputed, "upheld", quantity: "30").status() == 403
    for path in [disputed, awaited] {
      rejected = rule_on(cleo, path, "rejected", quantity: "30")
      expect is_refusal(rejected, 400, "bad_request", field: "quantity")
      for quantity in ["-1", "1.5", "1000000000001", `"30"`, "true"] {
        upheld = rule_on(cleo, path, "upheld", quantity)
        expect is_refusal(upheld, 400, "bad_request", field: "quantity")
      }
    }

    for path in [invoice, ended] {
      expect is_refusal(acme.grant(path, 30), 400, "bad_request", field: "quantity")
      expect rule_on(acme.rita, path, "upheld", quantity: "30").status() == 403
    }

    expect stored_rows() == saved
    expect cleo.get(disputed).text_at("status") == "open"
    expect increases(cleo.get(disputed))[1] == 203_462
  })
}

test "the quantity that was filed can be granted, and a null one grants nothing" with scenarios {
  with_server(() => {
    acme = found_acme()
    quarter = acme.publish(two_divisions)
    quantity = each("15", "null")
    ruled = rule_on(acme.cleo, acme.opposed_dispute(quarter), "upheld", quantity)
    expect acme.wholesale_bill(quarter) == (813_462, 0)
    if quantity == "null" {
      expect not ruled.contains("granted_quantity")
    } else {
      expect ruled.int_at("granted_quantity") == 15
    }

    invoice = acme.adjust(quarter, [cost_entry("computing", 5)])
    expect rule_on(acme.cleo, invoice, each("upheld", "rejected"), quantity: "null").status() == 200
  })
}

test "a granted quantity can't trap a cost, and needn't move a bill" with scenarios {
  with_server(() => {
    acme = found_acme()
    quarter = acme.publish(only_retail_has_servers)
    disputed = acme.dispute_servers(quarter)
    expect is_refusal(acme.grant(disputed, 0), 409, "trapped_cost")
    expect acme.grant(disputed, 30).status() == 200
    expect acme.cleo.get(quarter).int_at("sheet.figures.servers.retail") == 30
    expect acme.history(quarter, "retail") == (1_089_000, [], 1_089_000)
    expect acme.history(quarter, "wholesale") == (81_000, [], 81_000)
  })
}

test "no quantity is granted to a challenge that can't win, or once it or its quarter has ended"
    with scenarios {
  with_server(() => {
    acme = found_acme()
    quarter = acme.publish(two_divisions)
    disputed = acme.dispute_servers(quarter, 0)
    withdrawn = acme.dispute_servers(quarter)
    _ = acme.rita.post("{withdrawn}/withdrawal", "")
    sales = [figure_entry("servers", "personnel", -20), figure_entry("servers", "wholesale", -40)]
    acme.respond_and_uphold(acme.adjust(quarter, sales))
    quantity = each(30, 40)
    expect acme.cleo.get(disputed).json_at("can_win") == "false"
    expect is_refusal(acme.grant(disputed, quantity), 409, "trapped_cost")

    _ = acme.cleo.post("{quarter}/cancel", "")
    expect is_refusal(acme.grant(disputed, quantity), 409, "quarter_ended")
    expect is_refusal(acme.grant(withdrawn, quantity), 409, "challenge_ended")
  })
}

test "a granted quantity can't materially hurt a division that had no turn" with scenarios {
  with_server(() => {
    acme = found_acme()
    quarter = acme.publish(two_divisions)
    disputed = acme.opposed_dispute(quarter)
    before = acme.cleo.get(disputed).body
    expect is_refusal(acme.grant(disputed, 44), 409, "turn_needed")
    expect acme.cleo.get(disputed).body == before
    expect increases(acme.grant(disputed, 43)) == [17_065, -17_065]

    // Retail's unheard rise counts, and a response that it didn't need a turn for isn't one.
    small = acme.dispute_servers(quarter, 42)
    expect oppose(acme.walt, small, "wholesale", 5_565).status() == 200
    expect is_refusal(acme.grant(small, each(44, 39)), 409, "turn_needed")
    expect acme.grant(small, 40).status() == 200
  })
}

// 14 servers would cost wholesale 11,444 more than the 15 that it responded to.
test "a turn covers a granted increase that's larger by less than the materiality" with scenarios {
  with_server(() => {
    acme = found_acme()
    materiality = each(11_444, 11_445)
    quarter = acme.publish(Draft { ..two_divisions, materiality })
    ruled = acme.grant(acme.opposed_dispute(quarter), 14)
    if materiality == 11_444 {
      expect is_refusal(ruled, 409, "turn_needed")
    } else {
      expect wholesale_impact(ruled) == (203_462 + 11_444, 0, true)
    }
  })
}
