// When a division gets a turn, and what that turn counts for.
import server/scenarios { kill, start, wait }
import /src/main { with_server }
import /src/sheet { Figure, Quantity }
import ./helpers/acme { Acme, found_acme }
import ./helpers/drafts { Draft, two_divisions }
import ./helpers/replies {
  amounts, challenge_path, increases, is_refusal, unheard_rises, wholesale_impact,
}
import ./helpers/requests { accept, appoint, cost_entry, file_challenge, oppose, rule_on }

// ## Unheard rises

// Retail challenges its own servers with each quantity, and the chief upholds each at once.
fn Acme.uphold_servers(self, quarter: Str, quantities: [Quantity]) {
  for quantity in quantities {
    expect rule_on(@cleo, @dispute_servers(quarter, quantity), "upheld").status() == 200
  }
}

test "small rises add up to a turn" with scenarios {
  with_server(() => {
    acme = found_acme()
    quarter = acme.publish(two_divisions)
    acme.uphold_servers(quarter, [39, 38, 37])
    fourth = acme.dispute_servers(quarter, 36)
    if each(false, true) {
      kill()
      start([])
    }

    expect amounts(acme.walt.get(quarter)) == [541_759, 628_241]
    expect unheard_rises(acme.walt.get(quarter)) == [0, 18_241]
    expect wholesale_impact(acme.walt.get(fourth)) == (6_364, 18_241, true)
    expect acme.walt.get(fourth).json_at("awaiting") == `["wholesale"]`
    for verdict in ["upheld", "rejected"] {
      expect rule_on(acme.cleo, fourth, verdict).status() == 409
    }

    expect oppose(acme.walt, fourth, "wholesale", 6_364).status() == 200
    expect rule_on(acme.cleo, fourth, "upheld").status() == 200
    expect acme.wholesale_bill(quarter) == (634_605, 0)
    expect wholesale_impact(acme.walt.get(fourth)) == (6_364, 18_241, true)

    fifth = acme.walt.get(acme.dispute_servers(quarter, 35))
    expect wholesale_impact(fifth) == (6_513, 0, false) and fifth.json_at("awaiting") == "[]"
  })
}

test "small rises give a turn at exactly the materiality" with scenarios {
  with_server(() => {
    acme = found_acme()
    (materiality, awaiting) = each((12_023, `["wholesale"]`), (12_024, "[]"))
    quarter = acme.publish(Draft { ..two_divisions, materiality })
    acme.uphold_servers(quarter, [39])
    shown = acme.walt.get(acme.dispute_servers(quarter, 38))
    expect wholesale_impact(shown) == (6_079, 5_944, awaiting != "[]")
    expect shown.json_at("awaiting") == awaiting
  })
}

test "small rises count from a bill's lowest, even below the published one" with scenarios {
  with_server(() => {
    acme = found_acme()
    quarter = acme.publish(two_divisions)
    raised = acme.dispute_servers(quarter, 44)
    expect oppose(acme.rita, raised, "retail", 22_511).status() == 200
    expect rule_on(acme.cleo, raised, "upheld").status() == 200
    expect acme.wholesale_bill(quarter) == (587_489, 0)

    acme.uphold_servers(quarter, [43, 42, 41])
    expect acme.wholesale_bill(quarter) == (604_187, 16_698)
    shown = acme.walt.get(acme.dispute_servers(quarter, 40))
    expect wholesale_impact(shown) == (5_813, 16_698, true)
    expect shown.json_at("awaiting") == `["wholesale"]`
  })
}

test "small rises stay unheard until a challenge is upheld after a turn" with scenarios {
  with_server(() => {
    acme = found_acme()
    Acme { path, cleo, rita, walt, .. } = acme
    quarter = acme.publish(two_divisions)
    without_turn = acme.dispute_servers(quarter, 39)
    expect oppose(walt, without_turn, "wholesale", 5_944).status() == 200
    expect rule_on(cleo, without_turn, "upheld").status() == 200
    acme.uphold_servers(quarter, [38, 37])

    (rejected, withdrawn) = (acme.dispute_servers(quarter, 36), acme.dispute_servers(quarter, 36))
    for reply in [
      oppose(walt, rejected, "wholesale", 6_364),
      rule_on(cleo, rejected, "rejected"),
      oppose(walt, withdrawn, "wholesale", 6_364),
      rita.post("{withdrawn}/withdrawal", ""),
      appoint(cleo, path, "wholesale", "olga"),
      appoint(cleo, path, "wholesale", "walt"),
    ] {
      expect reply.status() == 200
    }

    expect accept(walt, quarter, "wholesale", 628_241, 0).int_at("unheard_cents") == 18_241
    again = acme.dispute_servers(quarter, 36)
    expect walt.get(again).json_at("awaiting") == `["wholesale"]`
    wait(48h)
    expect rule_on(cleo, again, "upheld").status() == 200
    expect acme.wholesale_bill(quarter) == (634_605, 0)
    for ended in [rejected, withdrawn] {
      expect wholesale_impact(walt.get(ended)) == (6_364, 18_241, true)
    }
  })
}

test "small rises and falls begin and end turns on the other open challenges" with scenarios {
  with_server(() => {
    acme = found_acme()
    quarter = acme.publish(two_divisions)
    first = acme.dispute_servers(quarter, 38)
    headcount = Figure { basis: "headcount", unit: "retail", quantity: 17 }
    second = challenge_path(file_challenge(acme.rita, quarter, "retail", headcount))
    expect wholesale_impact(acme.walt.get(first)) == (12_023, 0, false)
    expect wholesale_impact(acme.walt.get(second)) == (8_621, 0, false)

    wait(10h)
    expect rule_on(acme.cleo, first, "upheld").status() == 200
    risen = acme.walt.get(second)
    expect wholesale_impact(risen) == (8_802, 12_023, true)
    expect risen.is_time_near("impact.1.respond_by", 48h)

    acme.uphold_servers(quarter, [40])
    expect unheard_rises(acme.walt.get(quarter)) == [12_023, 0]
    fallen = acme.walt.get(second)
    expect wholesale_impact(fallen) == (8_621, 0, false) and fallen.json_at("awaiting") == "[]"
  })
}

// ## Silent turns

// Each division that would pay more responds, and the chief upholds it.
fn Acme.add_to_computing(self, quarter: Str, cents: Int) {
  @respond_and_uphold(@adjust(quarter, [cost_entry("computing", cents)]))
}

test "a silent turn covers no granted quantity that's materially above what it showed"
    with scenarios {
  with_server(() => {
    acme = found_acme()
    quarter = acme.publish(two_divisions)
    disputed = acme.dispute_servers(quarter)
    deadline = acme.walt.get(disputed).text_at("impact.1.respond_by")
    acme.add_to_computing(quarter, -900_000)
    fallen = acme.walt.get(disputed)
    expect increases(fallen)[1] == 26_538 and fallen.text_at("impact.1.respond_by") == deadline

    kill()
    start([])
    wait(48h)
    for quantity in [0, 3] {
      expect is_refusal(acme.grant(disputed, quantity), 409, "turn_needed")
    }

    expect increases(acme.grant(disputed, 4))[1] == 46_000
    expect acme.wholesale_bill(quarter) == (196_000, 0)
  })
}

test "an increase that grows materially above what a silent turn showed gets a new turn"
    with scenarios {
  with_server(() => {
    acme = found_acme()
    quarter = acme.publish(two_divisions)
    disputed = acme.dispute_servers(quarter)
    acme.add_to_computing(quarter, -900_000)
    wait(48h)
    (cents, increase, is_new_turn) =
      each((900_000, 203_462, true), (101_734, 46_538, true), (101_733, 46_537, false))
    acme.add_to_computing(quarter, cents)

    risen = acme.walt.get(disputed)
    expect increases(risen)[1] == increase
    if is_new_turn {
      expect risen.json_at("awaiting") == `["wholesale"]`
      expect risen.is_time_near("impact.1.respond_by", 48h)
      expect is_refusal(rule_on(acme.cleo, disputed, "upheld"), 409, "turns_pending")
    } else {
      expect risen.json_at("awaiting") == "[]"
      expect rule_on(acme.cleo, disputed, "upheld").status() == 200
    }
  })
}

test "a fall after a response, or after a silent turn, doesn't lower what the turn counts for"
    with scenarios {
  with_server(() => {
    acme = found_acme()
    quarter = acme.publish(two_divisions)
    disputed = acme.dispute_servers(quarter)
    if each(false, true) { acme.let_all_respond(disputed) } else { wait(48h) }
    for cents in [-900_000, 900_000] { acme.add_to_computing(quarter, cents) }

    expect acme.walt.get(disputed).json_at("awaiting") == "[]"
    expect rule_on(acme.cleo, disputed, "upheld").status() == 200
    expect acme.wholesale_bill(quarter) == (813_462, 0)
  })
}
