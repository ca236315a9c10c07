// Crashes, a bad disk and lost replies. `simulate` runs its step many times, with other faults.
import server/scenarios { kill, start }
import /src/main { with_server }
import ./helpers/acme { found_acme }
import ./helpers/drafts { three_divisions, two_divisions }
import ./helpers/replies { accepted, amounts, costs, has_field, increases }
import ./helpers/requests { accept, cost_entry, oppose, rule_on }
import ./helpers/sign_in {
  change_password, first_password, is_signed_in, log_in, second_password, sign_up,
}

test "whatever fails, a ruling is saved with all of its effects or with none" with scenarios {
  with_server(() => {
    acme = found_acme()
    quarter = acme.publish(three_divisions)
    _ = accept(acme.olga, quarter, "online", 165_000, 0)
    (disputed, other) = (acme.dispute_servers(quarter), acme.dispute_servers(quarter))

    // The turns end by responses, since one of the faults sets the clock back before their
    // deadline.
    _ = oppose(acme.walt, disputed, "wholesale", 150_385)
    _ = oppose(acme.olga, disputed, "online", 53_077)
    chief = acme.cleo.with_header("idempotency-key", "ruling")
    reply = simulate(() => rule_on(chief, disputed, "upheld"))

    is_upheld = acme.cleo.get(disputed).text_at("status") == "upheld"
    if reply.end is :status(200) { expect is_upheld }
    bills = acme.cleo.get(quarter)
    expect amounts(bills)[0] == if is_upheld { 356_538 } else { 560_000 }
    expect accepted(bills)[2] == not is_upheld
    expect acme.cleo.get(other).int_at("disputed_quantity") == if is_upheld { 15 } else { 40 }

    // A chief who got no reply sends it again.
    expect rule_on(chief, disputed, "upheld").status() == 200
  })
}

test "whatever fails, adjustments are all saved or none are, and a retry adds them once"
    with scenarios {
  with_server(() => {
    acme = found_acme()
    quarter = acme.publish(two_divisions)
    invoice = acme.adjust(quarter, [cost_entry("computing", 900), cost_entry("personnel", 90)])
    chief = acme.cleo.with_header("idempotency-key", "ruling")
    reply = simulate(() => rule_on(chief, invoice, "upheld"))

    is_upheld = acme.cleo.get(invoice).text_at("status") == "upheld"
    if reply.end is :status(200) { expect is_upheld }
    expect costs(acme.cleo.get(quarter))
      == if is_upheld { [900_900, 270_090] } else { [900_000, 270_000] }

    expect rule_on(chief, invoice, "upheld").status() == 200
    expect costs(acme.cleo.get(quarter)) == [900_900, 270_090]
    expect acme.history(quarter, "retail") == (560_000, [480], 560_480)
  })
}

test "whatever fails, a granted quantity is saved with its record or not at all" with scenarios {
  with_server(() => {
    acme = found_acme()
    quarter = acme.publish(two_divisions)
    disputed = acme.opposed_dispute(quarter)
    chief = acme.cleo.with_header("idempotency-key", "ruling")
    reply = simulate(() => rule_on(chief, disputed, "upheld", quantity: "30"))

    shown = acme.cleo.get(disputed)
    is_granted = has_field(shown.body, "granted_quantity")
    if reply.end is :status(200) { expect is_granted }
    quantity = acme.cleo.get(quarter).int_at("sheet.figures.servers.retail")
    expect (quantity, increases(shown)[1]) == if is_granted { (30, 66_125) } else { (40, 203_462) }

    expect rule_on(chief, disputed, "upheld", quantity: "30").int_at("granted_quantity") == 30
    expect acme.history(quarter, "wholesale") == (610_000, [66_125], 676_125)
  })
}

test "whatever fails, a new password and the end of the old sessions are saved together"
    with scenarios {
  with_server(() => {
    walt = sign_up("walt")
    reply = simulate(() => change_password(walt, first_password("walt"), second_password))

    is_changed = log_in("walt", second_password).status() == 200
    if reply.end is :status(200) { expect is_changed }
    expect is_signed_in(walt) == not is_changed
    expect log_in("walt", first_password("walt")).status() == if is_changed { 401 } else { 200 }
  })
}

test "a restart keeps each turn's deadline and each response" with scenarios {
  with_server(() => {
    acme = found_acme()
    quarter = acme.publish(three_divisions)
    disputed = acme.dispute_servers(quarter)
    _ = oppose(acme.walt, disputed, "wholesale", 150_385)
    before = [acme.cleo.get(quarter).body, acme.cleo.get(disputed).body]
    kill()
    start([])
    expect [acme.cleo.get(quarter).body, acme.cleo.get(disputed).body] == before
  })
}
