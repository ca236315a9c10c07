// Closing or canceling a quarter, and how replies show that.
import json
import server/scenarios { Reply, fill_in_path, served_routes, wait }
import /src/main { with_server }
import /src/samples { servers }
import ./helpers/acme { Acme, found_acme }
import ./helpers/drafts { Draft, three_divisions, two_divisions }
import ./helpers/replies { accepted, challenge_path }
import ./helpers/requests { accept, file_challenge, oppose, rule_on, try_to_publish }

test "a quarter that everyone has accepted closes at once, and is then final" with scenarios {
  with_server(() => {
    acme = found_acme()
    Acme { cleo, rita, walt, olga, .. } = acme
    quarter = acme.publish(three_divisions)
    _ = accept(rita, quarter, "retail", 560_000, 0)
    _ = accept(walt, quarter, "wholesale", 445_000, 0)
    expect cleo.post("{quarter}/close", "").text_at("error") == "review_pending"
    _ = accept(olga, quarter, "online", 165_000, 0)
    expect rita.post("{quarter}/close", "").status() == 403
    expect cleo.post("{quarter}/close", "").text_at("status") == "closed"

    for late in [
      accept(rita, quarter, "retail", 560_000, 5),
      file_challenge(rita, quarter, "retail", servers("retail", 15)),
      cleo.post("{quarter}/cancel", ""),
      cleo.post("{quarter}/close", ""),
    ] {
      expect late.text_at("error") == "quarter_ended"
    }
  })
}

test "closing waits for open challenges, and for a full review of the last figures" with scenarios {
  with_server(() => {
    acme = found_acme()
    quarter = acme.publish(three_divisions)
    disputed = acme.dispute_servers(quarter)
    wait(100h)
    expect acme.cleo.post("{quarter}/close", "").text_at("error") == "challenges_open"
    _ = rule_on(acme.cleo, disputed, "upheld")
    wait(47h)
    expect acme.cleo.post("{quarter}/close", "").text_at("error") == "review_pending"
    wait(1h)
    closed = acme.cleo.post("{quarter}/close", "")
    expect closed.text_at("status") == "closed" and accepted(closed) == [false, false, false]
  })
}

test "upholding a correction that has been made already doesn't put off the close" with scenarios {
  with_server(() => {
    acme = found_acme()
    quarter = acme.publish(three_divisions)
    first = acme.dispute_servers(quarter)
    same = challenge_path(file_challenge(acme.olga, quarter, "online", servers("retail", 15)))
    wait(48h)
    expect rule_on(acme.cleo, first, "upheld").status() == 200
    reviewed = acme.cleo.get(quarter).body

    wait(48h)
    expect rule_on(acme.cleo, same, "upheld").status() == 200
    expect acme.cleo.get(quarter).body == reviewed
    expect acme.cleo.post("{quarter}/close", "").status() == 200
  })
}

test "a canceled quarter decides nothing, and can be published again" with scenarios {
  with_server(() => {
    acme = found_acme()
    quarter = acme.publish(three_divisions)
    disputed = acme.dispute_servers(quarter)
    expect acme.rita.post("{quarter}/cancel", "").status() == 403
    expect acme.cleo.post("{quarter}/cancel", "").text_at("status") == "canceled"
    expect acme.walt.get(disputed).json_at("awaiting") == "[]"
    expect oppose(acme.walt, disputed, "wholesale", 150_385).text_at("error") == "quarter_ended"
    wait(48h)
    expect rule_on(acme.cleo, disputed, each("upheld", "rejected")).text_at("error")
      == "quarter_ended"
    expect acme.publish(three_divisions) != quarter
  })
}

test "a bill and a challenge show their quarter's status, and otherwise stay as they were"
    with scenarios {
  with_server(() => {
    acme = found_acme()
    Acme { cleo, rita, walt, .. } = acme
    quarter = acme.publish(two_divisions)
    disputed = acme.dispute_servers(quarter)
    _ = accept(walt, quarter, "wholesale", 610_000, 0)
    bill = walt.get("{quarter}/bills/wholesale")
    expect bill.text_at("quarter_status") == "open"
    expect walt.get(disputed).text_at("quarter_status") == "open"

    status = each("canceled", "closed")
    if status == "canceled" {
      expect cleo.post("{quarter}/cancel", "").status() == 200
      expect walt.get(disputed).text_at("status") == "open"
    } else {
      _ = rita.post("{disputed}/withdrawal", "")
      _ = accept(rita, quarter, "retail", 560_000, 0)
      expect cleo.post("{quarter}/close", "").status() == 200
    }

    ended = walt.get("{quarter}/bills/wholesale")
    expect ended.json_at("is_accepted") == "true"
    expect ended.body == bill.body.replace(`"open"`, json.quote(status))
    expect walt.get(disputed).text_at("quarter_status") == status
    expect walt.get(quarter).text_at("bills.1.quarter_status") == status
    expect walt.get("{quarter}/challenges").text_at("items.0.quarter_status") == status
  })
}

// The `quarter_status` of each bill and challenge in the JSON, however deep it is.
fn quarter_statuses(node: json.Node) -> List<Text> {
  var found = List<Text>()
  if node.at("is_accepted").has_value() or node.at("can_win").has_value() {
    found.push(node.at("quarter_status").as_text() else "missing")
  }

  if node.as_list() is some(items) {
    for item in items { found += quarter_statuses(item) }
  } else if node.as_object() is some(members) {
    for member in members { found += quarter_statuses(member.value) }
  }

  found
}

fn tells_status(reply: Reply, status: Str) -> Bool {
  parsed = json.parse(reply.body)
  quarter_statuses(parsed.root()).all(it => it == status)
}

// This finds a new GET by itself.
test "no reply shows a bill or a challenge without its quarter's status" with scenarios {
  with_server(() => {
    acme = found_acme()
    Acme { path, cleo, rita, walt, .. } = acme
    quarter = acme.publish(two_divisions)
    (rejected, withdrawn) = (acme.dispute_servers(quarter), acme.dispute_servers(quarter))
    for reply in [
      oppose(walt, rejected, "wholesale", 203_462),
      rule_on(cleo, rejected, "rejected"),
      rita.post("{withdrawn}/withdrawal", ""),
      accept(rita, quarter, "retail", 560_000, 0),
      accept(walt, quarter, "wholesale", 610_000, 0),
    ] {
      expect reply.status() == 200 and tells_status(reply, "open")
    }

    (status, last) = match each(0, 1, 2) {
      0 => ("open", file_challenge(rita, quarter, "retail", servers("retail", 15)))
      1 => ("closed", cleo.post("{quarter}/close", ""))
      else => ("canceled", cleo.post("{quarter}/cancel", ""))
    }

    expect last.status() < 300 and tells_status(last, status)
    ids = [path, quarter, rejected, withdrawn, "/retail"].map(
      it => Text(it.cut_last('/').1 else "")
    )
    for (method, pattern) in served_routes() {
      if method != "GET" or pattern == "/healthz" { continue }
      for route in fill_in_path(pattern, ids) { expect tells_status(walt.get(route), status) }
    }

    expect tells_status(try_to_publish(cleo, path, Draft { ..three_divisions, name: "Q2" }), "open")
  })
}
