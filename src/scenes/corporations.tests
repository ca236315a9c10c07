// Founding a corporation, and giving its posts to accounts.
import json
import server/scenarios { anonymous, as_user }
import /src/main { with_server }
import /src/samples { servers }
import ./helpers/acme { Acme, found_acme }
import ./helpers/drafts { three_divisions, two_divisions }
import ./helpers/replies { challenge_path, is_refusal }
import ./helpers/requests { accept, appoint, file_challenge }
import ./helpers/sign_in { sign_up, try_to_sign_up }

test "whoever founds a corporation is its finance chief, up to a quota" with scenarios {
  with_server(() => {
    expect anonymous().post("/corporations", `{"name":"Acme"}`).status() == 401
    cleo = sign_up("cleo")
    expect cleo.post("/corporations", `{"name":" "}`).status() == 400
    for _ in 0..10 {
      expect cleo.post("/corporations", `{"name":"Acme"}`).text_at("chief") == "cleo"
    }

    expect cleo.post("/corporations", `{"name":"Acme"}`).status() == 409
  })
}

test "only the chief appoints controllers, and one who is replaced loses access" with scenarios {
  with_server(() => {
    Acme { path, cleo, rita, walt, .. } = found_acme()
    expect rita.get("/corporations").text_at("items.0.controllers.retail") == "rita"
    expect appoint(rita, path, "wholesale", "rita").status() == 403
    expect appoint(cleo, path, "retail", "cleo").text_at("error") == "both_roles"
    expect appoint(cleo, path, "retail", "nobody").text_at("error") == "no_such_account"

    expect appoint(cleo, path, "retail", "walt").status() == 200
    expect rita.get(path).status() == 404
    expect rita.get("/corporations").int_at("items.size") == 0
    expect walt.get("/corporations").int_at("items.size") == 1
  })
}

test "a corporation has at most 100 divisions, and can still replace a controller" with scenarios {
  with_server(() => {
    Acme { path, cleo, .. } = found_acme()

    // It has retail, wholesale and online already.
    for number in 4..=100 {
      expect appoint(cleo, path, "division-{number}", "rita").status() == 200
    }

    expect is_refusal(appoint(cleo, path, "division-101", "rita"), 409, "too_many")
    expect appoint(cleo, path, "retail", "walt").status() == 200
  })
}

test "a chief who gives a division a bad code is told what a code may contain" with scenarios {
  with_server(() => {
    Acme { path, cleo, rita, .. } = found_acme()
    before = cleo.get(path).body
    refused = appoint(cleo, path, "Retail", "rita")
    expect refused.status() == 400 and refused.text_at("field") == "division"
    expect refused.text_at("message").contains("lower-case letters, digits, hyphens or underscores")
    expect cleo.get(path).body == before
    expect appoint(rita, path, "Retail", "rita").status() == 403

    eve = sign_up("eve")
    outside = appoint(eve, path, "Retail", "rita")
    expect outside.status() == 404
    expect outside.body == appoint(eve, "/corporations/none", "Retail", "rita").body
  })
}

const code_parts: List<Text> = ["a", "Z", "7", "-", "_", " ", "&", "é", "x".repeat(39)]

test "a code in a path is taken or refused just as one in a body is" with scenarios {
  with_server(() => {
    acme = found_acme()
    (quarter, eve) = (acme.publish(three_divisions), sign_up("eve"))
    missing = appoint(eve, "/corporations/none", "retail", "rita").body
    for code in code_parts.flat_map(first => code_parts.map(second => first + second)) {
      in_path = appoint(acme.cleo, acme.path, code.percent_encode(), "rita")

      // No such division has a bill, so a good code gets past the reader and no further.
      in_body = file_challenge(acme.rita, quarter, code, servers("retail", 15))
      expect in_path.status() == if in_body.status() == 400 { 400 } else { 200 }
      if in_body.status() == 400 { expect in_path.body == in_body.body }
      expect appoint(eve, acme.path, code.percent_encode(), "rita").body == missing
    }
  })
}

test "the chief can hand over, but not to a controller" with scenarios {
  with_server(() => {
    Acme { path, cleo, rita, .. } = found_acme()
    dora = sign_up("dora")
    expect rita.put("{path}/chief", `{"chief":"dora"}`).status() == 403
    expect cleo.put("{path}/chief", `{"chief":"rita"}`).text_at("error") == "both_roles"
    expect cleo.put("{path}/chief", `{"chief":"dora"}`).status() == 200
    expect cleo.get(path).status() == 404
    expect appoint(dora, path, "labs", "cleo").status() == 200
  })
}

test "an acceptance and a challenge pass to the division's new controller" with scenarios {
  with_server(() => {
    acme = found_acme()
    Acme { path, cleo, rita, .. } = acme
    (quarter, dora) = (acme.publish(two_divisions), sign_up("dora"))
    expect accept(rita, quarter, "retail", 560_000, 500).status() == 200
    disputed = acme.dispute_servers(quarter, 15)
    expect appoint(cleo, path, "retail", "dora").status() == 200
    kept = dora.get("{quarter}/bills/retail")
    expect kept.json_at("is_accepted") == "true" and kept.text_at("acceptance.by") == "rita"

    expect rita.post("{disputed}/withdrawal", "").status() == 404
    expect dora.post("{disputed}/withdrawal", "").status() == 200
    withdrawn = dora.get(disputed)
    expect withdrawn.text_at("by") == "rita" and withdrawn.text_at("ending.by") == "dora"

    expect accept(dora, quarter, "retail", 560_000, 0).status() == 200
    renewed = dora.get("{quarter}/bills/retail")
    expect renewed.text_at("acceptance.by") == "dora"
    expect renewed.int_at("acceptance.tolerance_cents") == 0
  })
}

test "a chief's challenge passes to the new chief" with scenarios {
  with_server(() => {
    acme = found_acme()
    Acme { path, cleo, rita, .. } = acme
    (quarter, dora) = (acme.publish(two_divisions), sign_up("dora"))
    disputed = challenge_path(file_challenge(cleo, quarter, "", servers("retail", 15)))
    expect cleo.put("{path}/chief", `{"chief":"dora"}`).status() == 200

    expect cleo.post("{disputed}/withdrawal", "").status() == 404
    refused = rita.post("{disputed}/withdrawal", "")
    expect refused.status() == 403 and refused.text_at("error") == "not_chief"
    expect dora.post("{disputed}/withdrawal", "").status() == 200
    withdrawn = dora.get(disputed)
    expect withdrawn.text_at("by") == "cleo" and withdrawn.text_at("ending.by") == "dora"
  })
}

const name_parts: List<Text> = [
  "ann", "Bo", "é", "李", "7", "@", "@acme.com", ".", " ", "'", "+", "/",
]

test "whoever can sign up can be given either post, by the name that they typed" with scenarios {
  with_server(() => {
    var chief = sign_up("cleo")
    path = "/corporations/{chief.post("/corporations", `{"name":"Acme"}`).text_at("id")}"
    _ = sign_up("rita")
    for name in name_parts.flat_map(first => name_parts.map(second => first + second)) {
      joined = try_to_sign_up(name, sent_as: :json)
      if joined.status() != 200 {
        expect joined.text_at("error") is "bad_name" | "taken"
        continue
      }

      member = as_user(name).with_login(joined)
      expect appoint(chief, path, "retail", name).status() == 200
      expect member.get(path).text_at("controllers.retail") == joined.text_at("name")

      _ = appoint(chief, path, "retail", "rita")
      expect chief.put("{path}/chief", json.object().put("chief", name).finish()).status() == 200
      expect member.get(path).text_at("chief") == joined.text_at("name")
      chief = member
    }
  })
}
