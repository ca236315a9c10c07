// The requests that act on a corporation. Each returns the reply, whatever its status.
import json
import server/scenarios { Reply, TestClient }
import /src/sheet { Figure }
import ./drafts { Draft }

pub fn appoint(chief: TestClient, corporation: Str, division: Str, name: Str) -> Reply {
  chief.put("{corporation}/divisions/{division}", json.object().put("controller", name).finish())
}

pub fn try_to_publish(client: TestClient, corporation: Str, draft: Draft) -> Reply {
  client.post("{corporation}/quarters", draft.body())
}

pub fn accept(
  client: TestClient,
  quarter: Str,
  division: Str,
  cents: Int,
  tolerance: Int,
) -> Reply {
  body = json.object().put("amount_cents", cents).put("tolerance_cents", tolerance).finish()
  client.put("{quarter}/bills/{division}/acceptance", body)
}

// `division` is "" for the chief.
pub fn file_challenge(client: TestClient, quarter: Str, division: Str, figure: Figure) -> Reply {
  var body = json.object().put("figure", figure).put("reason", "{client.name} counted")
  if division != "" { body = body.put("division", division) }
  client.post("{quarter}/challenges", body.finish())
}

pub fn figure_entry(basis: Str, unit: Str, change: Int) -> Text {
  json.object().put("basis", basis).put("unit", unit).put("change", change).finish()
}

pub fn cost_entry(department: Str, cents: Int) -> Text {
  json.object().put("department", department).put("change_cents", cents).finish()
}

pub fn staff_transfer() -> List<Text> {
  [figure_entry("headcount", "retail", -12), figure_entry("headcount", "wholesale", 12)]
}

// `division` is "" for the chief.
pub fn adjustments_json(division: Str, entries: [Text]) -> Text {
  filer = if division == "" { "" } else { `"division":` + json.quote(division) + "," }
  "\{" + filer + `"reason":"It came late.","adjustments":[` + entries.join(",") + "]}"
}

pub fn respond(
  client: TestClient,
  path: Str,
  division: Str,
  position: Str,
  increase: Int,
) -> Reply {
  body = json.object()
    .put("position", position)
    .put("reason", "{client.name} disagrees")
    .put("increase_cents", increase)
  client.put("{path}/responses/{division}", body.finish())
}

pub fn oppose(client: TestClient, path: Str, division: Str, increase: Int) -> Reply {
  respond(client, path, division, "opposes", increase)
}

// `quantity` is any JSON, and is left out if it's none.
pub fn rule_on(client: TestClient, path: Str, verdict: Str, quantity: Str? = none) -> Reply {
  body = json.object().put("verdict", verdict).put("reason", "{client.name} checked")
  with_quantity = if quantity is some(it) { body.raw("quantity", it) } else { body }
  client.post("{path}/ruling", with_quantity.finish())
}
