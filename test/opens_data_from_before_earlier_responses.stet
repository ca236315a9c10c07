// Runs the built server on a journal that the last build without `earlier_responses` wrote.
//
// Q1 and Q2 have README.md's sheet, and retail's open challenge for 15 servers. In Q1, a credit
// then took wholesale's increase from 203,462 to 26,538 during its turn. In Q2, Walt has opposed
// it. Q3 was canceled, and that build showed retail's bill in it with lines of 900,001 and 33,333.
import exec
import json { Json }
import web
import ./support/built_server { Item, kill_and_restart, log_in, put }
import ./support/old_journal { challenge_ids, corporation_id, quarter_ids, start_on }

const journal: [u8] = embed "data/before_earlier_responses.journal"

data Response { by: Text, position: Text, reason: Text, increase_cents: Int, at: Moment }

data Impact {
  increase_cents: Int,
  respond_by: Moment?,
  response: Response?,
  earlier_responses: List<Response>,
}

data Challenge is Json { impact: List<Impact> }
data Line { amount_cents: Int }
data Bill is Json { quarter_status: Text, lines: List<Line> }

fn wholesale_impact(api: web.Client, challenge_id: Str) -> Impact {
  api.get_json<Challenge>("/challenges/{challenge_id}").impact[1]
}

// This holds whether or not the turn has run out by now.
fn check_turn(chief: web.Client, quarter_id: Str) {
  disputed = challenge_ids(chief, quarter_id)[0]
  saved = wholesale_impact(chief, disputed)
  reversal =
    `{"reason":"No credit.","adjustments":[{"department":"computing","change_cents":900000}]}`
  id = chief.post_json<Item>("/quarters/{quarter_id}/challenges", reversal).id
  for (name, division, cents) in [("rita", "retail", 440_000), ("walt", "wholesale", 460_000)] {
    respond(name, id, division, cents)
  }

  _ = chief.post_json<Item>("/challenges/{id}/ruling", `{"verdict":"upheld","reason":"Agreed."}`)
  if saved.increase_cents != 26_538
      or wholesale_impact(chief, disputed) != (Impact { ..saved, increase_cents: 203_462 }) {
    panic("a saved turn doesn't count for what it did")
  }
}

fn respond(name: Str, challenge_id: Str, division: Str, cents: Int) {
  body =
    json.object().put("position", "supports").put("reason", "Yes.").put("increase_cents", cents)
  _ = log_in(name).request("/challenges/{challenge_id}/responses/{division}", put(body.finish()))
}

fn main() {
  var server = start_on(journal)
  chief = log_in("cleo")
  [q3, q2, q1] = quarter_ids(chief) else panic("a quarter is missing")
  check_turn(chief, q1)

  bill = chief.get_json<Bill>("/quarters/{q3}/bills/retail")
  if bill.quarter_status != "canceled"
      or bill.lines.map(it => it.amount_cents) != [900_000, 33_334] {
    panic("the canceled bill is wrong")
  }

  opposed = challenge_ids(chief, q2)[0]
  saved = wholesale_impact(chief, opposed)
  objection = saved.response else panic("the saved response is missing")
  if objection.reason != "They ran all quarter." or not saved.earlier_responses.is_empty() {
    panic("the saved response is wrong")
  }

  acme = corporation_id(chief)
  _ = chief.request("/corporations/{acme}/divisions/wholesale", put(`{"controller":"rita"}`))
  respond("rita", opposed, "wholesale", 203_462)
  server = kill_and_restart(server)
  shown = wholesale_impact(chief, opposed)
  if shown.response?.by != "rita" or shown.earlier_responses != [objection] {
    panic("the saved response didn't stay on the record")
  }

  _ = exec.stop(server, :term, 10s)
}
