// Runs the built server on a journal that the last build without adjustments wrote.
//
// Both of its quarters have README.md's sheet, and every challenge is to retail's servers. In Q1,
// challenges for 38, 41 and 38 were filed, the second was upheld before the other two, and the
// quarter was closed. In Q2, one for 39 was upheld, one for 37 was rejected, and one for 38 is
// open.
import exec
import json { Json }
import web
import ./support/built_server { kill_and_restart, log_in }
import ./support/old_journal { challenge_ids, quarter_ids, start_on }

const journal: [u8] = embed "data/before_adjustments.journal"

data Movement { challenge_id: Text, change_cents: Int }
data Bill is Json { amount_cents: Int, published_cents: Int, movements: List<Movement> }
data Quarter is Json { total_cents: Int, published_total_cents: Int }
data Figure { basis: Text, unit: Text, quantity: Int }

data Challenge is Json {
  figure: Figure,
  disputed_quantity: Int,
  cost_change_cents: Int,
  granted_quantity: Int?,
}

fn check_wholesale(api: web.Client, quarter_id: Str, cents: Int, movements: [(Text, Int)]) {
  bill = api.get_json<Bill>("/quarters/{quarter_id}/bills/wholesale")
  if bill.amount_cents != cents
      or bill.published_cents != 610_000
      or bill.movements.map(it => (it.challenge_id, it.change_cents)) != movements {
    panic("wholesale's bill is wrong")
  }
}

fn main() {
  var server = start_on(journal)
  chief = log_in("cleo")
  [q2, q1] = quarter_ids(chief) else panic("a quarter is missing")
  (in_q1, in_q2) = (challenge_ids(chief, q1), challenge_ids(chief, q2))
  check_wholesale(chief, q1, 622_023, [(in_q1[0], 17_836), (in_q1[1], -5_813)])
  check_wholesale(chief, q2, 615_944, [(in_q2[0], 5_944)])

  totals = chief.get_json<Quarter>("/quarters/{q2}")
  if totals.total_cents != 1_170_000 or totals.published_total_cents != 1_170_000 {
    panic("the totals are wrong")
  }

  figure = Figure { basis: "servers", unit: "retail", quantity: 39 }
  expected = Challenge {
    figure,
    disputed_quantity: 40,
    cost_change_cents: 0,
    granted_quantity: none,
  }

  if chief.get_json<Challenge>("/challenges/{in_q2[0]}") != expected {
    panic("the upheld challenge is wrong")
  }

  ruling = `{"verdict":"upheld","reason":"Agreed."}`
  _ = chief.post_json<Challenge>("/challenges/{in_q2[2]}/ruling", ruling)
  server = kill_and_restart(server)
  check_wholesale(chief, q2, 622_023, [(in_q2[0], 5_944), (in_q2[2], 6_079)])
  _ = exec.stop(server, :term, 10s)
}
