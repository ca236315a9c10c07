import ./samples {
  add_cost, add_figure, person, retail_challenge, retail_proposes, sample_quarter, servers,
}

const start = Moment.epoch()

fn ruling(verdict: Verdict, at: Moment) -> Ruling {
  Ruling { verdict, reason: "I checked.", by: person("cleo"), at }
}

// Returns the code that the ruling is refused with, or "".
fn refusal(edit challenge: Challenge, edit quarter: Quarter, verdict: Verdict, at: Moment) -> Text {
  challenge.decide(edit quarter, ruling(verdict, at)) catch e { return e.client_code() }
  ""
}

test "a ruling either way waits until each hurt division has responded or run out of time" {
  verdict = each(Verdict.all)
  var quarter = sample_quarter(), challenge = retail_challenge(quarter, servers("retail", 15))
  challenge.respond(1, 150_385)
  expect refusal(edit challenge, edit quarter, verdict, start + 48h - 1ms) == "turns_pending"
  expect refusal(edit challenge, edit quarter, verdict, start + 48h) == ""
  expect quarter.bills[0].cents == if verdict is :upheld { 356_538 } else { 560_000 }
  expect refusal(edit challenge, edit quarter, verdict, start + 48h) == "challenge_ended"
}

// With 39 servers for retail, wholesale pays about $44 more.
test "a challenge that hurts nobody materially can be decided at once" {
  var quarter = sample_quarter(), challenge = retail_challenge(quarter, servers("retail", 39))
  expect refusal(edit challenge, edit quarter, :upheld, start) == ""
}

test "a challenge that wasn't reassessed still can't skip a turn" {
  var quarter = sample_quarter(), challenge = retail_challenge(quarter, servers("retail", 39))
  quarter.revise(:figure(servers("retail", 80)), start)
  expect refusal(edit challenge, edit quarter, :upheld, start + 100h) == "turns_pending"
}

test "a challenge that has come to trap a cost can be rejected, but not upheld or filed" {
  var quarter = sample_quarter(), challenge = retail_challenge(quarter, servers("retail", 0))
  for unit in ["personnel", "wholesale", "online"] {
    quarter.revise(:figure(servers(unit, 0)), start)
  }

  expect retail_challenge(quarter, servers("retail", 0)) fails error.Error { status: 409, .. }
  expect refusal(edit challenge, edit quarter, :upheld, start) == "trapped_cost"
  expect not challenge.can_win
  expect refusal(edit challenge, edit quarter, :rejected, start) == ""
}

test "a withdrawn challenge takes no response or ruling" {
  var quarter = sample_quarter(), challenge = retail_challenge(quarter, servers("retail", 15))
  challenge.withdraw(Withdrawal { by: person("rita"), at: start })
  expect challenge.respond(1, 150_385) fails error.Error { status: 409, .. }
  expect refusal(edit challenge, edit quarter, :upheld, start + 48h) == "challenge_ended"
}

test "a challenge with one entry out of range changes nothing, and can still be rejected" {
  var quarter = sample_quarter()
  proposal = Proposal.adjustments([add_cost("computing", 5), add_figure("servers", "retail", -40)])
  var challenge = retail_proposes(quarter, proposal)
  quarter.revise(:figure(servers("retail", 39)), start)
  before = copy quarter
  expect refusal(edit challenge, edit quarter, :upheld, start + 1h) == "out_of_range"
  expect quarter == before and not challenge.can_win and challenge.disputed == [900_000, 39]
  expect refusal(edit challenge, edit quarter, :rejected, start + 1h) == ""
}

fn grant(quantity: Quantity, at: Moment) -> Ruling {
  Ruling { ..ruling(:upheld, at), granted: quantity }
}

test "a granted quantity leaves the quarter as if it had been filed and upheld" {
  quantity = Quantity(each(14, 15, 30, 39, 41))
  var quarter = sample_quarter()
  quarter.accept("online", person("olga"), 165_000, 20_000, start)
  var refiled = copy quarter
  var challenge = retail_challenge(quarter, servers("retail", 15))
  var as_filed = retail_challenge(quarter, servers("retail", quantity))
  challenge.decide(edit quarter, grant(quantity, start + 48h))
  as_filed.decide(edit refiled, ruling(:upheld, start + 48h))
  expect quarter == refiled
  expect challenge.stakes.map(it => it.increase) == as_filed.stakes.map(it => it.increase)
  expect challenge.granted_quantity() == quantity and as_filed.granted_quantity() is none
}

// Retail had no turn, or nobody had one, or wholesale had one on a materially smaller increase.
test "a quantity that would need a new turn is refused, however long the chief waits" {
  (filed, granted) = each((15, 42), (39, 37), (15, 13))
  var quarter = sample_quarter()
  var challenge = retail_challenge(quarter, servers("retail", Quantity(filed)))
  before = copy challenge
  late = grant(Quantity(granted), start + 1_000h)
  challenge.decide(edit quarter, late) catch e { expect e.client_code() == "turn_needed" }
  expect quarter == sample_quarter() and challenge == before
}
