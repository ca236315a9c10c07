// These tests break each rule in rules.stet on purpose. The routes never do, so nothing else would
// notice if a rule were weakened or removed.
import ./challenge { Position, Verdict, Withdrawal }
import ./quarter { Ending }
import ./samples {
  add_cost, add_figure, person, retail_challenge, retail_proposes, sample_quarter, sample_sheet,
  servers,
}
import ./sheet { Quantity }

fn founded_by(name: Str) -> Corporation {
  Corporation { name: "Acme", founder_id: name, chief: person(name) }
}

// Cleo is the finance chief of "acme", and Rita and Walt control retail and wholesale.
fn acme() -> State {
  var state = State {}
  var corporation = founded_by("cleo")
  corporation.appoint("retail", person("rita"))
  corporation.appoint("wholesale", person("walt"))
  state.corporations.put("acme", corporation)
  state
}

// Returns the name or the message of the first rule that this edit by `user_id` breaks, or "".
fn broken_rule(
  before: State,
  user_id: Str,
  make_edit: fn(edit State) fails error.Error,
  now: Moment = Moment.epoch(),
) -> Text {
  var after = copy before, tx = saved_state.fake_tx(user_id, now)
  make_edit(edit after)
  saved_state.run_rules(before, after, edit tx)
  if tx.broken_rule is some(rule) { "{rule.text()}" } else { "" }
}

fn rename(edit state: State) {
  _ = state.corporations.update("acme", it => { it.name = "New" })
}

test "only its finance chief changes a corporation, and nobody removes one" {
  expect broken_rule(acme(), "cleo", rename) == ""
  expect broken_rule(acme(), "rita", rename).contains("changes a corporation")
  expect broken_rule(acme(), "cleo", state => state.corporations.remove("acme")) != ""
  expect broken_rule(acme(), "rita", state => state.corporations.put("b", founded_by("cleo"))) != ""
}

test "the finance chief isn't a controller" {
  rule = broken_rule(acme(), "cleo", state => {
    _ = state.corporations.update("acme", it => { it.controllers["retail"] = person("cleo") })
  })

  expect rule.contains("isn't a controller")
}

test "only the finance chief publishes a quarter, and nobody removes one" {
  var state = acme()
  quarter = sample_quarter()
  expect broken_rule(state, "cleo", it => it.quarters.put("q", quarter)) == ""
  expect broken_rule(state, "rita", it => it.quarters.put("q", quarter)).contains("publishes")
  state.quarters.put("q", quarter)
  expect broken_rule(state, "cleo", it => it.quarters.remove("q")).contains("removes")
}

// The same, with the sample quarter published as "q".
fn acme_with_quarter() -> State {
  var state = acme()
  state.quarters.put("q", sample_quarter())
  state
}

fn accept_retail(edit state: State) {
  _ = state.quarters.update(
    "q",
    it => it.accept("retail", person("rita"), 560_000, 0, Moment.epoch()),
  )
}

test "only its controller accepts a division's bill" {
  expect broken_rule(acme_with_quarter(), "rita", accept_retail) == ""
  expect broken_rule(acme_with_quarter(), each("walt", "cleo"), accept_retail).contains("accepts")
}

test "a corporation gets no second quarter of a name, but two older ones still work" {
  var state = acme_with_quarter()
  terms = Terms { ..sample_quarter().terms, name: each("2027 Q1", "2027 q1 ") }
  twin = Quarter.publish("acme", terms, sample_sheet(), Moment.epoch())
  expect broken_rule(state, "cleo", it => it.quarters.put("twin", twin)).contains("each name")

  state.quarters.put("twin", twin)
  expect broken_rule(state, "rita", accept_retail) == ""
    and broken_rule(state, "cleo", cancel) == ""
}

test "a controller can't accept in another's name" {
  rule = broken_rule(acme_with_quarter(), "rita", state => {
    _ = state.quarters.update(
      "q",
      it => it.accept("retail", person("walt"), 560_000, 0, Moment.epoch()),
    )
  })

  expect rule.contains("accepts")
}

test "nobody drops an acceptance, or ends one that's still within its tolerance" {
  var state = acme_with_quarter()
  accept_retail(edit state)
  user = each("cleo", "walt", "rita")
  expect broken_rule(state, user, it => it.quarters.put("q", sample_quarter())).contains("accepts")

  // The figure is put back, so the bill ends where it began, but its acceptance has lapsed.
  lapsed = broken_rule(state, user, after => {
    _ = after.quarters.update("q", it => {
      for quantity in [15, 40] {
        it.revise(:figure(servers("retail", quantity)), Moment.epoch())
      }
    })
  })

  expect lapsed.contains("accepts")
}

// It would cost wholesale $1,503.85 and online $530.77.
fn file_challenge(edit state: State) {
  state.challenges.put("c", retail_challenge(sample_quarter(), servers("retail", 15)))
}

test "only its challenger files a challenge, and nobody rewrites one" {
  var state = acme_with_quarter()
  expect broken_rule(state, "rita", file_challenge) == ""
  expect broken_rule(state, each("walt", "cleo"), file_challenge).contains("files")

  file_challenge(edit state)
  other = retail_challenge(sample_quarter(), servers("retail", 1))
  expect broken_rule(state, "rita", it => it.challenges.put("c", other)).contains("rewrites")
  expect broken_rule(state, "rita", it => it.challenges.remove("c")).contains("rewrites")
}

fn acme_with_challenge() -> State {
  var state = acme_with_quarter()
  file_challenge(edit state)
  state
}

fn use_wholesale_turn(edit state: State) {
  _ = state.challenges.update("c", it => it.respond(1, 150_385))
}

fn save_wholesale_response(edit state: State) { save_response_by(edit state, "walt") }

// This becomes wholesale's only response.
fn save_response_by(edit state: State, name: Str, position: Position = :opposes) {
  (by, at) = (person(name), Moment.epoch())
  response = Response { position, reason: "No.", increase: 150_385, by, at }
  state.responses.put(("c", "wholesale"), Responses(response))
}

test "only its controller responds for a division" {
  state = acme_with_challenge()
  expect broken_rule(state, "walt", use_wholesale_turn) == ""
  expect broken_rule(state, "walt", save_wholesale_response) == ""
  other = each("rita", "cleo")
  expect broken_rule(state, other, use_wholesale_turn).contains("responds")
  expect broken_rule(state, other, save_wholesale_response).contains("responds")
}

fn add_walts_response(edit state: State) {
  saved = state.responses.get(("c", "wholesale")) else panic("someone has responded")
  response = Response { ..saved.latest, by: person("walt") }
  state.responses.put(("c", "wholesale"), saved.with_latest(response))
}

test "only its author takes a response off the record" {
  var state = acme_with_challenge()
  save_response_by(edit state, "rita")
  expect broken_rule(state, "walt", save_wholesale_response).contains("off the record")

  var lent = copy state
  _ = lent.corporations.update("acme", it => { it.controllers["wholesale"] = person("rita") })
  expect broken_rule(lent, "rita", it => save_response_by(edit it, "rita", :supports)) == ""

  // Once Walt has responded too, hers is an earlier response. He drops it, or rewrites it.
  add_walts_response(edit state)
  expect broken_rule(state, "walt", save_wholesale_response).contains("off the record")
  (position, is_kept) = each((Position.opposes, true), (Position.supports, false))
  rule = broken_rule(state, "walt", after => {
    save_response_by(edit after, "rita", position)
    add_walts_response(edit after)
  })

  expect if is_kept { rule == "" } else { rule.contains("off the record") }
}

// Both of the divisions that the challenge would hurt have responded.
fn acme_ready_to_rule() -> State {
  var state = acme_with_challenge()
  use_wholesale_turn(edit state)
  _ = state.challenges.update("c", it => it.respond(2, 53_077))
  state
}

fn decide(edit state: State, verdict: Verdict) {
  var quarter = sample_quarter()
  ruling = Ruling { verdict, reason: "Yes.", by: person("cleo"), at: Moment.epoch() }
  _ = state.challenges.update("c", it => it.decide(edit quarter, ruling))
  state.quarters.put("q", quarter)
}

fn uphold(edit state: State) { decide(edit state, :upheld) }

fn withdraw(edit state: State) {
  withdrawal = Withdrawal { by: person("rita"), at: Moment.epoch() }
  _ = state.challenges.update("c", it => it.withdraw(withdrawal))
}

test "only the finance chief rules, and only its challenger withdraws" {
  state = acme_ready_to_rule()
  expect broken_rule(state, "cleo", uphold) == "" and broken_rule(state, "rita", withdraw) == ""
  expect broken_rule(state, "rita", uphold).contains("rules")
  expect broken_rule(state, each("cleo", "walt"), withdraw).contains("withdraws")
}

test "a challenge that has ended never changes" {
  var state = acme_with_challenge()
  withdraw(edit state)
  expect broken_rule(state, "rita", file_challenge).contains("has ended")
  expect broken_rule(state, "walt", save_wholesale_response).contains("has ended")
}

test "bills move only by an upheld challenge, after the hurt divisions' turns" {
  ready = acme_ready_to_rule()
  without_ruling = broken_rule(ready, "cleo", state => {
    _ = state.quarters.update("q", it => it.revise(:figure(servers("retail", 15)), Moment.epoch()))
  })

  beyond_ruling = broken_rule(ready, "cleo", state => {
    uphold(edit state)
    _ = state.quarters.update("q", it => it.revise(:figure(servers("online", 11)), Moment.epoch()))
  })

  expect without_ruling.contains("bills move") and beyond_ruling.contains("bills move")

  // Online's turn ends only in the ruling's own change. Cleo controls it, to pass the other rules.
  var early = acme_with_challenge()
  use_wholesale_turn(edit early)
  _ = early.corporations.update("acme", it => { it.controllers["online"] = person("cleo") })
  before_turn = broken_rule(early, "cleo", state => {
    _ = state.challenges.update("c", it => it.respond(2, 53_077))
    uphold(edit state)
  })

  expect before_turn.contains("bills move")
}

// A department doesn't charge itself, so these two figures move no bill.
test "an upheld challenge changes no figure but its own" {
  stray =
    each(servers("computing", 5), Figure { basis: "headcount", unit: "personnel", quantity: 0 })
  rule = broken_rule(acme_ready_to_rule(), "cleo", state => {
    uphold(edit state)
    _ = state.quarters.update("q", it => it.revise(:figure(stray), Moment.epoch()))
  })

  expect rule.contains("bills move")
}

test "each move of the bills is recorded by one upheld challenge" {
  small = retail_challenge(sample_quarter(), servers("retail", 39))
  ruling = Ruling { verdict: :upheld, reason: "Yes.", by: person("cleo"), at: Moment.epoch() }
  var state = acme_with_quarter()
  for id in ["c", "twin"] { state.challenges.put(id, small) }

  // The move is recorded a second time, or else as if retail had had 41 servers.
  (id, quantity) = each(("twin", 40), ("c", 41))
  var recorded = small, quarter = quarter_after([Quantity(quantity)])
  recorded.decide(edit quarter, ruling)
  rule = broken_rule(state, "cleo", after => {
    uphold(edit after)
    after.challenges.put(id, recorded)
  })

  expect rule.contains("is recorded")
}

// Saves `challenge` as "c", upheld at this quantity, whatever "c" was before.
fn grant(edit state: State, take challenge: Challenge, quantity: Quantity, now: Moment) {
  var quarter = sample_quarter()
  ruling = Ruling {
    verdict: :upheld,
    reason: "Yes.",
    by: person("cleo"),
    at: now,
    granted: quantity,
  }

  challenge.decide(edit quarter, ruling)
  state.challenges.put("c", challenge)
  state.quarters.put("q", quarter)
}

// A department doesn't charge itself, so no bill moves, and only the sheet gives it away.
test "a granted figure has just that quantity, and no other figure changes" {
  filed = retail_challenge(sample_quarter(), servers("computing", 5))
  stray =
    each(servers("computing", 5), Figure { basis: "headcount", unit: "personnel", quantity: 0 })
  var state = acme_with_quarter()
  state.challenges.put("c", filed)
  rule = broken_rule(state, "cleo", after => {
    grant(edit after, filed, 6, Moment.epoch())
    _ = after.quarters.update("q", it => it.revise(:figure(stray), Moment.epoch()))
  })

  expect rule.contains("bills move")
  expect broken_rule(state, "cleo", it => grant(edit it, filed, 6, Moment.epoch())) == ""
}

// Wholesale and online are made to respond to larger increases than they were shown. Cleo controls
// both, to pass the other rules.
test "a quantity is granted only on the turns that were had" {
  filed = retail_challenge(sample_quarter(), servers("retail", 15))
  var state = acme_with_challenge(), forged = filed
  _ = state.corporations.update("acme", it => {
    for division in ["wholesale", "online"] { it.controllers[division] = person("cleo") }
  })

  forged.reassess(quarter_after([80]), review_end)
  for at in [1, 2] { forged.respond(at, forged.stakes[at].increase) }
  rule = broken_rule(state, "cleo", it => grant(edit it, forged, 10, review_end), review_end)
  expect rule.contains("is granted only")
  expect broken_rule(state, "cleo", it => grant(edit it, filed, 30, review_end), review_end) == ""
}

test "a cost changes only by an upheld challenge" {
  invoice = Proposal.adjustments([add_cost("computing", 5)])
  var state = acme_with_quarter()
  state.challenges.put("c", retail_proposes(sample_quarter(), invoice))
  without_ruling = broken_rule(state, "cleo", after => {
    _ = after.quarters.update("q", it => it.revise(invoice, Moment.epoch()))
  })

  expect without_ruling.contains("bills move") and broken_rule(state, "cleo", uphold) == ""
}

test "upheld adjustments are all added, and nothing else is" {
  filed = Proposal.adjustments([add_figure("headcount", "personnel", 1)])
  stray = each(
    Proposal.adjustments([add_figure("headcount", "personnel", each(-1, 1))]),
    Proposal.adjustments([add_figure("servers", "computing", 5)]),
    Proposal.adjustments([add_cost("computing", 1), add_cost("personnel", -1)]),
  )

  var state = acme_with_quarter()
  state.challenges.put("c", retail_proposes(sample_quarter(), filed))
  rule = broken_rule(state, "cleo", after => {
    uphold(edit after)
    _ = after.quarters.update("q", it => it.revise(stray, Moment.epoch()))

    // No bill moves, so only the sheet gives it away.
    expect after.quarters.get("q")?.bills == sample_quarter().bills
  })

  expect rule.contains("bills move") and broken_rule(state, "cleo", uphold) == ""
}

// Online's turn ends only in the ruling's own change. Cleo controls it, to pass the other rules.
test "no challenge is rejected before the hurt divisions' turns" {
  var early = acme_with_challenge()
  use_wholesale_turn(edit early)
  _ = early.corporations.update("acme", it => { it.controllers["online"] = person("cleo") })
  rule = broken_rule(early, "cleo", state => {
    _ = state.challenges.update("c", it => it.respond(2, 53_077))
    decide(edit state, :rejected)
  })

  expect rule.contains("is decided before")
  expect broken_rule(acme_ready_to_rule(), "cleo", it => decide(edit it, :rejected)) == ""
}

// The sample quarter, once retail has had each of these numbers of servers.
fn quarter_after(quantities: [Quantity]) -> Quarter {
  var quarter = sample_quarter()
  for quantity in quantities {
    quarter.revise(:figure(servers("retail", quantity)), Moment.epoch())
  }

  quarter
}

// Each detour ends at the right figures and amounts, so only the unheard rises are wrong.
test "an unheard rise starts at 0, and moves only as an upheld challenge moves it" {
  detour = quarter_after([41, 40])
  expect broken_rule(each(acme(), acme_with_quarter()), "cleo", it => it.quarters.put("q", detour))
    .contains("bills move")

  kept_after_turn = broken_rule(acme_ready_to_rule(), "cleo", state => {
    uphold(edit state)
    state.quarters.put("q", quarter_after([16, 15]))
  })

  var small = acme_with_quarter()
  small.challenges.put("c", retail_challenge(sample_quarter(), servers("retail", 39)))
  cleared_without_turn = broken_rule(small, "cleo", state => {
    uphold(edit state)
    state.quarters.put("q", quarter_after([80, 39]))
  })

  expect kept_after_turn.contains("bills move") and cleared_without_turn.contains("bills move")
  expect broken_rule(small, "cleo", uphold) == ""
}

test "a turn can't be backdated" {
  backdated = retail_challenge(sample_quarter(), servers("retail", 15), Moment.epoch() - 1h)
  expect broken_rule(acme_with_quarter(), "rita", it => it.challenges.put("c", backdated))
    .contains("a turn lasts")
}

const review_end = Moment.epoch() + 48h

// With 30 servers on the sheet, the challenge would cost wholesale less. That's worked out as if
// its time were up, so its turn goes on counting for the first amount.
test "a silent turn counts for no more than any increase that it showed in time" {
  (now, is_in_time) = each((review_end - 1ms, true), (review_end, false))
  rule = broken_rule(acme_with_challenge(), "cleo", now: now, make_edit: state => {
    _ = state.challenges.update("c", it => it.reassess(quarter_after([30]), review_end))
  })

  expect if is_in_time { rule.contains("a silent turn") } else { rule == "" }
}

fn close(edit state: State) {
  ending = Ending { by: person("cleo"), at: review_end }
  _ = state.quarters.update("q", it => it.close(0, ending))
}

fn cancel(edit state: State) {
  _ = state.quarters.update("q", it => it.cancel(Ending { by: person("cleo"), at: Moment.epoch() }))
}

test "only the chief ends a quarter, and never closes it over a challenge" {
  expect broken_rule(acme_with_quarter(), "cleo", close, review_end) == ""
  expect broken_rule(acme_with_challenge(), "cleo", cancel) == ""
  expect broken_rule(acme_with_quarter(), "rita", close, review_end).contains("ends a quarter")
  expect broken_rule(acme_with_quarter(), "rita", cancel).contains("ends a quarter")
  expect broken_rule(acme_with_challenge(), "cleo", close, review_end).contains("over a challenge")
}

test "nothing changes in a quarter that has ended" {
  var state = acme_with_quarter()
  close(edit state)
  expect broken_rule(state, "rita", file_challenge).contains("has ended")
  expect broken_rule(state, "cleo", it => it.quarters.put("q", sample_quarter()))
    .contains("has ended")
}

test "a canceled quarter's open challenge takes no response" {
  var state = acme_with_challenge()
  cancel(edit state)
  expect broken_rule(state, "walt", save_wholesale_response).contains("quarter that has ended")
}

test "a quarter isn't closed early by a false time" {
  expect broken_rule(acme_with_quarter(), "cleo", close, review_end - 1h).contains("ends a quarter")
}

test "a review begins when the figures are published or change, and only then" {
  backdated = broken_rule(acme(), "cleo", it => it.quarters.put("q", sample_quarter()), review_end)
  expect backdated.contains("a review begins")

  // The figure is put back, so only the time changes.
  restarted = broken_rule(acme_with_quarter(), "cleo", now: review_end, make_edit: state => {
    _ = state.quarters.update("q", it => {
      for quantity in [15, 40] { it.revise(:figure(servers("retail", quantity)), review_end) }
    })
  })

  expect restarted.contains("a review begins")

  var misdated = sample_quarter()
  misdated.revise(:figure(servers("retail", 15)), review_end)
  upheld = broken_rule(acme_ready_to_rule(), "cleo", state => {
    uphold(edit state)
    state.quarters.put("q", misdated)
  })

  expect upheld.contains("a review begins")
}

// Mallory has taken every post, and each of these edits names the person who held it before.
test "an action needs both the post and the name of whoever takes it" {
  var state = acme_ready_to_rule()
  _ = state.corporations.update("acme", it => {
    it.chief = person("mallory")
    for division in ["retail", "wholesale"] { it.controllers[division] = person("mallory") }
  })

  (cleo, rita, walt) = each(("cleo", "rita", "walt"), ("mallory", "mallory", "mallory"))
  filed = retail_challenge(sample_quarter(), servers("retail", 1))
  expect broken_rule(state, rita, accept_retail).contains("accepts")
  expect broken_rule(state, rita, it => it.challenges.put("d", filed)).contains("files")
  expect broken_rule(state, walt, save_wholesale_response).contains("responds")
  expect broken_rule(state, rita, withdraw).contains("withdraws")
  expect broken_rule(state, cleo, uphold).contains("rules")
  expect broken_rule(state, cleo, cancel).contains("ends a quarter")
}

// No other rule is about a quarter's times or a challenge's increases.
test "nobody outside a corporation changes anything in it" {
  state = acme_with_challenge()
  var restarted = sample_quarter(), repriced = sample_quarter()
  for quantity in [15, 40] {
    restarted.revise(:figure(servers("retail", quantity)), review_end)
  }

  repriced.revise(:figure(servers("retail", 39)), Moment.epoch())
  expect broken_rule(state, "mallory", it => it.quarters.put("q", restarted)).contains("outside")
  rule = broken_rule(state, "mallory", after => {
    _ = after.challenges.update("c", it => it.reassess(repriced, Moment.epoch()))
  })

  expect rule.contains("outside")
}
