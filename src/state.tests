// These tests break each rule in rules.stet on purpose. The routes never do, so nothing else would
// notice if a rule were weakened or removed.
import ./samples { sample_quarter }

fn person(name: Str) -> Person { Person { id: name, name } }

fn founded_by(name: Str) -> Corporation {
  Corporation { name: "Acme", founder_id: name, chief: person(name) }
}

// Cleo is the finance chief of "acme".
fn acme() -> State {
  var state = State {}
  state.corporations.put("acme", founded_by("cleo"))
  state
}

// Returns the name or the message of the first rule that this edit by `user_id` breaks, or "".
fn broken_rule(before: State, user_id: Str, make_edit: fn(edit State)) -> Text {
  var after = copy before, tx = saved_state.fake_tx(user_id, Moment.epoch())
  make_edit(edit after)
  saved_state.run_rules(before, after, edit tx)
  if tx.broken_rule is some(rule) { "{rule.text()}" } else { "" }
}

fn rename(edit state: State) {
  _ = state.corporations.update("acme", it => { it.name = "New" })
}

test "only its finance chief changes a corporation, and nobody removes one" {
  expect broken_rule(acme(), "cleo", rename) == ""
  expect broken_rule(acme(), "rita", rename).contains("changes a corporation")
  expect broken_rule(acme(), "cleo", state => state.corporations.remove("acme")) != ""
  expect broken_rule(acme(), "rita", state => state.corporations.put("b", founded_by("cleo"))) != ""
}

test "the finance chief isn't a controller" {
  rule = broken_rule(acme(), "cleo", state => {
    _ = state.corporations.update("acme", it => { it.controllers["retail"] = person("cleo") })
  })

  expect rule.contains("isn't a controller")
}

test "only the finance chief publishes a quarter, and nobody removes one" {
  var state = acme()
  quarter = sample_quarter()
  expect broken_rule(state, "cleo", it => it.quarters.put("q", quarter)) == ""
  expect broken_rule(state, "rita", it => it.quarters.put("q", quarter)).contains("publishes")
  state.quarters.put("q", quarter)
  expect broken_rule(state, "cleo", it => it.quarters.remove("q")).contains("removes")
}
