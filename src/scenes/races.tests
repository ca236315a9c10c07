// Callers who act at once. `simulate` runs its step many times, and with `only: []`, just the order
// of the server's tasks changes.
import concurrency_check
import sim
import tasks
import server/scenarios { Reply, as_user, wait }
import /src/main { with_server }
import /src/samples { servers }
import ./helpers/acme { Acme, found_acme }
import ./helpers/drafts { Draft, three_divisions }
import ./helpers/replies { accepted, amounts, challenge_path, costs }
import ./helpers/requests { accept, appoint, cost_entry, file_challenge, oppose, rule_on }
import ./helpers/sign_in { change_password, first_password, is_signed_in, log_in, sign_up }

// Starting a server takes longer than a race, so `simulate` only has time for a few runs. Each run
// therefore has many rounds, with a quarter for each. There's one for each way to give three
// callers one of these delays.
const delays: List<Duration> = [0s, 100us, 1ms, 20ms]

const rounds = 64

fn Acme.publish_rounds(self) -> List<Text> {
  List.filled_by(rounds, round => @publish(Draft { ..three_divisions, name: "Q{round}" }))
}

// Returns the status that each caller got in each round.
fn race(callers: Size, call: concurrent fn(Int, Int) -> Reply) -> List<List<Int>> {
  race_for_replies(callers, call).map(replies => replies.map(it => Int(it.status())))
}

fn race_for_replies(callers: Size, call: concurrent fn(Int, Int) -> Reply) -> List<List<Reply>> {
  simulate(only: [], () => List.filled_by(rounds, round => tasks.map_index(callers, caller => {
    sim.sleep(delays[(round >> (2 * caller)) % 4])
    call(round, caller)
  })))
}

test "an acceptance that races a ruling never stands for the old amount" with scenarios {
  set_time_limit(120s)
  with_server(() => {
    acme = found_acme()
    quarters = acme.publish_rounds()
    disputes = quarters.map(quarter => acme.dispute_servers(quarter))
    wait(48h)
    results = race(3, (round, caller) => match caller {
      0 => accept(acme.olga, quarters[round], "online", 165_000, 100)
      1 => rule_on(acme.cleo, disputes[round], "upheld")
      else => accept(acme.rita, quarters[round], "retail", 560_000, 300_000)
    })

    // Rita's tolerance covers the change, so her acceptance stands if it came first.
    for round, statuses in results {
      expect statuses[1] == 200
      expect accepted(acme.cleo.get(quarters[round])) == [statuses[2] == 200, false, false]
    }

    // Each acceptance came before the ruling in some rounds, and after it in others.
    expect Set.of(results).size == 4
  })
}

test "a challenge that races the close is either refused or keeps the quarter open" with scenarios {
  set_time_limit(120s)
  with_server(() => {
    acme = found_acme()
    quarters = acme.publish_rounds()
    wait(48h)
    results = race(2, (round, caller) => match caller {
      0 => acme.cleo.post("{quarters[round]}/close", "")
      else => file_challenge(acme.rita, quarters[round], "retail", servers("retail", 15))
    })

    for statuses in results { expect statuses == [200, 409] or statuses == [409, 201] }
    expect Set.of(results).size == 2
  })
}

test "of two rulings and a withdrawal at once, only one ends the challenge" with scenarios {
  set_time_limit(120s)
  with_server(() => {
    acme = found_acme()
    quarters = acme.publish_rounds()
    disputes = quarters.map(quarter => acme.dispute_servers(quarter))
    wait(48h)
    results = race(3, (round, caller) => match caller {
      0 => rule_on(acme.cleo, disputes[round], "upheld")
      1 => rule_on(acme.cleo, disputes[round], "rejected")
      else => acme.rita.post("{disputes[round]}/withdrawal", "")
    })

    for round, statuses in results {
      expect statuses.sorted() == [200, 409, 409]
      retail = amounts(acme.cleo.get(quarters[round]))[0]
      expect retail == if statuses[0] == 200 { 356_538 } else { 560_000 }
    }

    // Each of the three won in some round.
    expect Set.of(results).size == 3
  })
}

test "credits that are upheld at once each count in full, or not at all" with scenarios {
  set_time_limit(120s)
  with_server(() => {
    acme = found_acme()
    quarters = acme.publish_rounds()

    // Personnel's cost has room for just two of the three.
    credit = [cost_entry("computing", 1), cost_entry("personnel", -100_000)]
    credits = quarters.map(quarter => List.filled_by(3, _ => acme.adjust(quarter, credit)))
    results = race(3, (round, caller) => rule_on(acme.cleo, credits[round][caller], "upheld"))
    for round, statuses in results {
      expect statuses.sorted() == [200, 200, 409]
      shown = acme.cleo.get(quarters[round])
      expect costs(shown) == [900_002, 70_000] and amounts(shown).sum() == 970_002
      expect shown.int_at("bills.0.published_cents") == 560_000
    }

    // Each of the three lost in some round.
    expect Set.of(results).size == 3
  })
}

// Each would cost wholesale under $100 by itself, and more than that after the other.
test "of two quantities that are granted at once, the second counts the first's rise"
    with scenarios {
  set_time_limit(120s)
  with_server(() => {
    acme = found_acme()
    quarters = acme.publish_rounds()
    filed = [servers("retail", 39), servers("wholesale", 31)]
    disputes = quarters.map(quarter => filed.map(figure => {
      challenge_path(file_challenge(acme.rita, quarter, "retail", figure))
    }))

    results = race(2, (round, caller) => acme.grant(disputes[round][caller], [38, 31][caller]))
    for round, statuses in results {
      expect statuses.sorted() == [200, 409]
      shown = acme.cleo.get(quarters[round])
      expect filed.map(it => shown.int_at("sheet.figures.servers.{it.unit}"))
        == if statuses[0] == 200 { [38, 30] } else { [40, 31] }
    }

    expect Set.of(results).size == 2
  })
}

// The owner and a thief each change the password, while the thief also logs in with the old one.
test "of two new passwords at once, one wins, and no other session outlasts it" with scenarios {
  set_time_limit(120s)
  with_server(() => {
    names = List.filled_by(rounds, round => "user{round}")
    sessions = names.map(name => {
      [sign_up(name), as_user(name).with_login(log_in(name, first_password(name)))]
    })

    results = race_for_replies(3, (round, caller) => {
      leaked = first_password(names[round])
      if caller == 2 { return log_in(names[round], leaked) }
      change_password(sessions[round][caller], leaked, "the secret of {caller}")
    })

    for round, replies in results {
      expect replies[..2].count(it => it.status() == 200) == 1
      expect not sessions[round].any(is_signed_in)
      for caller, reply in replies {
        if reply.status() != 200 { continue }
        expect is_signed_in(as_user(names[round]).with_login(reply)) == (caller != 2)
        if caller != 2 {
          expect log_in(names[round], "the secret of {caller}").status() == 200
        }
      }
    }

    // Each caller got a token in some rounds, and none in others.
    for caller in 0..3 {
      expect Set.of(results.map(it => it[caller].status() == 200)).size == 2
    }
  })
}

// What anyone can do to a quarter that has retail's challenge open. Walt may be replaced, and then
// holds no post. Olga's tolerance is too small for the challenge, and she accepts either amount.
type Move =
  | walt_responds
  | olga_responds
  | olga_accepts(is_new_amount: Bool)
  | rule(is_upheld: Bool)
  | withdraw
  | file_another
  | replace_walt
  | close

fn Acme.make(self, move: Move, quarter: Str, disputed: Str) -> Reply {
  match move {
    :walt_responds => oppose(@walt, disputed, "wholesale", 150_385)
    :olga_responds => oppose(@olga, disputed, "online", 53_077)
    :olga_accepts(is_new) =>
      accept(@olga, quarter, "online", if is_new { 218_077 } else { 165_000 }, 0)
    :rule(is_upheld) => rule_on(@cleo, disputed, if is_upheld { "upheld" } else { "rejected" })
    :withdraw => @rita.post("{disputed}/withdrawal", "")
    :file_another => file_challenge(@rita, quarter, "retail", servers("retail", 39))
    :replace_walt => appoint(@cleo, @path, "wholesale", "rita")
    :close => @cleo.post("{quarter}/close", "")
  }
}

// `is_late` is whether the first turns and the first review have run out.
data Model {
  is_late: Bool,
  has_walt_responded: Bool = false,
  has_olga_responded: Bool = false,
  has_olga_accepted: Bool = true,
  is_walt_replaced: Bool = false,
  is_disputed: Bool = true,
  is_upheld: Bool = false,
  has_another: Bool = false,
  is_closed: Bool = false,
}

// Returns the status that the move would get if nobody else were calling.
fn Model.make(edit self, move: Move) -> Int {
  match move {
    :replace_walt => @is_walt_replaced = true
    :walt_responds if @is_walt_replaced => return 404
    _ if @is_closed => return 409
    :walt_responds | :olga_responds | :rule(_) | :withdraw if not @is_disputed => return 409
    :walt_responds => @has_walt_responded = true
    :olga_responds => @has_olga_responded = true
    :withdraw => @is_disputed = false
    :rule(is_upheld) => {
      if not (@is_late or (@has_walt_responded and @has_olga_responded)) { return 409 }
      @is_disputed = false
      @is_upheld = is_upheld
      if is_upheld { @has_olga_accepted = false }
    }
    :olga_accepts(is_new_amount) => {
      if is_new_amount != @is_upheld { return 409 }
      @has_olga_accepted = true
    }
    :file_another => {
      @has_another = true
      return 201
    }
    :close => {
      if @is_disputed or @has_another or not @has_olga_accepted { return 409 }
      @is_closed = true
    }
  }

  200
}

data Round { is_late: Bool, callers: [[Move; 4]; 3] }

test "callers who act at once get what some order of their calls would give" (plan: [Round; 12])
    with scenarios {
  set_time_limit(120s)
  with_server(() => {
    acme = found_acme()
    for number, round in plan {
      _ = appoint(acme.cleo, acme.path, "wholesale", "walt")
      quarter = acme.publish(Draft { ..three_divisions, name: "Q{number}" })
      _ = accept(acme.rita, quarter, "retail", 560_000, 300_000)
      _ = accept(acme.walt, quarter, "wholesale", 445_000, 300_000)
      _ = accept(acme.olga, quarter, "online", 165_000, 0)
      disputed = acme.dispute_servers(quarter)
      if round.is_late { wait(48h) }

      pace = concurrency_check.Timing { gaps: delays }
      calls = concurrency_check.merge(simulate(only: [], () => tasks.map_index(3, caller => {
        round.callers[caller].map(move => concurrency_check.call(move, pace, it => {
          Int(acme.make(it, quarter, disputed).status())
        }))
      })))

      expect calls.all(call => call.result is not none)
      unexplained = concurrency_check.find_violation(
        Model { is_late: round.is_late },
        calls,
        (edit model, call) => { model.make(call.request) == call.result },
      )

      expect unexplained is none
      is_upheld = calls.any(call => call.request == :rule(true) and call.result == 200)
      is_renewed = calls.any(call => call.request == :olga_accepts(true) and call.result == 200)
      bills = acme.cleo.get(quarter)
      expect amounts(bills)[0] == if is_upheld { 356_538 } else { 560_000 }
      expect accepted(bills) == [true, true, not is_upheld or is_renewed]
    }
  })
}
