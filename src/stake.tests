const terms = Terms { name: "Q1", materiality_cents: 100, response_hours: 48 }
const start = Moment.epoch()

fn hurt_by(increase: Int) -> Stake { Stake {}.reassessed(increase, 0, terms, start) }

test "a turn begins at the materiality, and lasts until there's a response or it runs out" {
  expect not hurt_by(each(-500, 0, 99)).is_awaited(start)
  expect hurt_by(100).is_awaited(start + 48h - 1ms)
  expect not hurt_by(100).is_awaited(start + 48h)
  expect not hurt_by(100).responded().is_awaited(start)
}

test "an increase that grows materially gets a new turn, even if it grows in small steps" {
  later = start + 100h
  grown = each(hurt_by(150), hurt_by(150).responded()).reassessed(249, 0, terms, later)
  expect not grown.is_awaited(later)
  expect grown.reassessed(250, 0, terms, later).is_awaited(later + 47h)
}

test "a response counts for the increase that it was given at" {
  shrunk = hurt_by(900).reassessed(150, 0, terms, start).responded()
  expect shrunk.reassessed(900, 0, terms, start).is_awaited(start)
}

test "a response or a silence while the increase isn't material doesn't use up a turn" {
  later = start + 100h
  expect hurt_by(99).responded().reassessed(100, 0, terms, later).is_awaited(later)
  expect hurt_by(150)
    .reassessed(0, 0, terms, start)
    .reassessed(150, 0, terms, later)
    .is_awaited(later)
}

test "an unheard rise counts toward a turn, but only if the bill would rise" {
  expect Stake {}.reassessed(1, 99, terms, start).is_awaited(start)
  expect not Stake {}.reassessed(1, 98, terms, start).is_awaited(start)
  expect not Stake {}.reassessed(each(0, -1), 500, terms, start).is_awaited(start)
}

test "a larger unheard rise doesn't begin a turn again" {
  stake = each(hurt_by(150), hurt_by(150).responded())
  expect stake.reassessed(249, 99, terms, start + 100h).turn == stake.turn
}

// These are all material, and are often just the materiality apart.
type Fifties = Int where 2 <= it <= 8
type Days = Int where 0 <= it <= 2

// This keeps its own record of all that the division has been shown in its turn, and what it said.
test "a turn counts for what was responded to, or else for the lowest that it showed in time" (
  steps: [(Days, Fifties?); 30],
) {
  var now = start, stake = hurt_by(400)
  var deadline = start + 48h, shown: List<Int> = [400], responded: Int? = none
  for (days, change) in steps {
    now += 24h * days
    if change is some(fifties) {
      increase = 50 * fifties
      stake = stake.reassessed(increase, 0, terms, now)
      counted: List<Int> = if responded is some(cents) { [cents] } else { copy shown }
      if counted.any(cents => increase - cents >= 100) {
        deadline = now + 48h
        shown = []
        responded = none
      }

      if now < deadline { shown.push(increase) }
    } else {
      stake = stake.responded()
      responded = stake.increase
    }

    expect stake.turn?.ends_at == deadline
    expect stake.is_awaited(now) == (responded is none and now < deadline)
  }
}
