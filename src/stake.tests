const terms = Terms { name: "Q1", materiality_cents: 100, response_hours: 48 }
const start = Moment.epoch()

fn hurt_by(increase: Int) -> Stake { Stake {}.reassessed(increase, terms, start) }

test "a turn begins at the materiality, and lasts until it's answered or runs out" {
  expect not hurt_by(each(-500, 0, 99)).is_awaited(start)
  expect hurt_by(100).is_awaited(start + 48h - 1ms)
  expect not hurt_by(100).is_awaited(start + 48h)
  expect not hurt_by(100).answered().is_awaited(start)
}

test "an increase that grows materially gets a new turn, even if it grows in small steps" {
  later = start + 100h
  grown = each(hurt_by(150), hurt_by(150).answered()).reassessed(249, terms, later)
  expect not grown.is_awaited(later)
  expect grown.reassessed(250, terms, later).is_awaited(later + 47h)
}

test "an answer counts for the increase that it was given at" {
  shrunk = hurt_by(900).reassessed(150, terms, start).answered()
  expect shrunk.reassessed(900, terms, start).is_awaited(start)
}

test "an answer or a silence while the increase isn't material doesn't use up a turn" {
  later = start + 100h
  expect hurt_by(99).answered().reassessed(100, terms, later).is_awaited(later)
  expect hurt_by(150).reassessed(0, terms, start).reassessed(150, terms, later).is_awaited(later)
}
