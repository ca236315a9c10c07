import ./samples { add_figure, person, sample_quarter, servers }

const start = Moment.epoch()

// With 15 servers for retail, C = 9,000 + P/2 and P = 2,700 + C × 20/75. So C is $11,942.31 and P
// is $5,884.62.
test "a new figure moves every bill, and ends the acceptances that it outgrows" {
  var quarter = sample_quarter()
  quarter.accept("wholesale", person("walt"), 445_000, 150_385, start)
  quarter.accept("online", person("olga"), 165_000, 53_076, start)
  expect quarter.increases_with(:figure(servers("retail", 15))) == [-203_462, 150_385, 53_077]

  quarter.revise(:figure(servers("retail", 15)), start + 1h)
  expect quarter.bills.map(bill => bill.cents) == [356_538, 595_385, 218_077]
  expect quarter.bills.map(bill => bill.is_accepted()) == [false, true, false]
  expect quarter.bills[2].acceptance?.lapsed_at == start + 1h
}

test "a figure that would trap a cost can't be set" {
  var quarter = sample_quarter()
  for unit in ["personnel", "retail", "wholesale"] {
    quarter.revise(:figure(servers(unit, 0)), start)
  }

  expect quarter.increases_with(:figure(servers("online", 0))) is none
  expect quarter.revise(:figure(servers("online", 0)), start) fails error.Error { status: 409, .. }
}

// Everyone's servers are doubled.
test "adjustments that move no bill keep every acceptance, but begin the review again" {
  var quarter = sample_quarter()
  quarter.accept("online", person("olga"), 165_000, 0, start)
  bills = copy quarter.bills
  doubled = Proposal.adjustments([
    add_figure("servers", "personnel", 20),
    add_figure("servers", "retail", 40),
    add_figure("servers", "wholesale", 30),
    add_figure("servers", "online", 10),
  ])

  quarter.revise(doubled, start + 1h)
  expect quarter.bills == bills and quarter.review_ends_at() == start + 49h
}
