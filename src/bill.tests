import ./samples { person }

const terms = Terms { name: "Q1", materiality_cents: 100, response_hours: 48 }

// Whether a $100 bill that was accepted give or take $5 is still accepted after these amounts.
fn stands_after(amounts: [Cents]) -> Bool {
  var bill = Bill("retail", 10_000)
  bill.accept(person("rita"), 10_000, 500, Moment.epoch())
  for cents in amounts { bill.reprice(cents, terms, Moment.epoch()) }
  bill.is_accepted()
}

test "an acceptance stands up to its tolerance, in both directions" {
  expect stands_after([]) and stands_after([10_500, 9_500])
  expect not stands_after([10_501]) and not stands_after([9_499])
}

test "small changes are measured from the amount that was accepted" {
  expect not stands_after([10_300, 10_600])
}

test "a lapsed acceptance doesn't come back with the old amount" {
  expect not stands_after([20_000, 10_000])
}

// The unheard rise of a $100 bill after these amounts, when $1 is material.
fn unheard_after(amounts: [Cents]) -> Cents {
  var bill = Bill("retail", 10_000)
  for cents in amounts { bill.reprice(cents, terms, Moment.epoch()) }
  bill.unheard
}

test "an unheard rise is measured from the lowest amount since the last material one" {
  expect unheard_after([10_060, 10_099]) == 99 and unheard_after([10_060, 10_020]) == 20
  expect unheard_after([10_060, 9_000]) == 0 and unheard_after([9_000, 9_050]) == 50
  expect unheard_after([10_060, 10_100]) == 0 and unheard_after([10_060, 10_100, 10_101]) == 1
}
