import ./samples { person }

// Whether a $100 bill that was accepted give or take $5 is still accepted after these amounts.
fn stands_after(amounts: [Cents]) -> Bool {
  var bill = Bill("retail", 10_000)
  bill.accept(person("rita"), 10_000, 500, Moment.epoch())
  for cents in amounts { bill.reprice(cents, Moment.epoch()) }
  bill.is_accepted()
}

test "an acceptance stands up to its tolerance, in both directions" {
  expect stands_after([]) and stands_after([10_500, 9_500])
  expect not stands_after([10_501]) and not stands_after([9_499])
}

test "small changes are measured from the amount that was accepted" {
  expect not stands_after([10_300, 10_600])
}

test "a lapsed acceptance doesn't come back with the old amount" {
  expect not stands_after([20_000, 10_000])
}
