// The limits on how much is stored. No route tests these, so each has a message for the caller.
part of state

fn guard_quotas(before: State, after: State, edit tx: Tx) {
  tx.guard_rule(
    "a member founds at most 10 corporations",
    after.corporations.count_by(it => it.founder, tx.user_id) <= 10,
    message: "You have founded too many corporations.",
  )

  few_quarters = after.quarters.all_new_values(
    before.quarters,
    it => it.corporation_id,
    id => { after.quarters.count_by(it => it.corporation, id) <= 400 },
  )

  tx.guard_rule(
    "a corporation has at most 400 quarters",
    few_quarters,
    message: "The corporation has too many quarters.",
  )

  // This also keeps one division from holding a quarter open for ever.
  few_challenges = after.challenges.all_new_values(before.challenges, challenger_key, key => {
    after.challenges.count_by(it => it.challenger, key) <= 50
  })

  tx.guard_rule(
    "a division, or the chief, files at most 50 challenges in a quarter",
    few_challenges,
    message: "You have filed too many challenges in this quarter.",
  )

  // Upholding a challenge solves the sheet again for each open one, all in one change. That takes
  // up to 3 ms each, and this allows 150. A plain limit would let some divisions shut out the rest.
  has_room = after.challenges.all_new_values(before.challenges, challenger_key, key => {
    after.challenges.count_by(it => it.open_in_quarter, key.0) <= 50
      or after.challenges.count_by(it => it.open_by_challenger, key) <= 1
  })

  tx.guard_rule(
    "past 50 open challenges, a challenger may have only one",
    has_room,
    message: "The quarter has many open challenges. Withdraw yours, or wait for some rulings.",
  )
}
