// The rules that are checked after every change, whichever route made it. If one is broken, nothing
// is saved. Routes refuse bad requests themselves, so only the quotas, which have messages, are
// meant to be reached.
part of state

fn guard_corporations(before: State, after: State, edit tx: Tx) {
  by_chief = after.corporations.all_changes(before.corporations, (_, was, now) => {
    match (was, now) {
      (some(earlier), some(_)) => earlier.chief.id == tx.user_id
      (none, some(founded)) => founded.chief.id == tx.user_id and founded.founder_id == tx.user_id
      (_, none) => false
    }
  })

  tx.guard_rule("only its finance chief changes a corporation, and nobody removes one", by_chief)

  roles_apart = after.corporations.all_changes(before.corporations, (_, _, now) => {
    now is some(it) and it.controllers.all((_, controller) => controller.id != it.chief.id)
  })

  tx.guard_rule("the finance chief isn't a controller", roles_apart)
  tx.guard_rule(
    "a member founds at most 10 corporations",
    after.corporations.count_by(it => it.founder, tx.user_id) <= 10,
    message: "You have founded too many corporations.",
  )
}

fn State.is_chief(self, user_id: Str, corporation_id: Str) -> Bool {
  @corporations.get(corporation_id) is some(corporation) and corporation.chief.id == user_id
}

fn State.is_controller(self, user_id: Str, corporation_id: Str, division: Str) -> Bool {
  @corporations.get(corporation_id) is some(corporation)
    and corporation.controllers.get(division) is some(controller)
    and controller.id == user_id
}

fn guard_quarters(before: State, after: State, edit tx: Tx) {
  by_chief = after.quarters.all_changes(before.quarters, (_, was, now) => {
    now is some(it) and (was is not none or before.is_chief(tx.user_id, it.corporation_id))
  })

  tx.guard_rule("only the finance chief publishes a quarter, and nobody removes one", by_chief)

  by_controller = after.quarters.all_changes(before.quarters, (_, was, now) => {
    quarter = now else return true
    every at, bill in quarter.bills {
      not bill.is_accepted()
        or (was is some(earlier) and earlier.bills[at].acceptance == bill.acceptance)
        or before.is_controller(tx.user_id, quarter.corporation_id, bill.division)
    }
  })

  tx.guard_rule("only its controller accepts a division's bill", by_controller)

  within_quota = after.quarters.all_new_values(
    before.quarters,
    it => it.corporation_id,
    id => { after.quarters.count_by(it => it.corporation, id) <= 400 },
  )

  tx.guard_rule(
    "a corporation has at most 400 quarters",
    within_quota,
    message: "The corporation has too many quarters.",
  )
}

fn State.is_challenger(self, user_id: Str, challenge: Challenge) -> Bool {
  quarter = @quarters.get(challenge.quarter_id) else return false
  match challenge.filing.division {
    some(division) => @is_controller(user_id, quarter.corporation_id, division)
    none => @is_chief(user_id, quarter.corporation_id)
  }
}

fn guard_challenges(before: State, after: State, edit tx: Tx) {
  by_challenger = after.challenges.all_changes(before.challenges, (_, was, now) => {
    challenge = now else return false
    match was {
      some(earlier) => earlier.filing == challenge.filing
      none => before.is_challenger(tx.user_id, challenge)
    }
  })

  tx.guard_rule("only its challenger files a challenge, and nobody rewrites one", by_challenger)

  // This also keeps one division from holding a quarter open for ever.
  within_quota = after.challenges.all_new_values(before.challenges, challenger_key, key => {
    after.challenges.count_by(it => it.challenger, key) <= 50
  })

  tx.guard_rule(
    "a division, or the chief, files at most 50 challenges in a quarter",
    within_quota,
    message: "You have filed too many challenges in this quarter.",
  )
}

fn guard_answers(before: State, after: State, edit tx: Tx) {
  by_controller = after.answers.all_changes(before.answers, ((challenge_id, division), _, now) => {
    now is not none
      and before.challenges.get(challenge_id) is some(challenge)
      and before.quarters.get(challenge.quarter_id) is some(quarter)
      and before.is_controller(tx.user_id, quarter.corporation_id, division)
  })

  turns_used_by_controller = after.challenges.all_changes(before.challenges, (_, was, now) => {
    challenge = now else return false
    quarter = after.quarters.get(challenge.quarter_id) else return false
    every at, stake in challenge.stakes {
      stake.turn?.is_answered != true
        or (was is some(earlier) and earlier.stakes[at].turn == stake.turn)
        or before.is_controller(tx.user_id, quarter.corporation_id, quarter.bills[at].division)
    }
  })

  tx.guard_rule(
    "only its controller responds for a division",
    by_controller and turns_used_by_controller,
  )
}
