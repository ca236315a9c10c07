// The rules on publishing a quarter, accepting its bills and ending it.
part of state

// ## Publishing

fn chief_publishes(before: State, after: State, tx: Tx) -> Bool {
  after.quarters.all_changes(before.quarters, (_, was, now) => {
    now is some(it) and (was is not none or before.is_chief(tx.user_id, it.corporation_id))
  })
}

fn names_stay_apart(before: State, after: State) -> Bool {
  after.quarters.all_new_values(before.quarters, name_key, key => {
    after.quarters.count_by(it => it.name, key) <= 1
  })
}

// ## Acceptances

fn controller_accepts(before: State, after: State, tx: Tx) -> Bool {
  after.quarters.all_changes(before.quarters, (_, was, now) => {
    quarter = now else return true
    every at, bill in quarter.bills {
      earlier = was?.bills.get(at)?.acceptance
      bill.acceptance == earlier
        or has_lapsed(earlier, bill, tx.now)
        or (is_signed(bill, tx.user_id, tx.now)
          and before.is_controller(tx.user_id, quarter.corporation_id, bill.division))
    }
  })
}

// Whether an acceptance has just lapsed, because its bill has gone outside its tolerance.
fn has_lapsed(earlier: Acceptance?, bill: Bill, now: Moment) -> Bool {
  earlier is some(it)
    and it.lapsed_at is none
    and (bill.cents - it.cents).abs() > it.tolerance
    and bill.acceptance == Acceptance { ..it, lapsed_at: now }
}

// Whether a bill has just been accepted in this user's name, at the amount that it has.
fn is_signed(bill: Bill, user_id: Str, now: Moment) -> Bool {
  bill.acceptance is some(it)
    and it.by.id == user_id
    and it.at == now
    and it.cents == bill.cents
    and it.lapsed_at is none
}

// ## Closing

fn State.is_open(self, quarter_id: Str) -> Bool { @quarters.get(quarter_id)?.status == :open }

fn ended_quarter_is_final(before: State, after: State) -> Bool {
  after.quarters.all_old_rows(before.quarters, quarter => quarter.status is :open)
    and after.challenges.all_changes(before.challenges, (_, _, now) => {
      now is some(challenge) and before.is_open(challenge.quarter_id)
    })
    and after.responses.all_changes(before.responses, ((challenge_id, _), _, _) => {
      before.challenges.get(challenge_id) is some(challenge)
        and before.is_open(challenge.quarter_id)
    })
}

// An earlier start would cut the divisions' review short, and a later one would hold up the close.
fn review_follows_figures(before: State, after: State, time: Moment) -> Bool {
  after.quarters.all_changes(before.quarters, (_, was, now) => {
    quarter = now else return false
    if was is some(earlier) and quarter.sheet == earlier.sheet {
      quarter.figures_set_at == earlier.figures_set_at
    } else {
      quarter.figures_set_at == time
    }
  })
}

fn chief_ends_quarter(before: State, after: State, tx: Tx) -> Bool {
  after.quarters.all_changes(before.quarters, (id, _, now) => {
    quarter = now else return false
    by_chief = before.is_chief(tx.user_id, quarter.corporation_id)
      and quarter.ending is some(ending)
      and ending.by.id == tx.user_id
      and ending.at == tx.now
    match quarter.status {
      :open => true
      :canceled => by_chief
      :closed => by_chief and after.challenges.count_by(it => it.open_in_quarter, id) == 0
    }
  })
}
