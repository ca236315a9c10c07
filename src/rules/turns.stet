// The rules on how long a turn lasts, what it counts for, and what has to wait for it.
part of state

// ## Turns

fn turns_last_in_full(before: State, after: State, time: Moment) -> Bool {
  after.challenges.all_changes(before.challenges, (_, was, now) => {
    challenge = now else return false
    quarter = before.quarters.get(challenge.quarter_id) else return false
    every at, stake in challenge.stakes {
      stake.turn is none
        or stake.turn?.ends_at == was?.stakes.get(at)?.turn?.ends_at
        or stake.turn?.ends_at == time + 1h * quarter.terms.response_hours
    }
  })
}

// A ruling is measured against the amount that a turn counts for. This ties that amount to what a
// silent division could see while it still had time.
fn silence_counts_as_shown(before: State, after: State, time: Moment) -> Bool {
  after.challenges.all_changes(before.challenges, (_, was, now) => {
    challenge = now else return false
    quarter = before.quarters.get(challenge.quarter_id) else return false
    every at, stake in challenge.stakes {
      counts_as_shown(stake, was?.stakes.get(at) else Stake {}, quarter.terms, time)
    }
  })
}

fn counts_as_shown(stake: Stake, earlier: Stake, terms: Terms, now: Moment) -> Bool {
  turn = stake.turn else return true
  has_begun = turn.ends_at == now + 1h * terms.response_hours and turn.increase <= stake.increase
  is_newly_shown = stake.increase != earlier.increase and now < turn.ends_at
  goes_on = earlier.turn is some(it)
    and turn.ends_at == it.ends_at
    and turn.increase <= it.increase
    and (not is_newly_shown or turn.increase <= stake.increase)
  turn.has_response or has_begun or goes_on
}

// ## Rulings

// This goes by the challenge as it was saved, which is what the divisions could see.
fn ruling_waits_for_turns(before: State, after: State, tx: Tx) -> Bool {
  after.challenges.all_changes(before.challenges, (_, was, now) => {
    if now?.outcome is not some(:ruled(_)) { return true }
    shown = was else return false
    quarter = before.quarters.get(shown.quarter_id) else return false
    shown.stakes.all(stake => is_unhurt_or_turn_is_over(stake, quarter, tx.now))
  })
}

// Whether a ruling needn't wait for this division. Unlike `has_had_turn`, this is true of one that
// needs no turn, and doesn't ask what a turn counts for.
fn is_unhurt_or_turn_is_over(stake: Stake, quarter: Quarter, now: Moment) -> Bool {
  stake.increase <= 0
    or stake.increase < quarter.terms.materiality_cents - stake.unheard
    or (stake.turn is some(turn) and (turn.has_response or turn.ends_at <= now))
}

// ## Granted quantities

// A granted quantity's increases are first shown by the ruling, so the rules on bills go by those.
// This ties them to the turns that the divisions really had.
fn grants_rest_on_past_turns(before: State, after: State) -> Bool {
  after.challenges.all_changes(before.challenges, (_, was, now) => {
    if not is_granted(now) { return true }
    (some(shown), some(ruled)) = (was, now) else return false
    quarter = before.quarters.get(shown.quarter_id) else return false
    is_upheld(now)
      and keeps_disputed_values_and_turns(shown, ruled, quarter.terms.materiality_cents)
  })
}

// Whether the ruled challenge has the disputed values and the unheard rises that it showed. Any
// turn that it has is one that it showed, and its increase isn't materially above what that counts
// for.
fn keeps_disputed_values_and_turns(
  shown: Challenge,
  ruled: Challenge,
  materiality: Materiality,
) -> Bool {
  ruled.disputed == shown.disputed
    and ruled.stakes.size == shown.stakes.size
    and every at, stake in ruled.stakes {
      stake.unheard == shown.stakes[at].unheard and match stake.turn {
        some(turn) =>
          turn == shown.stakes[at].turn and stake.increase < i128(turn.increase) + materiality
        none => true
      }
    }
}
