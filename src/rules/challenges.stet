// The rules on filing a challenge and ending it.
part of state

fn challenger_files(before: State, after: State, tx: Tx) -> Bool {
  after.challenges.all_changes(before.challenges, (_, was, now) => {
    challenge = now else return false
    match was {
      some(earlier) => earlier.filing == challenge.filing
      none => before.is_challenger(tx.user_id, challenge) and challenge.filing.by.id == tx.user_id
    }
  })
}

fn challenge_ends_once(before: State, after: State) -> Bool {
  after.challenges.all_old_rows(before.challenges, it => it.outcome is :open)
    and after.responses.all_changes(before.responses, ((challenge_id, _), _, _) => {
      before.challenges.get(challenge_id) is some(challenge) and challenge.outcome is :open
    })
}

fn right_person_ends_challenge(before: State, after: State, tx: Tx) -> Bool {
  after.challenges.all_changes(before.challenges, (_, _, now) => {
    challenge = now else return false
    quarter = after.quarters.get(challenge.quarter_id) else return false
    match challenge.outcome {
      :open => true
      :withdrawn(withdrawal) =>
        withdrawal.by.id == tx.user_id and before.is_challenger(tx.user_id, challenge)
      :ruled(ruling) => ruling.at == tx.now
        and ruling.by.id == tx.user_id
        and before.is_chief(tx.user_id, quarter.corporation_id)
    }
  })
}

fn is_upheld(challenge: Challenge?) -> Bool {
  challenge?.outcome is some(:ruled(Ruling { verdict: :upheld, .. }))
}

fn is_granted(challenge: Challenge?) -> Bool { challenge?.granted_quantity() is not none }
