// The rules on who responds to a challenge, and what stays on the record.
part of state

fn controller_responds(before: State, after: State, tx: Tx) -> Bool {
  by_controller = after.responses.all_changes(
    before.responses,
    ((challenge_id, division), _, now) => {
      now is some(responses)
        and responses.latest.by.id == tx.user_id
        and before.challenges.get(challenge_id) is some(challenge)
        and before.quarters.get(challenge.quarter_id) is some(quarter)
        and before.is_controller(tx.user_id, quarter.corporation_id, division)
    },
  )

  turns_used_by_controller = after.challenges.all_changes(before.challenges, (_, was, now) => {
    challenge = now else return false
    quarter = after.quarters.get(challenge.quarter_id) else return false
    every at, stake in challenge.stakes {
      stake.turn?.has_response != true
        or (was is some(earlier) and earlier.stakes[at].turn == stake.turn)
        or before.is_controller(tx.user_id, quarter.corporation_id, quarter.bills[at].division)
    }
  })

  by_controller and turns_used_by_controller
}

// Nobody removes, edits, reorders or makes up another account's response.
fn others_responses_stay(before: State, after: State, tx: Tx) -> Bool {
  after.responses.all_changes(before.responses, (_, was, now) => {
    responses_of_others(now, tx.user_id) == responses_of_others(was, tx.user_id)
  })
}

fn responses_of_others(row: Responses?, user_id: Str) -> List<Response> {
  responses = row else return []
  (responses.earlier + [responses.latest]).filter(it => it.by.id != user_id)
}
