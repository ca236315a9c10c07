// The rules on who responds to a challenge, and what stays on the record.
part of state

fn controller_responds(before: State, after: State, tx: Tx) -> Bool {
  by_controller = after.answers.all_changes(before.answers, ((challenge_id, division), _, now) => {
    now is some(answers)
      and answers.latest.by.id == tx.user_id
      and before.challenges.get(challenge_id) is some(challenge)
      and before.quarters.get(challenge.quarter_id) is some(quarter)
      and before.is_controller(tx.user_id, quarter.corporation_id, division)
  })

  turns_used_by_controller = after.challenges.all_changes(before.challenges, (_, was, now) => {
    challenge = now else return false
    quarter = after.quarters.get(challenge.quarter_id) else return false
    every at, stake in challenge.stakes {
      stake.turn?.is_answered != true
        or (was is some(earlier) and earlier.stakes[at].turn == stake.turn)
        or before.is_controller(tx.user_id, quarter.corporation_id, quarter.bills[at].division)
    }
  })

  by_controller and turns_used_by_controller
}

// Nobody removes, edits, reorders or makes up another account's response.
fn others_responses_stay(before: State, after: State, tx: Tx) -> Bool {
  after.answers.all_changes(before.answers, (_, was, now) => {
    answers_of_others(now, tx.user_id) == answers_of_others(was, tx.user_id)
  })
}

fn answers_of_others(row: Answers?, user_id: Str) -> List<Answer> {
  answers = row else return []
  (answers.earlier + [answers.latest]).filter(it => it.by.id != user_id)
}
