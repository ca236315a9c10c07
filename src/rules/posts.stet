// Who holds which post, and the rules on corporations and outsiders. These read the tables for
// themselves, so a slip in access.stet can't change them.
part of state

fn State.is_chief(self, user_id: Str, corporation_id: Str) -> Bool {
  @corporations.get(corporation_id) is some(corporation) and corporation.chief.id == user_id
}

fn State.is_controller(self, user_id: Str, corporation_id: Str, division: Str) -> Bool {
  @corporations.get(corporation_id) is some(corporation)
    and corporation.controllers.get(division) is some(controller)
    and controller.id == user_id
}

fn State.is_challenger(self, user_id: Str, challenge: Challenge) -> Bool {
  quarter = @quarters.get(challenge.quarter_id) else return false
  match challenge.filing.division {
    some(division) => @is_controller(user_id, quarter.corporation_id, division)
    none => @is_chief(user_id, quarter.corporation_id)
  }
}

fn State.holds_post(self, user_id: Str, corporation_id: Str) -> Bool {
  @corporations.get(corporation_id) is some(corporation)
    and (corporation.chief.id == user_id
      or corporation.controllers.any((_, it) => it.id == user_id))
}

fn State.holds_post_for_quarter(self, user_id: Str, quarter_id: Str) -> Bool {
  @quarters.get(quarter_id) is some(quarter) and @holds_post(user_id, quarter.corporation_id)
}

// ## Corporations

fn chief_changes_corporation(before: State, after: State, tx: Tx) -> Bool {
  after.corporations.all_changes(before.corporations, (_, was, now) => {
    match (was, now) {
      (some(earlier), some(_)) => earlier.chief.id == tx.user_id
      (none, some(founded)) => founded.chief.id == tx.user_id and founded.founder_id == tx.user_id
      (_, none) => false
    }
  })
}

fn roles_stay_apart(before: State, after: State) -> Bool {
  after.corporations.all_changes(before.corporations, (_, _, now) => {
    now is some(it) and it.controllers.all((_, controller) => controller.id != it.chief.id)
  })
}

// ## Outsiders

// The other rules are each about some fields, so this is the one that covers a new field. The rules
// on corporations and on responses cover their whole rows already.
fn outsiders_change_nothing(before: State, after: State, tx: Tx) -> Bool {
  quarters_kept = after.quarters.all_changes(before.quarters, (_, was, now) => {
    now is some(quarter)
      and (was is none or was?.corporation_id == quarter.corporation_id)
      and before.holds_post(tx.user_id, quarter.corporation_id)
  })

  challenges_kept = after.challenges.all_changes(before.challenges, (_, was, now) => {
    now is some(challenge)
      and (was is none or was?.quarter_id == challenge.quarter_id)
      and before.holds_post_for_quarter(tx.user_id, challenge.quarter_id)
  })

  quarters_kept and challenges_kept
}
