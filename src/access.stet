// Who may see and do what. A corporation's finance chief and controllers see all that's in it, and
// anyone else gets 404. The functions in tables/ reach a corporation's other rows, and take a
// Viewer, a Desk or a Docket from here.
part of state

// ## Who is asking

// The account that's asking. Only this module can make one, so a route can't ask as someone else.
pub check Asker { pub readonly id: Text }

pub fn reader(caller: SignedIn<Text>) -> Asker { Asker { id: caller.id } }

// A change asks as its `tx`'s user, whom the rules judge. A proof doesn't know that's the caller.
pub fn writer(tx: Tx) -> Asker { Asker { id: tx.user_id } }

// ## What they may see

// A caller who holds a post in a corporation now. Only this module can make one, and it can't be
// saved, so someone who is replaced loses their access at once.
pub check Viewer {
  pub readonly person: Person,
  pub readonly corporation_id: Text,
  pub readonly corporation: Corporation,
}

pub fn State.viewer(self, asker: Asker, corporation_id: Str) -> Viewer {
  corporation = error.found(@corporations.get(corporation_id))
  person = if corporation.chief.id == asker.id {
    corporation.chief
  } else {
    error.found(corporation.controllers.values().first_where(it => it.id == asker.id))
  }

  Viewer { person, corporation_id, corporation }
}

pub fn State.corporations_of(
  self,
  asker: Asker,
  cursor: Str,
  limit: Int,
) -> store.Page<(Text, Corporation)> {
  claim every item in result.items {
    @is_insider(asker.id, item.0) and identical(@corporations.row(item.0), some(item.1))
  }

  @corporations
    .all_with_key(it => it.person, asker.id)
    .page(cursor, limit, (id, corporation) => (id, corporation))
}

// A viewer, and a quarter of their corporation's as it was when they asked for it.
pub check Desk {
  pub readonly viewer: Viewer,
  pub readonly quarter_id: Text,
  pub readonly quarter: Quarter,
}

pub fn State.desk(self, asker: Asker, quarter_id: Str) -> Desk {
  quarter = error.found(@quarters.get(quarter_id))
  Desk { viewer: @viewer(asker, quarter.corporation_id), quarter_id, quarter }
}

// A desk, and one of its quarter's challenges as it was when they asked for it.
pub check Docket {
  pub readonly desk: Desk,
  pub readonly challenge_id: Text,
  pub readonly challenge: Challenge,
}

pub fn State.docket(self, asker: Asker, challenge_id: Str) -> Docket {
  challenge = error.found(@challenges.get(challenge_id))
  Docket { desk: @desk(asker, challenge.quarter_id), challenge_id, challenge }
}

// ## What they may do

pub fn Viewer.permit_chief(self) {
  if @corporation.chief.id != @person.id {
    fail error.forbidden("Only the finance chief can do that.", code: "not_chief")
  }
}

pub fn Viewer.permit_controller(self, division: Str) {
  controller = error.found(@corporation.controllers.get(division))
  if controller.id != @person.id {
    fail error.forbidden("Only the division's controller can do that.", code: "not_controller")
  }
}

// A challenge is a division's, or else the chief's.
pub fn Viewer.permit_challenger(self, division: Code?) {
  if division is some(name) { @permit_controller(name) } else { @permit_chief() }
}
