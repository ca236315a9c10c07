// Who may see and do what. A corporation's finance chief and controllers see all that's in it, and
// anyone else gets 404.
part of state

// The account that's asking. Only this module can make one, so a route can't ask as someone else.
pub check Asker { pub readonly id: Text }

pub fn reader(caller: SignedIn<Text>) -> Asker { Asker { id: caller.id } }

// A change asks as its `tx`'s user, whom the rules judge. A proof doesn't know that's the caller.
pub fn writer(tx: Tx) -> Asker { Asker { id: tx.user_id } }

// A caller who holds a post in a corporation now. Only this module can make one, and it can't be
// saved, so someone who is replaced loses their access at once.
pub check Viewer {
  pub readonly person: Person,
  pub readonly corporation_id: Text,
  pub readonly corporation: Corporation,
}

pub fn State.viewer(self, asker: Asker, corporation_id: Str) -> Viewer {
  corporation = error.found(@corporations.get(corporation_id))
  person = if corporation.chief.id == asker.id {
    corporation.chief
  } else {
    error.found(corporation.controllers.values().first_where(it => it.id == asker.id))
  }

  Viewer { person, corporation_id, corporation }
}

pub fn Viewer.permit_chief(self) {
  if @corporation.chief.id != @person.id {
    fail error.forbidden("Only the finance chief can do that.", code: "not_chief")
  }
}

pub fn Viewer.permit_controller(self, division: Str) {
  controller = error.found(@corporation.controllers.get(division))
  if controller.id != @person.id {
    fail error.forbidden("Only the division's controller can do that.", code: "not_controller")
  }
}

// A challenge is a division's, or else the chief's.
pub fn Viewer.permit_challenger(self, division: Code?) {
  if division is some(name) { @permit_controller(name) } else { @permit_chief() }
}

// ## Corporations

pub fn State.corporations_of(
  self,
  asker: Asker,
  cursor: Str,
  limit: Int,
) -> store.Page<(Text, Corporation)> {
  claim every item in result.items {
    @is_insider(asker.id, item.0) and identical(@corporations.row(item.0), some(item.1))
  }

  @corporations
    .all_with_key(it => it.person, asker.id)
    .page(cursor, limit, (id, corporation) => (id, corporation))
}

// Returns the new corporation's id.
pub fn State.add_corporation(edit self, edit tx: Tx, take corporation: Corporation) -> Text {
  id = tx.new_id()
  @corporations.insert(id, corporation)
  id
}

pub fn State.save_corporation(edit self, viewer: Viewer, take corporation: Corporation) {
  @corporations.put(viewer.corporation_id, corporation)
}

// ## Quarters

// A viewer, and a quarter of their corporation's as it was when they asked for it.
pub check Desk {
  pub readonly viewer: Viewer,
  pub readonly quarter_id: Text,
  pub readonly quarter: Quarter,
}

pub fn State.desk(self, asker: Asker, quarter_id: Str) -> Desk {
  quarter = error.found(@quarters.get(quarter_id))
  Desk { viewer: @viewer(asker, quarter.corporation_id), quarter_id, quarter }
}

// The newest comes first.
pub fn State.quarters_of(
  self,
  viewer: Viewer,
) -> store.Iter<Text, Quarter, store.InMemory, store.ByIndex<Text>> {
  from self
  claim not result.has_started
  claim every id: Text {
    if result.rows_left().get(id) is some(quarter) {
      quarter.corporation_id == viewer.corporation_id
    }
  }

  @quarters.all_with_key(it => it.corporation, viewer.corporation_id).reversed()
}

// Returns the new quarter's id.
pub fn State.add_quarter(edit self, edit tx: Tx, take quarter: Quarter) -> Text {
  if @quarters.count_by(it => it.name, name_key(quarter)) > 0 {
    fail error.conflict("A quarter with that name has been published.", code: "same_quarter")
  }

  id = tx.new_id()
  @quarters.insert(id, quarter)
  id
}

pub fn State.save_quarter(edit self, desk: Desk, take quarter: Quarter) {
  @quarters.put(desk.quarter_id, quarter)
}

// ## Challenges

// A desk, and one of its quarter's challenges as it was when they asked for it.
pub check Docket {
  pub readonly desk: Desk,
  pub readonly challenge_id: Text,
  pub readonly challenge: Challenge,
}

pub fn State.docket(self, asker: Asker, challenge_id: Str) -> Docket {
  challenge = error.found(@challenges.get(challenge_id))
  Docket { desk: @desk(asker, challenge.quarter_id), challenge_id, challenge }
}

// The oldest comes first.
pub fn State.challenges_of(
  self,
  desk: Desk,
) -> store.Iter<Text, Challenge, store.InMemory, store.ByIndex<Text>> {
  from self
  claim not result.has_started
  claim every id: Text {
    if result.rows_left().get(id) is some(challenge) { challenge.quarter_id == desk.quarter_id }
  }

  @challenges.all_with_key(it => it.quarter, desk.quarter_id)
}

// Whether the ledger has each of the quarter's upheld challenges once, in the order of their ids,
// and with the increases that it shows.
spec fn State.has_ledger(self, quarter_id: Str, ledger: Ledger) -> Bool {
  opaque
  ids = ledger.postings.map(it => it.challenge_id)
  ids.strictly_sorted((a, b) => a < b)
    and (every id: Text {
      ids.has(id)
        == (@challenges.row(id) is some(it) and it.quarter_id == quarter_id and is_upheld(it))
    })
    and every posting in ledger.postings {
      @challenges.row(posting.challenge_id) is some(it)
        and posting.changes == it.stakes.map(stake => stake.increase)
    }
}

pub fn State.ledger_of(self, desk: Desk) -> Ledger {
  claim @has_ledger(desk.quarter_id, result)

  ids = @challenges.all_with_key(it => it.upheld_in_quarter, desk.quarter_id).keys()
  Ledger { postings: ids.map(id => @posting_of(id)) }
}

fn State.posting_of(self, challenge_id: Text) -> Posting {
  claim result.challenge_id == challenge_id
  claim @challenges.row(challenge_id) is some(it)
    and result.changes == it.stakes.map(stake => stake.increase)

  changes = @challenges.read(challenge_id, it => it.stakes.map(stake => stake.increase))
    else panic("an index has only its table's ids")
  Posting { challenge_id, changes }
}

pub fn State.count_open_challenges(self, desk: Desk) -> Size {
  @challenges.count_by(it => it.open_in_quarter, desk.quarter_id)
}

// Returns the new challenge's id.
pub fn State.add_challenge(edit self, edit tx: Tx, desk: Desk, take challenge: Challenge) -> Text {
  desk.quarter.check_open()
  id = tx.new_id()
  @challenges.insert(id, challenge)
  id
}

pub fn State.save_challenge(edit self, docket: Docket, take challenge: Challenge) {
  docket.desk.quarter.check_open()
  @challenges.put(docket.challenge_id, challenge)
}

// Saves a ruling with all of its effects. A new sheet changes whom the quarter's other open
// challenges would hurt, and may begin new turns.
pub fn State.save_ruling(edit self, docket: Docket, ruling: Ruling) {
  proved require @is_as_saved(docket)
  spec quarter_id = docket.desk.quarter_id

  claim if succeeds {
    docket.challenge.outcome is :open
      and @challenges.row(docket.challenge_id) is some(it)
      and it.outcome == :ruled(ruling)
  }

  claim if succeeds and docket.challenge.is_up_to_date(docket.desk.quarter) {
    @challenges.row(docket.challenge_id) is some(it)
      and keeps_record_of(docket.challenge, it, docket.desk.quarter.terms.materiality_cents)
      and if ruling.granted is none {
        it.stakes == docket.challenge.stakes
      } else {
        ruling.verdict is :upheld
      }
  }

  // Any other challenge that changes is still open.
  claim every id: Text {
    id == docket.challenge_id
      or identical(@challenges.row(id), (old @challenges).row(id))
      or @challenges.row(id)?.outcome is some(:open)
  }

  // It ends no turn early, and any that it begins is unanswered and lasts the whole time.
  claim every id: Text {
    identical(@challenges.row(id), (old @challenges).row(id))
      or (@challenges.row(id) is some(later)
        and (old @challenges).row(id) is some(earlier)
        and later.quarter_id == quarter_id
        and later.stakes.size == earlier.stakes.size
        and every at, stake in later.stakes {
          stake.carries_turn_of(earlier.stakes[at], docket.desk.quarter.terms, ruling.at)
        })
  }

  claim if succeeds
      and ruling.verdict is :upheld
      and docket.challenge.is_up_to_date(docket.desk.quarter) {
    @quarters.row(quarter_id) is some(later)
      and @challenges.row(docket.challenge_id) is some(ruled)
      and follows_from(
        if ruling.granted is none { docket.challenge } else { ruled },
        docket.desk.quarter,
        later,
        ruling.at,
      )
  }

  desk = docket.desk
  var challenge = docket.challenge, quarter = copy desk.quarter
  challenge.decide(edit quarter, ruling)
  prove if ruling.verdict is :upheld and docket.challenge.is_up_to_date(desk.quarter) {
    every stake in challenge.stakes { has_had_its_say(stake, desk.quarter, ruling.at) }
  }

  prove if ruling.verdict is :upheld {
    challenge.filing.proposal.as_granted(ruling.granted)
      .is_carried_out(desk.quarter.sheet, quarter.sheet)
  }

  spec shown = if ruling.granted is none { docket.challenge } else { challenge }
  prove if ruling.verdict is :upheld and docket.challenge.is_up_to_date(desk.quarter) {
    follows_from(shown, desk.quarter, quarter, ruling.at)
  }

  @save_challenge(docket, challenge)
  if ruling.verdict is :upheld {
    @save_quarter(desk, quarter)
    @reassess_challenges(desk.quarter_id, quarter, ruling.at)
  }
}

// Whether the docket's challenge and quarter haven't been edited since it was made.
spec fn State.is_as_saved(self, docket: Docket) -> Bool {
  identical(@challenges.row(docket.challenge_id), some(docket.challenge))
    and identical(@quarters.row(docket.desk.quarter_id), some(docket.desk.quarter))
    and docket.challenge.quarter_id == docket.desk.quarter_id
}

fn State.reassess_challenges(edit self, quarter_id: Str, quarter: Quarter, now: Moment) {
  claim identical(self, State { ..old self, challenges: @challenges })
  claim every id: Text {
    if (old @challenges).row(id) is some(earlier)
        and earlier.quarter_id == quarter_id
        and earlier.outcome is :open {
      @challenges.row(id) is some(later) and later.is_reassessment_of(earlier, quarter, now)
    } else {
      identical(@challenges.row(id), (old @challenges).row(id))
    }
  }

  ids = @challenges.all_with_key(it => it.open_in_quarter, quarter_id).keys()
  prove every id: Text {
    ids.has(id)
      == (@challenges.row(id) is some(it) and it.quarter_id == quarter_id and it.outcome is :open)
  }

  prove ids.all_distinct(id => id)

  for done, id in ids {
    invariant every other: Text {
      if (old @challenges).row(other) is some(earlier) and ids[..done].has(other) {
        @challenges.row(other) is some(later) and later.is_reassessment_of(earlier, quarter, now)
      } else {
        identical(@challenges.row(other), (old @challenges).row(other))
      }
    }

    prove not ids[..done].has(id)
    _ = @challenges.update(id, challenge => challenge.reassess(quarter, now))
  }
}

pub fn State.answers_of(self, docket: Docket, division: Str) -> Answers? {
  @answers.get((docket.challenge_id, division))
}

pub fn State.save_answer(edit self, docket: Docket, division: Str, take answer: Answer) {
  answers = match @answers_of(docket, division) {
    some(saved) => saved.with_latest(answer)
    none => Answers(answer)
  }

  @answers.put((docket.challenge_id, division), answers)
}
