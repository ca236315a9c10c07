// Saves a ruling, which may change its challenge, its quarter and the quarter's other challenges.
part of state

// Saves a ruling with all of its effects. A new sheet changes whom the quarter's other open
// challenges would hurt, and may begin new turns. `Challenge.decide` says what a ruling promises,
// so the claims here are about which rows are saved.
pub fn State.save_ruling(edit self, docket: Docket, ruling: Ruling) {
  proved require @is_as_saved(docket)
  spec quarter_id = docket.desk.quarter_id

  claim if succeeds {
    docket.challenge.outcome is :open
      and @challenges.row(docket.challenge_id) is some(it)
      and it.outcome == :ruled(ruling)
  }

  // Any other challenge that changes is still open.
  claim every id: Text {
    id == docket.challenge_id
      or identical(@challenges.row(id), (old @challenges).row(id))
      or @challenges.row(id)?.outcome is some(:open)
  }

  // It ends no turn early, and any that it begins has no response and lasts the whole time.
  claim every id: Text {
    identical(@challenges.row(id), (old @challenges).row(id))
      or (@challenges.row(id) is some(later)
        and (old @challenges).row(id) is some(earlier)
        and later.quarter_id == quarter_id
        and later.stakes.size == earlier.stakes.size
        and every at, stake in later.stakes {
          stake.carries_turn_of(earlier.stakes[at], docket.desk.quarter.terms, ruling.at)
        })
  }

  desk = docket.desk
  var challenge = docket.challenge, quarter = copy desk.quarter
  challenge.decide(edit quarter, ruling)
  @save_challenge(docket, challenge)
  if ruling.verdict is :upheld {
    @save_quarter(desk, quarter)
    @reassess_challenges(desk.quarter_id, quarter, ruling.at)
  }
}

// A challenge that's decided as filed is saved as it was shown, which no stored rule says of a
// rejection. This never runs. It stands apart because the stored rules' proofs for the ruling's
// route aren't found if `save_ruling` claims it.
pub fn ruling_saves_what_was_shown(
  edit state: State,
  docket: Docket,
  ruling: Ruling,
) -> ProofOnly<Bool> {
  proved require state.is_as_saved(docket)
  claim if succeeds { result }

  state.save_ruling(docket, ruling)
  shown = docket.challenge
  proof_only(
    if ruling.granted is none and shown.is_up_to_date(docket.desk.quarter) {
      state.challenges.row(docket.challenge_id) is some(it)
        and it.stakes == shown.stakes
        and it.disputed == shown.disputed
    }
  )
}

// Whether the docket's challenge and quarter haven't been edited since it was made.
spec fn State.is_as_saved(self, docket: Docket) -> Bool {
  identical(@challenges.row(docket.challenge_id), some(docket.challenge))
    and identical(@quarters.row(docket.desk.quarter_id), some(docket.desk.quarter))
    and docket.challenge.quarter_id == docket.desk.quarter_id
}

fn State.reassess_challenges(edit self, quarter_id: Str, quarter: Quarter, now: Moment) {
  claim identical(self, State { ..old self, challenges: @challenges })
  claim every id: Text {
    if (old @challenges).row(id) is some(earlier)
        and earlier.quarter_id == quarter_id
        and earlier.outcome is :open {
      @challenges.row(id) is some(later) and later.is_reassessment_of(earlier, quarter, now)
    } else {
      identical(@challenges.row(id), (old @challenges).row(id))
    }
  }

  ids = @challenges.all_with_key(it => it.open_in_quarter, quarter_id).keys()
  prove every id: Text {
    ids.has(id)
      == (@challenges.row(id) is some(it) and it.quarter_id == quarter_id and it.outcome is :open)
  }

  prove ids.all_distinct(id => id)

  for done, id in ids {
    invariant every other: Text {
      if (old @challenges).row(other) is some(earlier) and ids[..done].has(other) {
        @challenges.row(other) is some(later) and later.is_reassessment_of(earlier, quarter, now)
      } else {
        identical(@challenges.row(other), (old @challenges).row(other))
      }
    }

    prove not ids[..done].has(id)
    _ = @challenges.update(id, challenge => challenge.reassess(quarter, now))
  }
}
