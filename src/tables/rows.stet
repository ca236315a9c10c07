// Reading and saving rows, for a caller whom access.stet has let in. Nothing here tests the caller.
part of state

// ## Corporations

// Returns the new corporation's id.
pub fn State.add_corporation(edit self, edit tx: Tx, take corporation: Corporation) -> Text {
  id = tx.new_id()
  @corporations.insert(id, corporation)
  id
}

pub fn State.save_corporation(edit self, viewer: Viewer, take corporation: Corporation) {
  @corporations.put(viewer.corporation_id, corporation)
}

// ## Quarters

// The newest comes first.
pub fn State.quarters_of(
  self,
  viewer: Viewer,
) -> store.Iter<Text, Quarter, store.InMemory, store.ByIndex<Text>> {
  from self
  claim not result.has_started
  claim every id: Text {
    if result.rows_left().get(id) is some(quarter) {
      quarter.corporation_id == viewer.corporation_id
    }
  }

  @quarters.all_with_key(it => it.corporation, viewer.corporation_id).reversed()
}

// Returns the new quarter's id.
pub fn State.add_quarter(edit self, edit tx: Tx, take quarter: Quarter) -> Text {
  if @quarters.count_by(it => it.name, name_key(quarter)) > 0 {
    fail error.conflict("A quarter with that name has been published.", code: "same_quarter")
  }

  id = tx.new_id()
  @quarters.insert(id, quarter)
  id
}

pub fn State.save_quarter(edit self, desk: Desk, take quarter: Quarter) {
  @quarters.put(desk.quarter_id, quarter)
}

// ## Challenges

// The oldest comes first.
pub fn State.challenges_of(
  self,
  desk: Desk,
) -> store.Iter<Text, Challenge, store.InMemory, store.ByIndex<Text>> {
  from self
  claim not result.has_started
  claim every id: Text {
    if result.rows_left().get(id) is some(challenge) { challenge.quarter_id == desk.quarter_id }
  }

  @challenges.all_with_key(it => it.quarter, desk.quarter_id)
}

pub fn State.count_open_challenges(self, desk: Desk) -> Size {
  @challenges.count_by(it => it.open_in_quarter, desk.quarter_id)
}

// Returns the new challenge's id.
pub fn State.add_challenge(edit self, edit tx: Tx, desk: Desk, take challenge: Challenge) -> Text {
  desk.quarter.check_open()
  id = tx.new_id()
  @challenges.insert(id, challenge)
  id
}

pub fn State.save_challenge(edit self, docket: Docket, take challenge: Challenge) {
  docket.desk.quarter.check_open()
  @challenges.put(docket.challenge_id, challenge)
}

// ## Responses

pub fn State.responses_of(self, docket: Docket, division: Str) -> Responses? {
  @responses.get((docket.challenge_id, division))
}

pub fn State.save_response(edit self, docket: Docket, division: Str, take response: Response) {
  responses = match @responses_of(docket, division) {
    some(saved) => saved.with_latest(response)
    none => Responses(response)
  }

  @responses.put((docket.challenge_id, division), responses)
}
