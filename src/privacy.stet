// Proves that a GET tells its caller nothing about a corporation where they hold no post. Nothing
// here runs. It doesn't call access.stet's tests of the caller, so a slip there can't change it.
part of state

pub spec fn State.is_insider(self, user_id: Str, corporation_id: Str) -> Bool {
  @corporations.row(corporation_id) is some(corporation)
    and (corporation.chief.id == user_id
      or any _, it in corporation.controllers { it.id == user_id })
}

pub spec fn State.may_see_quarter(self, user_id: Str, id: Str) -> Bool {
  @quarters.row(id) is some(quarter) and @is_insider(user_id, quarter.corporation_id)
}

pub spec fn State.may_see_challenge(self, user_id: Str, id: Str) -> Bool {
  @challenges.row(id) is some(challenge) and @may_see_quarter(user_id, challenge.quarter_id)
}

// Whether `other` has each row of `state` that this user may see.
spec fn has_visible_rows(other: State, state: State, user_id: Str) -> Bool {
  (every id: Text {
    if state.is_insider(user_id, id) {
      identical(other.corporations.row(id), state.corporations.row(id))
    }
  })
    and (every id: Text {
      if state.may_see_quarter(user_id, id) {
        identical(other.quarters.row(id), state.quarters.row(id))
      }
    })
    and (every id: Text {
      if state.may_see_challenge(user_id, id) {
        identical(other.challenges.row(id), state.challenges.row(id))
      }
    })
    and every key: (Text, Text) {
      if state.may_see_challenge(user_id, key.0) {
        identical(other.responses.row(key), state.responses.row(key))
      }
    }
}

// Whether two states differ only in corporations where this user holds no post.
spec fn look_alike(a: State, b: State, user_id: Str) -> Bool {
  has_visible_rows(a, b, user_id) and has_visible_rows(b, a, user_id)
}

// A ledger is read through an index, but just one fits a quarter's challenges.
proof fn ledgers_look_alike(
  a: State,
  b: State,
  user_id: Str,
  quarter_id: Str,
  in_a: Ledger,
  in_b: Ledger,
) {
  require look_alike(a, b, user_id), a.may_see_quarter(user_id, quarter_id)
  require a.has_ledger(quarter_id, in_a), b.has_ledger(quarter_id, in_b)
  claim identical(in_a, in_b)

  same_members_sorted(
    in_a.postings.map(it => it.challenge_id),
    in_b.postings.map(it => it.challenge_id),
    (first, second) => first < second,
  )
}

// Every GET route that reads the stored data, with its inputs. Add a case for each new one.
pub type Get =
  | corporation(id: Text)
  | quarter(id: Text)
  | bill(quarter_id: Text, division: Text)
  | challenge(id: Text)
  | corporations(Wanted)
  | quarters(corporation_id: Text, wanted: Wanted)
  | challenges(quarter_id: Text, wanted: Wanted)

// A proof can't follow an index from one state to another, so a list's page is left out here. The
// claims in access.stet and tables/rows.stet say whose rows are on it.
type Sent =
  | corporation(CorporationReply)
  | quarter(QuarterReply)
  | bill(Statement)
  | challenge(ChallengeReply)
  | page
  | refusal(error.Error)

fn reply_to(get: Get, state: State, asker: Asker, now: Moment) -> Sent {
  match get {
    :corporation(id) => return :corporation(queries.corporation(state, asker, id))
    :quarter(id) => return :quarter(queries.quarter(state, asker, id))
    :bill(id, division) => return :bill(queries.bill(state, asker, id, division))
    :challenge(id) => return :challenge(queries.challenge(state, asker, id, now))
    :corporations(wanted) => { _ = queries.corporations(state, asker, wanted) }
    :quarters(id, wanted) => { _ = queries.quarters(state, asker, id, wanted) }
    :challenges(id, wanted) => { _ = queries.challenges(state, asker, id, wanted, now) }
  }

  :page
}

// Whatever is in other corporations, and whether or not they exist, a caller gets the same reply or
// the same refusal.
pub fn outsiders_learn_nothing(
  get: Get,
  a: State,
  b: State,
  asker: Asker,
  now: Moment,
) -> ProofOnly<Bool> fails nothing {
  claim result

  prove every id: Text {
    every in_a: Ledger {
      every in_b: Ledger {
        if look_alike(a, b, asker.id)
            and a.may_see_quarter(asker.id, id)
            and a.has_ledger(id, in_a)
            and b.has_ledger(id, in_b) {
          identical(in_a, in_b)
        }
      }
    }
  } by {
    ledgers_look_alike(a, b, asker.id, id, in_a, in_b)
  }

  first = reply_to(get, a, asker, now) catch refusal { Sent.refusal(refusal) }
  second = reply_to(get, b, asker, now) catch refusal { Sent.refusal(refusal) }
  proof_only(not look_alike(a, b, asker.id) or identical(first, second))
}
