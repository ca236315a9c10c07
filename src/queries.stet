// The reply to each GET, from the stored data and who is asking. privacy.stet has proofs about
// these, so a handler only passes its inputs on.
import ./challenge_replies { ChallengeReply, ChallengeSummary }
import ./corporation_replies { CorporationReply }
import ./paging { Page, Wanted }
import ./quarter_replies { QuarterReply, QuarterSummary, Statement }
import ./state { Asker, State }

pub fn corporation(state: State, asker: Asker, id: Str) -> CorporationReply {
  claim succeeds == state.is_insider(asker.id, id)

  corporation_replies.describe(id, state.viewer(asker, id).corporation)
}

pub fn quarter(state: State, asker: Asker, id: Str) -> QuarterReply {
  claim succeeds == state.may_see_quarter(asker.id, id)

  desk = state.desk(asker, id)
  quarter_replies.describe(id, desk.quarter, state.ledger_of(desk))
}

pub fn bill(state: State, asker: Asker, quarter_id: Str, division: Str) -> Statement {
  desk = state.desk(asker, quarter_id)
  quarter_replies.statement(desk.quarter, state.ledger_of(desk), division)
}

pub fn challenge(state: State, asker: Asker, id: Str, now: Moment) -> ChallengeReply {
  claim succeeds == state.may_see_challenge(asker.id, id)

  challenge_replies.describe(state, state.docket(asker, id), now)
}

pub fn corporations(state: State, asker: Asker, wanted: Wanted) -> Page<CorporationReply> {
  page = state.corporations_of(asker, wanted.from, wanted.limit)
  Page {
    items: page.items.map(((id, it)) => corporation_replies.describe(id, it)),
    next: page.next,
  }
}

pub fn quarters(
  state: State,
  asker: Asker,
  corporation_id: Str,
  wanted: Wanted,
) -> Page<QuarterSummary> {
  claim succeeds == state.is_insider(asker.id, corporation_id)

  viewer = state.viewer(asker, corporation_id)
  page = state.quarters_of(viewer)
    .page(wanted.from, wanted.limit, (id, it) => quarter_replies.summarize(id, it))
  Page { items: page.items, next: page.next }
}

pub fn challenges(
  state: State,
  asker: Asker,
  quarter_id: Str,
  wanted: Wanted,
  now: Moment,
) -> Page<ChallengeSummary> {
  claim succeeds == state.may_see_quarter(asker.id, quarter_id)

  desk = state.desk(asker, quarter_id)
  page = state.challenges_of(desk).page(wanted.from, wanted.limit, (id, it) => {
    challenge_replies.summarize(id, it, desk.quarter, now)
  })

  Page { items: page.items, next: page.next }
}
