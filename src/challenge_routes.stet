// The routes for challenges.
import json { Json }
import server/http { Created, Reply, Request, SignedIn }
import server/verbs { Verbs }
import ./challenge { Challenge, Filing, Position, Reason, Response, Ruling, Verdict, Withdrawal }
import ./challenge_replies { ChallengeReply, ChallengeSummary, describe }
import ./new_challenge { NewChallenge }
import ./paging { Page, Wanted }
import ./queries
import ./sheet { Quantity }
import ./state { database, reader, writer }

pub fn add_routes(edit router: http.Router<Text>) {
  router.write("POST /quarters/:quarter_id/challenges", file)
  router.read("GET /quarters/:quarter_id/challenges", list)
  router.read("GET /challenges/:challenge_id", show)
  router.write("PUT /challenges/:challenge_id/responses/:division", respond)
  router.write("POST /challenges/:challenge_id/withdrawal", withdraw)

  // A ruling may solve the sheet 150 times (see rules/quotas.stet).
  router.with(http.Options { cpu: 2s }, group => {
    group.write("POST /challenges/:challenge_id/ruling", rule)
  })
}

fn file(
  caller: SignedIn<Text>,
  request: Request,
  quarter_id: Str,
  new: NewChallenge,
) -> http.Response {
  (proposal, division, reason) = (new.proposal(), new.division, new.reason)
  database.write(request, caller, (state, tx) => {
    desk = state.desk(writer(tx), quarter_id)
    desk.viewer.permit_challenger(division)
    filing = Filing { proposal, division, by: desk.viewer.person, at: tx.now, reason }
    challenge = Challenge.file(quarter_id, desk.quarter, filing)
    id = state.add_challenge(edit tx, desk, challenge)
    Created(describe(state, state.docket(writer(tx), id), tx.now)).respond()
  })
}

fn list(
  caller: SignedIn<Text>,
  request: Request,
  quarter_id: Str,
  wanted: Wanted,
) -> Page<ChallengeSummary> {
  now = Clock.now()
  database.read(
    request,
    state => queries.challenges(state, reader(caller), quarter_id, wanted, now),
  )
}

fn show(caller: SignedIn<Text>, request: Request, challenge_id: Str) -> ChallengeReply {
  now = Clock.now()
  database.read(request, state => queries.challenge(state, reader(caller), challenge_id, now))
}

data NewResponse is Json { position: Position, reason: Reason, increase_cents: Int }

fn respond(
  caller: SignedIn<Text>,
  request: Request,
  challenge_id: Str,
  division: Str,
  new: NewResponse,
) -> http.Response {
  NewResponse { position, reason, increase_cents: increase } = new
  database.write(request, caller, (state, tx) => {
    docket = state.docket(writer(tx), challenge_id)
    viewer = docket.desk.viewer
    viewer.permit_controller(division)
    var challenge = docket.challenge
    challenge.respond(docket.desk.quarter.position_of(division), increase)
    state.save_challenge(docket, challenge)
    response = Response { position, reason, increase, by: viewer.person, at: tx.now }
    state.save_response(docket, division, response)
    http.json_of(200, describe(state, state.docket(writer(tx), challenge_id), tx.now))
  })
}

fn withdraw(caller: SignedIn<Text>, request: Request, challenge_id: Str) -> http.Response {
  database.write(request, caller, (state, tx) => {
    docket = state.docket(writer(tx), challenge_id)
    var challenge = docket.challenge
    docket.desk.viewer.permit_challenger(challenge.filing.division)
    challenge.withdraw(Withdrawal { by: docket.desk.viewer.person, at: tx.now })
    state.save_challenge(docket, challenge)
    http.json_of(200, describe(state, state.docket(writer(tx), challenge_id), tx.now))
  })
}

data NewRuling is Json { verdict: Verdict, quantity: Quantity?, reason: Reason }

fn rule(
  caller: SignedIn<Text>,
  request: Request,
  challenge_id: Str,
  new: NewRuling,
) -> http.Response {
  NewRuling { verdict, quantity: granted, reason } = new
  database.write(request, caller, (state, tx) => {
    docket = state.docket(writer(tx), challenge_id)
    viewer = docket.desk.viewer
    viewer.permit_chief()
    state.save_ruling(docket, Ruling { verdict, reason, by: viewer.person, at: tx.now, granted })
    http.json_of(200, describe(state, state.docket(writer(tx), challenge_id), tx.now))
  })
}
