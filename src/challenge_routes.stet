// The routes for challenges.
import json { Json }
import server/http { Created, Reply, Request, Response, SignedIn }
import server/verbs { Verbs }
import ./challenge { Challenge, Filing, Reason }
import ./challenge_replies { ChallengeReply, ChallengeSummary, describe, summarize }
import ./corporation { Code }
import ./paging { Page, Wanted }
import ./sheet { Figure }
import ./state { database }

pub fn add_routes(edit router: http.Router<Text>) {
  router.write("POST /quarters/:quarter_id/challenges", file)
  router.read("GET /quarters/:quarter_id/challenges", list)
  router.read("GET /challenges/:challenge_id", show)
}

// The chief leaves `division` out.
data NewChallenge is Json { division: Code?, figure: Figure, reason: Reason }

fn file(caller: SignedIn<Text>, request: Request, quarter_id: Str, new: NewChallenge) -> Response {
  NewChallenge { division, figure, reason } = new
  database.write(request, caller, (state, tx) => {
    desk = state.desk(caller, quarter_id)
    desk.viewer.permit_challenger(division)
    filing = Filing { figure, division, by: desk.viewer.person, at: tx.now, reason }
    challenge = Challenge.file(quarter_id, desk.quarter, filing)
    id = state.add_challenge(edit tx, challenge)
    Created(describe(id, challenge, desk.quarter, tx.now)).respond()
  })
}

fn list(
  caller: SignedIn<Text>,
  request: Request,
  quarter_id: Str,
  wanted: Wanted,
) -> Page<ChallengeSummary> {
  now = Clock.now()
  database.read(request, state => {
    desk = state.desk(caller, quarter_id)
    page = state.challenges_of(desk).page(wanted.from, wanted.limit, (id, challenge) => {
      summarize(id, challenge, desk.quarter, now)
    })

    Page { items: page.items, next: page.next }
  })
}

fn show(caller: SignedIn<Text>, request: Request, challenge_id: Str) -> ChallengeReply {
  now = Clock.now()
  database.read(request, state => {
    (desk, challenge) = state.challenge(caller, challenge_id)
    describe(challenge_id, challenge, desk.quarter, now)
  })
}
