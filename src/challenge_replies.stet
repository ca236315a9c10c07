// What clients are sent about challenges.
import format
import json { Json }
import ./adjustment { Adjustment }
import ./challenge { Challenge, Outcome, Position, Response, Ruling }
import ./quarter { Quarter }
import ./sheet { Figure, Quantity }
import ./state { Docket, State }

pub type Status = open | upheld | rejected | withdrawn

// Who ended a challenge. A withdrawal has no reason.
pub data Ending { by: Text, at: Moment, reason: Text? }

fn describe_outcome(outcome: Outcome) -> (Status, Ending?) {
  match outcome {
    :open => (:open, none)
    :withdrawn(it) => (:withdrawn, Ending { by: it.by.name, at: it.at, reason: none })
    :ruled(Ruling { verdict, reason, by, at, granted: _ }) => {
      status: Status = match verdict {
        :upheld => :upheld
        :rejected => :rejected
      }

      (status, Ending { by: by.name, at, reason: Text(reason) })
    }
  }
}

// An adjustment as it was filed, and the value that it adds to. It has a figure's fields or a
// cost's.
pub data AdjustmentReply {
  basis: Text? = none,
  unit: Text? = none,
  change: Int? = none,
  disputed_quantity: Int? = none,
  department: Text? = none,
  change_cents: Int? = none,
  disputed_cents: Int? = none,
}

fn describe_adjustment(adjustment: Adjustment, disputed: Int) -> AdjustmentReply {
  Adjustment { target, change } = adjustment
  match target {
    :figure(basis, unit) => AdjustmentReply { basis, unit, change, disputed_quantity: disputed }
    :cost(department) => AdjustmentReply {
      department,
      change_cents: change,
      disputed_cents: disputed,
    }
  }
}

// It has either `adjustments`, or the other two.
pub data ProposalReply {
  figure: Figure? = none,
  disputed_quantity: Int? = none,
  adjustments: List<AdjustmentReply>? = none,
}

fn describe_proposal(challenge: Challenge) -> ProposalReply {
  disputed = challenge.disputed
  match challenge.filing.proposal {
    :figure(figure) => ProposalReply { figure, disputed_quantity: disputed[0] }
    :adjustments(filed) => ProposalReply {
      adjustments: List.filled_by(filed.size, at => describe_adjustment(filed[at], disputed[at])),
    }
  }
}

pub data ChallengeSummary {
  id: Text,
  quarter_id: Text,
  quarter_status: quarter.Status,
  proposal: format.Flat<ProposalReply>,
  cost_change_cents: Int,
  division: Text?,
  by: Text,
  at: Moment,
  reason: Text,
  status: Status,
  granted_quantity: Quantity?,
  ending: Ending?,
  can_win: Bool,
  awaiting: List<Text>,  // the divisions that a ruling has to wait for
}

pub ChallengeSummary is Json

pub fn summarize(id: Str, challenge: Challenge, quarter: Quarter, now: Moment) -> ChallengeSummary {
  is_live = challenge.outcome is :open and quarter.status is :open
  var awaiting = List<Text>()
  for at, stake in challenge.stakes {
    if is_live and stake.is_awaited(now) { awaiting.push(quarter.bills[at].division) }
  }

  filing = challenge.filing
  (status, ending) = describe_outcome(challenge.outcome)
  ChallengeSummary {
    id,
    quarter_id: challenge.quarter_id,
    quarter_status: quarter.status,
    proposal: format.Flat(describe_proposal(challenge)),
    cost_change_cents: filing.proposal.cost_change(),
    division: filing.division.map(it => Text(it)),
    by: filing.by.name,
    at: filing.at,
    reason: filing.reason,
    status,
    granted_quantity: challenge.granted_quantity(),
    ending,
    can_win: challenge.can_win,
    awaiting,
  }
}

pub data ResponseReply {
  position: Position,
  reason: Text,
  increase_cents: Int,
  by: Text,
  at: Moment,
}

fn describe_response(response: Response) -> ResponseReply {
  Response { position, reason, increase, by, at } = response
  ResponseReply { position, reason, increase_cents: increase, by: by.name, at }
}

// What it would do to one division if the challenge won, or what its granted quantity did.
pub data Impact {
  division: Text,
  increase_cents: Int,
  unheard_cents: Int,
  is_material: Bool,
  respond_by: Moment?,
  response: ResponseReply?,
  earlier_responses: List<ResponseReply>,
}

pub data ChallengeReply { summary: format.Flat<ChallengeSummary>, impact: List<Impact> }
pub ChallengeReply is Json

pub fn describe(state: State, docket: Docket, now: Moment) -> ChallengeReply {
  (challenge, quarter) = (docket.challenge, docket.desk.quarter)
  impact = List.filled_by(challenge.stakes.size, at => {
    (stake, division) = (challenge.stakes[at], quarter.bills[at].division)
    responses = state.responses_of(docket, division)
    Impact {
      division,
      increase_cents: stake.increase,
      unheard_cents: stake.unheard,
      is_material: stake.turn is not none,
      respond_by: stake.turn?.ends_at,
      response: responses.map(it => describe_response(it.latest)),
      earlier_responses: if responses is some(it) { it.earlier.map(describe_response) } else { [] },
    }
  })

  summary = summarize(docket.challenge_id, challenge, quarter, now)
  ChallengeReply { summary: format.Flat(summary), impact }
}
