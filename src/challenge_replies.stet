// What clients are sent about challenges.
import format
import json { Json }
import ./challenge { Challenge }
import ./quarter { Quarter }
import ./sheet { Figure }
import ./stake { Stake }

pub data ChallengeSummary {
  id: Text,
  quarter_id: Text,
  figure: Figure,
  disputed_quantity: Int,
  division: Text?,
  by: Text,
  at: Moment,
  reason: Text,
  can_win: Bool,
  awaiting: List<Text>,  // the divisions that a ruling has to wait for
}

pub ChallengeSummary is Json

pub fn summarize(id: Str, challenge: Challenge, quarter: Quarter, now: Moment) -> ChallengeSummary {
  var awaiting = List<Text>()
  for at, stake in challenge.stakes {
    if stake.is_awaited(now) { awaiting.push(quarter.bills[at].division) }
  }

  filing = challenge.filing
  ChallengeSummary {
    id,
    quarter_id: challenge.quarter_id,
    figure: filing.figure,
    disputed_quantity: challenge.disputed_quantity,
    division: filing.division.map(it => Text(it)),
    by: filing.by.name,
    at: filing.at,
    reason: filing.reason,
    can_win: challenge.can_win,
    awaiting,
  }
}

// What it would do to one division if the challenge won.
pub data Impact { division: Text, increase_cents: Int, is_material: Bool, respond_by: Moment? }

fn impact_on(division: Str, stake: Stake) -> Impact {
  Impact {
    division,
    increase_cents: stake.increase,
    is_material: stake.turn is not none,
    respond_by: stake.turn?.ends_at,
  }
}

pub data ChallengeReply { summary: format.Flat<ChallengeSummary>, impact: List<Impact> }
pub ChallengeReply is Json

pub fn describe(id: Str, challenge: Challenge, quarter: Quarter, now: Moment) -> ChallengeReply {
  stakes = challenge.stakes
  ChallengeReply {
    summary: format.Flat(summarize(id, challenge, quarter, now)),
    impact: List.filled_by(stakes.size, at => impact_on(quarter.bills[at].division, stakes[at])),
  }
}
