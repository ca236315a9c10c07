// How a challenge is saved, and how one that an earlier build saved is read.
part of challenge

pub Challenge is store.Row {
  version = 2

  fn upgrade(take old: ChallengeV1) -> Challenge {
    FilingV1 { figure, division, by, at, reason } = old.filing
    Challenge {
      quarter_id: old.quarter_id,
      filing: Filing { proposal: :figure(figure), division, by, at, reason },
      disputed: [old.disputed_quantity],
      stakes: old.stakes,
      can_win: old.can_win,
      outcome: old.outcome,
    }
  }
}

// In version 1, every challenge was to one figure.
data FilingV1 { figure: Figure, division: Code?, by: Person, at: Moment, reason: Reason }

type ChallengeV1 {
  quarter_id: Text,
  filing: FilingV1,
  disputed_quantity: Quantity,
  stakes: List<Stake>,
  can_win: Bool = true,
  outcome: Outcome = :open,
}
  claim if @outcome is :ruled(ruling) {
    every stake in @stakes {
      if stake.turn is some(turn) { turn.has_response or turn.ends_at <= ruling.at }
    }
  }

pub ChallengeV1 is store.Row
