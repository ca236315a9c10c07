// A challenge to a quarter's figures or costs, from its filing to its outcome. The ruling is in
// challenge_ruling.stet.
part challenge_ruling, challenge_versions

import error
import server/store
import ./allocation
import ./bill { Bill }
import ./corporation { Code, Person }
import ./proposal { Proposal }
import ./quarter { Quarter, Terms, trapped_cost }
import ./sheet { Figure, Quantity, Sheet }
import ./stake { Stake, Turn, is_materially_hurt }

pub type Reason = Text where not it.is_blank() and it.size <= 4_000

// `division` is none if the finance chief filed it.
pub data Filing { proposal: Proposal, division: Code?, by: Person, at: Moment, reason: Reason }

pub type Position = supports | opposes | abstains

// A division's response to a challenge. `increase` is what it stood to pay when it gave it.
pub data Response { position: Position, reason: Reason, increase: Int, by: Person, at: Moment }

pub type Verdict = upheld | rejected

pub data Ruling {
  verdict: Verdict,
  reason: Reason,
  by: Person,
  at: Moment,
  granted: Quantity? = none,  // what the figure is set to, in place of the quantity that was filed
}

pub data Withdrawal { by: Person, at: Moment }
pub type Outcome = open | ruled(Ruling) | withdrawn(Withdrawal)

pub type Challenge {
  pub readonly quarter_id: Text,
  pub readonly filing: Filing,
  pub readonly disputed: List<Int>,  // what each figure or cost is, unless the challenge wins
  pub readonly stakes: List<Stake>,  // in the order of the quarter's bills

  // Other rulings can leave a challenge that would trap a cost or go out of range. It then can't
  // win, so hurts nobody.
  pub readonly can_win: Bool = true,
  pub readonly outcome: Outcome = :open,
}
  // No challenge has been decided during a division's turn.
  claim if @outcome is :ruled(ruling) {
    every stake in @stakes {
      if stake.turn is some(turn) { turn.has_response or turn.ends_at <= ruling.at }
    }
  }

  // What was filed is never rewritten.
  claim every method { @quarter_id == old @quarter_id and @filing == old @filing }

// Whether this shows what each division would pay if it won against the quarter as it is now, and
// gives a turn to just those that it would materially hurt.
pub spec fn Challenge.is_up_to_date(self, quarter: Quarter) -> Bool {
  opaque
  proposal = @filing.proposal
  @disputed == proposal.stated_in(quarter.sheet)
    and @stakes.all(stake => stake.is_fair(quarter.terms))
    and proposal.applied_to(quarter.sheet) returns _
    and if proposal.applied_to(quarter.sheet) returns revised {
      if revised is some(sheet) {
        allocation.charges(sheet) returns _
          and if allocation.charges(sheet) returns charges { @shows(charges, quarter.bills) }
      } else {
        @shows(none, quarter.bills)
      }
    }
}

spec fn Challenge.shows(self, charges: List<Int>?, bills: [Bill]) -> Bool {
  @stakes.size == bills.size and @can_win == (charges is not none) and every at, stake in @stakes {
    stake.unheard == bills[at].unheard
      and stake.increase
        == if charges?.get(at) is some(cents) { cents - bills[at].cents } else { 0 }
  }
}

pub fn Challenge.file(quarter_id: Str, quarter: Quarter, filing: Filing) -> Challenge {
  claim if succeeds {
    result.quarter_id == quarter_id and result.filing == filing and result.outcome is :open
  }

  claim if succeeds { filing.proposal.has_no_repeats() }

  // Each division that it would materially hurt gets the whole time to respond.
  claim if succeeds { result.is_up_to_date(quarter) }
  claim if succeeds {
    every stake in result.stakes {
      if stake.turn is some(turn) {
        not turn.has_response
          and turn.ends_at == filing.at + 1h * quarter.terms.response_hours
          and turn.increase == stake.increase
      }
    }
  }

  if filing.division is some(division) { _ = quarter.position_of(division) }
  filing.proposal.check(quarter.sheet)
  var challenge = Challenge {
    quarter_id,
    filing,
    disputed: [],
    stakes: List.filled(quarter.bills.size, Stake {}),
  }

  challenge.reassess(quarter, filing.at)
  if not challenge.can_win { fail trapped_cost(409) }
  challenge
}

// Whether this is the earlier challenge, worked out again at `now` for a quarter that has changed.
pub spec fn Challenge.is_reassessment_of(
  self,
  earlier: Challenge,
  quarter: Quarter,
  now: Moment,
) -> Bool {
  opaque
  @quarter_id == earlier.quarter_id
    and @filing == earlier.filing
    and @outcome == earlier.outcome
    and @is_up_to_date(quarter)
    and @stakes.size == earlier.stakes.size
    and every at, stake in @stakes {
      stake.carries_turn_of(earlier.stakes[at], quarter.terms, now)
    }
}

// Works out what each division would pay if the challenge won against the quarter as it is now.
pub fn Challenge.reassess(edit self, quarter: Quarter, now: Moment) {
  require @stakes.size == quarter.bills.size and @outcome is :open
  claim @is_reassessment_of(old self, quarter, now)
  claim if (old self).is_up_to_date(quarter) { identical(self, old self) }

  increases = quarter.increases_with(@filing.proposal)
  @can_win = increases is not none
  @disputed = @filing.proposal.disputed_in(quarter.sheet)
  @stakes = @stakes_for(increases, quarter, now)
}

fn Challenge.stakes_for(self, increases: List<Int>?, quarter: Quarter, now: Moment) -> List<Stake> {
  List.filled_by(@stakes.size, at => {
    increase = if increases is some(cents) { cents[at] } else { 0 }
    @stakes[at].reassessed(increase, quarter.bills[at].unheard, quarter.terms, now)
  })
}

// Ends the turn of the division at this position. Any division that would pay more may respond,
// even if the increase isn't material or its time is up. `seen` is the increase that it's
// responding to.
pub fn Challenge.respond(edit self, at: Int, seen: Int) {
  require 0 <= at < @stakes.size
  spec increase = (old @stakes)[at].increase

  claim succeeds == ((old @outcome) is :open and increase > 0 and seen == increase)

  // A response ends that division's turn, and changes nothing else.
  claim if succeeds and (old @stakes)[at].turn is some(turn) {
    @stakes[at] == Stake {
      ..(old @stakes)[at],
      turn: Turn { increase, ends_at: turn.ends_at, has_response: true },
    }
  } else {
    @stakes[at] == (old @stakes)[at]
  }

  claim identical(self, Challenge { ..old self, stakes: @stakes })
  claim @stakes.size == (old @stakes).size
    and every other in 0..@stakes.size { other == at or @stakes[other] == (old @stakes)[other] }

  @check_open()
  if @stakes[at].increase <= 0 {
    fail error.conflict("The division wouldn't pay more if this won.", code: "not_hurt")
  }

  if seen != @stakes[at].increase {
    fail error.conflict("The division's increase isn't that amount now.", code: "amount_changed")
  }

  @stakes[at] = @stakes[at].responded()
}

fn Challenge.check_open(self) {
  if @outcome is not :open {
    fail error.conflict("The challenge has been decided or withdrawn.", code: "challenge_ended")
  }
}

// This isn't a decision, and moves no bill, so it waits for nobody.
pub fn Challenge.withdraw(edit self, withdrawal: Withdrawal) {
  claim succeeds == ((old @outcome) is :open)
  claim if succeeds {
    identical(self, Challenge { ..old self, outcome: :withdrawn(withdrawal) })
  }

  @check_open()
  @outcome = :withdrawn(withdrawal)
}

pub fn Challenge.granted_quantity(self) -> Quantity? {
  if @outcome is :ruled(ruling) { ruling.granted } else { none }
}
