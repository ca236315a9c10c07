// A challenge to a quarter's figures or costs, from its filing to its outcome.
part challenge_versions

import error
import server/store
import ./allocation
import ./bill { Bill }
import ./corporation { Code, Person }
import ./proposal { Proposal }
import ./quarter { Quarter, trapped_cost }
import ./sheet { Figure, Quantity, Sheet }
import ./stake { Stake, Turn, is_materially_hurt }

pub type Reason = Text where not it.is_blank() and it.size <= 4_000

// `division` is none if the finance chief filed it.
pub data Filing { proposal: Proposal, division: Code?, by: Person, at: Moment, reason: Reason }

pub type Position = supports | opposes | abstains

// A division's response to a challenge. `increase` is what it stood to pay when it gave it.
pub data Answer { position: Position, reason: Reason, increase: Int, by: Person, at: Moment }

pub type Verdict = upheld | rejected

pub data Ruling {
  verdict: Verdict,
  reason: Reason,
  by: Person,
  at: Moment,
  granted: Quantity? = none,  // what the figure is set to, in place of the quantity that was filed
}

pub data Withdrawal { by: Person, at: Moment }
pub type Outcome = open | ruled(Ruling) | withdrawn(Withdrawal)

pub type Challenge {
  pub readonly quarter_id: Text,
  pub readonly filing: Filing,
  pub readonly disputed: List<Int>,  // what each figure or cost is, unless the challenge wins
  pub readonly stakes: List<Stake>,  // in the order of the quarter's bills

  // Other rulings can leave a challenge that would trap a cost or go out of range. It then can't
  // win, so hurts nobody.
  pub readonly can_win: Bool = true,
  pub readonly outcome: Outcome = :open,
}
  // No challenge has been decided during a division's turn.
  claim if @outcome is :ruled(ruling) {
    every stake in @stakes {
      if stake.turn is some(turn) { turn.is_answered or turn.ends_at <= ruling.at }
    }
  }

  // What was filed is never rewritten.
  claim every method { @quarter_id == old @quarter_id and @filing == old @filing }

// Whether this shows what each division would pay if it won against the quarter as it is now, and
// gives a turn to just those that it would materially hurt.
pub spec fn Challenge.is_up_to_date(self, quarter: Quarter) -> Bool {
  opaque
  proposal = @filing.proposal
  @disputed == proposal.stated_in(quarter.sheet)
    and @stakes.all(stake => stake.is_fair(quarter.terms))
    and proposal.applied_to(quarter.sheet) returns _
    and if proposal.applied_to(quarter.sheet) returns revised {
      if revised is some(sheet) {
        allocation.charges(sheet) returns _
          and if allocation.charges(sheet) returns charges { @shows(charges, quarter.bills) }
      } else {
        @shows(none, quarter.bills)
      }
    }
}

spec fn Challenge.shows(self, charges: List<Int>?, bills: [Bill]) -> Bool {
  @stakes.size == bills.size and @can_win == (charges is not none) and every at, stake in @stakes {
    stake.unheard == bills[at].unheard
      and stake.increase
        == if charges?.get(at) is some(cents) { cents - bills[at].cents } else { 0 }
  }
}

pub fn Challenge.file(quarter_id: Str, quarter: Quarter, filing: Filing) -> Challenge {
  claim if succeeds {
    result.quarter_id == quarter_id and result.filing == filing and result.outcome is :open
  }

  claim if succeeds { filing.proposal.has_no_repeats() }

  // Each division that it would materially hurt gets the whole time to respond.
  claim if succeeds { result.is_up_to_date(quarter) }
  claim if succeeds {
    every stake in result.stakes {
      if stake.turn is some(turn) {
        not turn.is_answered
          and turn.ends_at == filing.at + 1h * quarter.terms.response_hours
          and turn.increase == stake.increase
      }
    }
  }

  if filing.division is some(division) { _ = quarter.position_of(division) }
  filing.proposal.check(quarter.sheet)
  var challenge = Challenge {
    quarter_id,
    filing,
    disputed: [],
    stakes: List.filled(quarter.bills.size, Stake {}),
  }

  challenge.reassess(quarter, filing.at)
  if not challenge.can_win { fail trapped_cost(409) }
  challenge
}

// Whether this is the earlier challenge, worked out again at `now` for a quarter that has changed.
pub spec fn Challenge.is_reassessment_of(
  self,
  earlier: Challenge,
  quarter: Quarter,
  now: Moment,
) -> Bool {
  opaque
  @quarter_id == earlier.quarter_id
    and @filing == earlier.filing
    and @outcome == earlier.outcome
    and @is_up_to_date(quarter)
    and @stakes.size == earlier.stakes.size
    and every at, stake in @stakes {
      stake.carries_turn_of(earlier.stakes[at], quarter.terms, now)
    }
}

// Works out what each division would pay if the challenge won against the quarter as it is now.
pub fn Challenge.reassess(edit self, quarter: Quarter, now: Moment) {
  require @stakes.size == quarter.bills.size and @outcome is :open
  claim @is_reassessment_of(old self, quarter, now)
  claim if (old self).is_up_to_date(quarter) { identical(self, old self) }

  increases = quarter.increases_with(@filing.proposal)
  @can_win = increases is not none
  @disputed = @filing.proposal.disputed_in(quarter.sheet)
  @stakes = @stakes_for(increases, quarter, now)
}

fn Challenge.stakes_for(self, increases: List<Int>?, quarter: Quarter, now: Moment) -> List<Stake> {
  List.filled_by(@stakes.size, at => {
    increase = if increases is some(cents) { cents[at] } else { 0 }
    @stakes[at].reassessed(increase, quarter.bills[at].unheard, quarter.terms, now)
  })
}

// Ends the turn of the division at this position. Any division that would pay more may respond,
// even if the increase isn't material or its time is up. `seen` is the increase that it's
// responding to.
pub fn Challenge.respond(edit self, at: Int, seen: Int) {
  require 0 <= at < @stakes.size
  spec increase = (old @stakes)[at].increase

  claim succeeds == ((old @outcome) is :open and increase > 0 and seen == increase)

  // A response ends that division's turn, and changes nothing else.
  claim if succeeds and (old @stakes)[at].turn is some(turn) {
    @stakes[at] == Stake {
      ..(old @stakes)[at],
      turn: Turn { increase, ends_at: turn.ends_at, is_answered: true },
    }
  } else {
    @stakes[at] == (old @stakes)[at]
  }

  claim identical(self, Challenge { ..old self, stakes: @stakes })
  claim @stakes.size == (old @stakes).size
    and every other in 0..@stakes.size { other == at or @stakes[other] == (old @stakes)[other] }

  @check_open()
  if @stakes[at].increase <= 0 {
    fail error.conflict("The division wouldn't pay more if this won.", code: "not_hurt")
  }

  if seen != @stakes[at].increase {
    fail error.conflict("The division's increase isn't that amount now.", code: "amount_changed")
  }

  @stakes[at] = @stakes[at].answered()
}

fn Challenge.check_open(self) {
  if @outcome is not :open {
    fail error.conflict("The challenge has been decided or withdrawn.", code: "challenge_ended")
  }
}

// This isn't a decision, and moves no bill, so it waits for nobody.
pub fn Challenge.withdraw(edit self, withdrawal: Withdrawal) {
  claim succeeds == ((old @outcome) is :open)
  claim if succeeds {
    identical(self, Challenge { ..old self, outcome: :withdrawn(withdrawal) })
  }

  @check_open()
  @outcome = :withdrawn(withdrawal)
}

// Whether the division had been told of an increase about this large, and had either responded or
// let its time run out.
spec fn has_had_turn(stake: Stake, increase: Int, materiality: Int, now: Moment) -> Bool {
  stake.turn is some(turn)
    and increase < turn.increase + materiality
    and (turn.is_answered or turn.ends_at <= now)
}

// Whether each division that these increases would materially hurt has had its turn.
spec fn Challenge.has_heard_all(self, increases: [Int], quarter: Quarter, now: Moment) -> Bool {
  materiality = quarter.terms.materiality_cents
  increases.size == @stakes.size
    and increases.size == quarter.bills.size
    and every at, increase in increases {
      if is_materially_hurt(increase, quarter.bills[at].unheard, materiality) {
        has_had_turn(@stakes[at], increase, materiality, now)
      }
    }
}

// If it's upheld, the quarter's other open challenges have to be reassessed, as `save_ruling` does.
pub fn Challenge.decide(edit self, edit quarter: Quarter, ruling: Ruling) {
  require @stakes.size == quarter.bills.size

  // Time stops in the year 20237, and a turn would have no length.
  require ruling.at < ruling.at + 1h
  spec materiality = (old quarter).terms.materiality_cents
  spec upheld = (old @filing).proposal.as_granted(ruling.granted)
  spec is_allowed = (old @outcome) is :open
    and (ruling.verdict is :rejected or (old @can_win and (old quarter).status is :open))
    and every stake in old @stakes {
      if stake.turn is some(turn) { turn.is_answered or turn.ends_at <= ruling.at }
    }

  // Whichever way it goes, every division that it would materially hurt has had its turn.
  claim if succeeds and (old quarter).increases_with((old @filing).proposal) returns shown {
    if shown is some(increases) { (old self).has_heard_all(increases, old quarter, ruling.at) }
  }

  // No ruling materially raises the bill of a division that hadn't had its turn.
  claim if succeeds {
    every at, bill in quarter.bills {
      rise = bill.cents - (old quarter).bills[at].cents
      if is_materially_hurt(rise, (old quarter).bills[at].unheard, materiality) {
        has_had_turn((old @stakes)[at], rise, materiality, ruling.at)
      }
    }
  }

  // It's allowed as soon as the turns are over, unless it would make a change that can't be made.
  claim if (old self).is_up_to_date(old quarter) and ruling.granted is none {
    succeeds == is_allowed
  }

  // So is a new quantity for its figure, if those that it would materially hurt have been heard.
  claim if (old self).is_up_to_date(old quarter)
      and ruling.granted is not none
      and (old quarter).increases_with(upheld) returns found {
    succeeds
      == (is_allowed
        and ruling.verdict is :upheld
        and upheld is :figure(figure)
        and figure.quantity != (old quarter).sheet.stated(figure.basis, figure.unit)
        and found is some(increases)
        and (old self).has_heard_all(increases, old quarter, ruling.at))
  }

  claim if succeeds and ruling.granted is not none {
    ruling.verdict is :upheld and @filing.proposal is :figure(_)
  }

  claim if succeeds { @outcome == :ruled(ruling) }
  claim if fails or ruling.verdict is :rejected { identical(quarter, old quarter) }

  // Upholding makes every change that was proposed or granted, and no other.
  claim if succeeds and ruling.verdict is :upheld {
    upheld.is_carried_out((old quarter).sheet, quarter.sheet)
      and quarter.cost_change == (old quarter).cost_change + @filing.proposal.cost_change()
  }

  // The review begins again just if that's a change.
  claim quarter.figures_set_at
    == if quarter.sheet == (old quarter).sheet { (old quarter).figures_set_at } else { ruling.at }

  // Upheld adjustments always are one, even if no bill moves.
  claim if succeeds
      and ruling.verdict is :upheld
      and @filing.proposal is :adjustments(_)
      and @filing.proposal.has_no_repeats() {
    quarter.figures_set_at == ruling.at
  }

  // It keeps what it showed, apart from the stakes of a granted quantity.
  claim @stakes.size == (old @stakes).size
  claim if (old self).is_up_to_date(old quarter) {
    identical(self, Challenge { ..old self, outcome: @outcome, stakes: @stakes })
      and if fails or ruling.granted is none { @stakes == old @stakes }
  }

  // Those have no turn but one that was had already.
  claim if (old self).is_up_to_date(old quarter) {
    every at, stake in @stakes {
      stake.is_fair(quarter.terms)
        and stake.unheard == (old @stakes)[at].unheard
        and (stake.turn is none or stake.turn == (old @stakes)[at].turn)
    }
  }

  // It ends nobody's turn.
  claim every at, stake in @stakes {
    stake.carries_turn_of((old @stakes)[at], quarter.terms, ruling.at)
  }

  // The bills move by just what the challenge shows.
  claim if succeeds and ruling.verdict is :upheld and (old self).is_up_to_date(old quarter) {
    every at, stake in @stakes {
      quarter.bills[at].cents - (old quarter).bills[at].cents == stake.increase
    }
  }

  // A turn clears a division's unheard rise, and anyone else's moves with their bill.
  claim if succeeds and ruling.verdict is :upheld and (old self).is_up_to_date(old quarter) {
    every at, stake in @stakes {
      if stake.turn is none {
        quarter.bills[at].follows_without_turn((old quarter).bills[at], materiality)
      } else {
        quarter.bills[at].unheard == 0
      }
    }
  }

  // No ruling ends an acceptance that's still within its tolerance.
  claim every at, bill in quarter.bills { bill.honors((old quarter).bills[at], ruling.at) }

  // If the whole leaves a bill as it was, its division had no turn, and its acceptance stands.
  claim if succeeds and ruling.verdict is :upheld {
    every at, bill in quarter.bills {
      if bill.cents == (old quarter).bills[at].cents {
        @stakes[at].turn is none and bill.acceptance == (old quarter).bills[at].acceptance
      }
    }
  }

  granted = @figure_granted_by(ruling)
  @check_open()

  // The stakes should be up to date. If they weren't, this would begin the turns that were missed.
  @reassess(quarter, ruling.at)
  if @stakes.any(stake => stake.is_awaited(ruling.at)) {
    fail error.conflict("A division that it would hurt hasn't had its turn.", code: "turns_pending")
  }

  if granted is some(figure) {
    stakes = @stakes_if_granted(figure, quarter, ruling.at)
    quarter.revise(:figure(figure), ruling.at)
    @stakes = stakes
  } else if ruling.verdict is :upheld {
    quarter.revise(@filing.proposal, ruling.at)
  }

  @outcome = :ruled(ruling)
}

// Returns none if the ruling has no quantity, and fails with 400 if it shouldn't have one. The
// field is named as in a request.
fn Challenge.figure_granted_by(self, ruling: Ruling) -> Figure? {
  quantity = try ruling.granted
  if ruling.verdict is :upheld and @filing.proposal is :figure(filed) {
    return Figure { ..filed, quantity }
  }

  fail error.with_field(error.bad_request("is only for upholding a figure challenge"), "quantity")
}

// Returns what the figure would do to each division, or fails with 409 if it can't be granted. The
// challenge's own turns are over by now.
fn Challenge.stakes_if_granted(self, figure: Figure, quarter: Quarter, now: Moment) -> List<Stake> {
  quarter.check_open()
  if not @can_win { fail trapped_cost(409) }
  quarter.sheet.check_differs(figure)
  increases = quarter.increases_with(:figure(figure)) else fail trapped_cost(409)

  // There's no second round of responses, so a quantity that would begin a turn is refused.
  stakes = @stakes_for(increases, quarter, now)
  if stakes.any(stake => stake.is_awaited(now)) {
    fail error.conflict(
      "A division hasn't had a turn on what that quantity would cost it. File it as a challenge.",
      code: "turn_needed",
    )
  }

  stakes
}

pub fn Challenge.granted_quantity(self) -> Quantity? {
  if @outcome is :ruled(ruling) { ruling.granted } else { none }
}
