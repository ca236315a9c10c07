// The chief's ruling on a challenge: what it promises, how it's made, and the terms of its claims.
part of challenge

// If it's upheld, the quarter's other open challenges have to be reassessed, as `save_ruling` does.
pub fn Challenge.decide(edit self, edit quarter: Quarter, ruling: Ruling) {
  require @stakes.size == quarter.bills.size

  // Time stops in the year 20237, and a turn would have no length.
  require ruling.at < ruling.at + 1h
  spec shown = old self
  spec earlier = old quarter
  spec upheld = shown.filing.proposal.as_granted(ruling.granted)

  // Each open challenge is saved up to date (invariants.stet), but older data may not have been.
  spec is_current = shown.is_up_to_date(earlier)

  // WHEN IT'S ALLOWED. It waits for nothing but the turns, and only an upheld figure is granted a
  // quantity.
  claim if is_current and ruling.granted is none { succeeds == shown.is_ready_for(ruling, earlier) }
  claim if is_current
      and ruling.granted is not none
      and earlier.increases_with(upheld) returns found {
    succeeds == (shown.is_ready_for(ruling, earlier) and shown.can_grant(ruling, found, earlier))
  }

  claim if succeeds and ruling.granted is not none {
    ruling.verdict is :upheld and @filing.proposal is :figure(_)
  }

  // THE TURNS. Each division has had its turn if the challenge as filed would materially hurt it,
  // whatever the verdict, or if the ruling does. Nobody's turn is cut short.
  claim if succeeds and earlier.increases_with(shown.filing.proposal) returns found {
    if found is some(increases) { shown.has_heard_all(increases, earlier, ruling.at) }
  }

  claim if succeeds { shown.has_heard_all_who_pay(earlier, quarter, ruling.at) }
  claim every at, stake in @stakes {
    stake.carries_turn_of(shown.stakes[at], earlier.terms, ruling.at)
  }

  // THE RECORD. The challenge gains its ruling, and keeps what it showed.
  claim if succeeds { @outcome == :ruled(ruling) }
  claim @stakes.size == shown.stakes.size
  claim if is_current { @keeps_all_but_increases_of(shown, earlier.terms) }
  claim if is_current and (fails or ruling.granted is none) { @stakes == shown.stakes }

  // THE SHEET. Only upholding changes the quarter. It makes every change that was proposed or
  // granted, and no other.
  claim if fails or ruling.verdict is :rejected { identical(quarter, earlier) }
  claim if succeeds and ruling.verdict is :upheld {
    upheld.is_carried_out(earlier.sheet, quarter.sheet)
      and quarter.cost_change == earlier.cost_change + @filing.proposal.cost_change()
  }

  // THE REVIEW. It begins again just if the sheet changes, as it always does with adjustments.
  claim quarter.figures_set_at
    == if quarter.sheet == earlier.sheet { earlier.figures_set_at } else { ruling.at }
  claim if succeeds and ruling.verdict is :upheld and upheld is :adjustments(_) {
    if upheld.has_no_repeats() { quarter.figures_set_at == ruling.at }
  }

  // THE BILLS. They move by just what the challenge shows, and no acceptance ends while it's
  // within its tolerance.
  claim if succeeds and ruling.verdict is :upheld and is_current {
    @has_moved_bills(earlier, quarter)
  }

  claim if succeeds and ruling.verdict is :upheld { @spares_unmoved_bills(earlier, quarter) }
  claim every at, bill in quarter.bills { bill.honors(earlier.bills[at], ruling.at) }

  granted = @figure_granted_by(ruling)
  @check_open()

  // The stakes should be up to date. If they weren't, this would begin the turns that were missed.
  @reassess(quarter, ruling.at)
  if @stakes.any(stake => stake.is_awaited(ruling.at)) {
    fail error.conflict("A division that it would hurt hasn't had its turn.", code: "turns_pending")
  }

  if granted is some(figure) {
    stakes = @stakes_if_granted(figure, quarter, ruling.at)
    quarter.revise(:figure(figure), ruling.at)
    @stakes = stakes
  } else if ruling.verdict is :upheld {
    quarter.revise(@filing.proposal, ruling.at)
  }

  @outcome = :ruled(ruling)
}

// Returns none if the ruling has no quantity, and fails with 400 if it shouldn't have one. The
// field is named as in a request.
fn Challenge.figure_granted_by(self, ruling: Ruling) -> Figure? {
  quantity = try ruling.granted
  if ruling.verdict is :upheld and @filing.proposal is :figure(filed) {
    return Figure { ..filed, quantity }
  }

  fail error.with_field(error.bad_request("is only for upholding a figure challenge"), "quantity")
}

// Returns what the figure would do to each division, or fails with 409 if it can't be granted. The
// challenge's own turns are over by now.
fn Challenge.stakes_if_granted(self, figure: Figure, quarter: Quarter, now: Moment) -> List<Stake> {
  quarter.check_open()
  if not @can_win { fail trapped_cost(409) }
  quarter.sheet.check_differs(figure)
  increases = quarter.increases_with(:figure(figure)) else fail trapped_cost(409)

  // There's no second round of responses, so a quantity that would begin a turn is refused.
  stakes = @stakes_for(increases, quarter, now)
  if stakes.any(stake => stake.is_awaited(now)) {
    fail error.conflict(
      "A division hasn't had a turn on what that quantity would cost it. File it as a challenge.",
      code: "turn_needed",
    )
  }

  stakes
}

// ## The terms of the claims
// These are never run, and share no code with the ruling that they judge.

// Whether it's open, its turns are over, and this verdict makes no change that can't be made.
spec fn Challenge.is_ready_for(self, ruling: Ruling, quarter: Quarter) -> Bool {
  @outcome is :open
    and (ruling.verdict is :rejected or (@can_win and quarter.status is :open))
    and every stake in @stakes {
      if stake.turn is some(turn) { turn.has_response or turn.ends_at <= ruling.at }
    }
}

// Whether the ruling upholds a figure at a new quantity, and those that it would materially hurt
// have been heard. `found` is what that would cost each division, or none if it would trap a cost.
spec fn Challenge.can_grant(self, ruling: Ruling, found: List<Int>?, quarter: Quarter) -> Bool {
  ruling.verdict is :upheld
    and @filing.proposal.as_granted(ruling.granted) is :figure(figure)
    and figure.quantity != quarter.sheet.stated(figure.basis, figure.unit)
    and found is some(increases)
    and @has_heard_all(increases, quarter, ruling.at)
}

// Whether the division had been told of an increase about this large, and had either responded or
// let its time run out.
spec fn has_had_turn(stake: Stake, increase: Int, materiality: Int, now: Moment) -> Bool {
  stake.turn is some(turn)
    and increase < turn.increase + materiality
    and (turn.has_response or turn.ends_at <= now)
}

// Whether each division that these increases would materially hurt has had its turn.
spec fn Challenge.has_heard_all(self, increases: [Int], quarter: Quarter, now: Moment) -> Bool {
  materiality = quarter.terms.materiality_cents
  increases.size == @stakes.size
    and increases.size == quarter.bills.size
    and every at, increase in increases {
      if is_materially_hurt(increase, quarter.bills[at].unheard, materiality) {
        has_had_turn(@stakes[at], increase, materiality, now)
      }
    }
}

// The same, for the rises that the bills really had.
spec fn Challenge.has_heard_all_who_pay(
  self,
  earlier: Quarter,
  later: Quarter,
  now: Moment,
) -> Bool {
  materiality = earlier.terms.materiality_cents
  every at, bill in later.bills {
    rise = bill.cents - earlier.bills[at].cents
    if is_materially_hurt(rise, earlier.bills[at].unheard, materiality) {
      has_had_turn(@stakes[at], rise, materiality, now)
    }
  }
}

// Whether this is the challenge that was shown, apart from its outcome and its increases. The
// turns fit those increases, and there's none but one that was had already.
spec fn Challenge.keeps_all_but_increases_of(self, shown: Challenge, terms: Terms) -> Bool {
  identical(self, Challenge { ..shown, outcome: @outcome, stakes: @stakes })
    and every at, stake in @stakes {
      stake.is_fair(terms)
        and stake.unheard == shown.stakes[at].unheard
        and (stake.turn is none or stake.turn == shown.stakes[at].turn)
    }
}

// Whether each bill has moved by its division's increase. A turn clears a division's unheard rise,
// and anyone else's moves with their bill.
spec fn Challenge.has_moved_bills(self, earlier: Quarter, later: Quarter) -> Bool {
  (every at, stake in @stakes {
    later.bills[at].cents - earlier.bills[at].cents == stake.increase
  })
    and every at, stake in @stakes {
      if stake.turn is none {
        later.bills[at].follows_without_turn(earlier.bills[at], earlier.terms.materiality_cents)
      } else {
        later.bills[at].unheard == 0
      }
    }
}

// Whether each division whose bill is as it was had no turn, and has the acceptance that it had.
spec fn Challenge.spares_unmoved_bills(self, earlier: Quarter, later: Quarter) -> Bool {
  every at, bill in later.bills {
    if bill.cents == earlier.bills[at].cents {
      @stakes[at].turn is none and bill.acceptance == earlier.bills[at].acceptance
    }
  }
}
