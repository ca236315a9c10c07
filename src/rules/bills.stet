// The rules on when the bills move, and by how much.
part of state

// ## Only an upheld challenge moves them

fn bills_move_by_rulings(before: State, after: State) -> Bool {
  after.quarters.all_changes(before.quarters, (id, was, now) => {
    later = now else return true
    earlier = was else return later.cost_change == 0 and later.bills.all(it => it.unheard == 0)
    if later.terms != earlier.terms or later.corporation_id != earlier.corporation_id {
      return false
    }

    is_unmoved = later.sheet == earlier.sheet
      and later.cost_change == earlier.cost_change
      and amounts(later) == amounts(earlier)
    is_unmoved or has_upheld_one(before, after, id)
  })
}

fn amounts(quarter: Quarter) -> List<(Cents, Cents)> {
  quarter.bills.map(bill => (bill.cents, bill.unheard))
}

fn has_upheld_one(before: State, after: State, quarter_id: Str) -> Bool {
  claim every id: Text {
    if before.challenges.row(id) is some(it)
        and it.quarter_id == quarter_id
        and it.outcome is :open
        and is_upheld(after.challenges.row(id)) {
      result
    }
  }

  were_open = before.challenges.all_with_key(it => it.open_in_quarter, quarter_id).keys()
  were_open.any(id => is_upheld(after.challenges.get(id)))
}

// ## It moves them as it showed

// This looks at what happened to the bills, and not at how the ruling was worked out.
fn bills_move_as_shown(before: State, after: State, time: Moment) -> Bool {
  after.challenges.all_changes(before.challenges, (_, was, now) => {
    if not is_upheld(now) { return true }
    shown = (if is_granted(now) { now } else { was }) else return false
    earlier = before.quarters.get(shown.quarter_id) else return false
    later = after.quarters.get(shown.quarter_id) else return false
    quarter_changed_as_shown(shown, earlier, later, time)
  })
}

// Whether the sheet, the costs, the bills and their unheard rises changed just as the challenge
// showed, once its turns were over. `challenge` is as the divisions saw it, before the ruling. If
// it was granted a quantity, it's as the ruling left it.
fn quarter_changed_as_shown(
  challenge: Challenge,
  earlier: Quarter,
  later: Quarter,
  now: Moment,
) -> Bool {
  proposal = challenge.filing.proposal
  sheet_changed_as_proposed(proposal, challenge.granted_quantity(), earlier.sheet, later.sheet)
    and later.cost_change == earlier.cost_change + proposal.cost_change()
    and every at, stake in challenge.stakes {
      rise = later.bills[at].cents - earlier.bills[at].cents
      rise == stake.increase and is_unhurt_or_turn_is_over(stake, earlier, now)
    }
    and counts_unheard_rises(challenge, earlier, later)
}

// Only a turn clears a division's unheard rise. Without one, it moves with the bill.
fn counts_unheard_rises(challenge: Challenge, earlier: Quarter, later: Quarter) -> Bool {
  every at, bill in later.bills {
    if challenge.stakes[at].turn is none {
      bill.follows_without_turn(earlier.bills[at], earlier.terms.materiality_cents)
    } else {
      bill.unheard == 0
    }
  }
}

// ## It records that move

// A bill's movements are read from the upheld challenges. They'd stop adding up if one were saved
// with other increases than it showed, or if two were upheld for one move of the bills.
fn moves_are_recorded_once(before: State, after: State) -> Bool {
  after.challenges.all_changes(before.challenges, (id, was, now) => {
    if not is_upheld(now) { return true }
    (is_granted(now) or now?.stakes == was?.stakes)
      and after.challenges.all_changes(before.challenges, (other_id, _, other) => {
        other_id == id or not is_upheld(other) or other?.quarter_id != now?.quarter_id
      })
  })
}
