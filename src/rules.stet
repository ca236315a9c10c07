// The rules that every change has to pass, whichever route made it. `State.rules` lists them, and
// if one is broken, nothing is saved. Routes refuse bad requests themselves, so only the quotas,
// which have messages, are meant to be reached.
part of state

fn State.is_chief(self, user_id: Str, corporation_id: Str) -> Bool {
  @corporations.get(corporation_id) is some(corporation) and corporation.chief.id == user_id
}

fn State.is_controller(self, user_id: Str, corporation_id: Str, division: Str) -> Bool {
  @corporations.get(corporation_id) is some(corporation)
    and corporation.controllers.get(division) is some(controller)
    and controller.id == user_id
}

fn State.is_challenger(self, user_id: Str, challenge: Challenge) -> Bool {
  quarter = @quarters.get(challenge.quarter_id) else return false
  match challenge.filing.division {
    some(division) => @is_controller(user_id, quarter.corporation_id, division)
    none => @is_chief(user_id, quarter.corporation_id)
  }
}

// ## Outsiders

fn State.holds_post(self, user_id: Str, corporation_id: Str) -> Bool {
  @corporations.get(corporation_id) is some(corporation)
    and (corporation.chief.id == user_id
      or corporation.controllers.any((_, it) => it.id == user_id))
}

fn State.holds_post_for_quarter(self, user_id: Str, quarter_id: Str) -> Bool {
  @quarters.get(quarter_id) is some(quarter) and @holds_post(user_id, quarter.corporation_id)
}

// The other rules are each about some fields, so this is the one that covers a new field. The rules
// on corporations and on responses cover their whole rows already.
fn outsiders_change_nothing(before: State, after: State, tx: Tx) -> Bool {
  quarters_kept = after.quarters.all_changes(before.quarters, (_, was, now) => {
    now is some(quarter)
      and (was is none or was?.corporation_id == quarter.corporation_id)
      and before.holds_post(tx.user_id, quarter.corporation_id)
  })

  challenges_kept = after.challenges.all_changes(before.challenges, (_, was, now) => {
    now is some(challenge)
      and (was is none or was?.quarter_id == challenge.quarter_id)
      and before.holds_post_for_quarter(tx.user_id, challenge.quarter_id)
  })

  quarters_kept and challenges_kept
}

// ## Corporations

fn chief_changes_corporation(before: State, after: State, tx: Tx) -> Bool {
  after.corporations.all_changes(before.corporations, (_, was, now) => {
    match (was, now) {
      (some(earlier), some(_)) => earlier.chief.id == tx.user_id
      (none, some(founded)) => founded.chief.id == tx.user_id and founded.founder_id == tx.user_id
      (_, none) => false
    }
  })
}

fn roles_stay_apart(before: State, after: State) -> Bool {
  after.corporations.all_changes(before.corporations, (_, _, now) => {
    now is some(it) and it.controllers.all((_, controller) => controller.id != it.chief.id)
  })
}

// ## Quarters

fn chief_publishes(before: State, after: State, tx: Tx) -> Bool {
  after.quarters.all_changes(before.quarters, (_, was, now) => {
    now is some(it) and (was is not none or before.is_chief(tx.user_id, it.corporation_id))
  })
}

fn names_stay_apart(before: State, after: State) -> Bool {
  after.quarters.all_new_values(before.quarters, name_key, key => {
    after.quarters.count_by(it => it.name, key) <= 1
  })
}

fn controller_accepts(before: State, after: State, tx: Tx) -> Bool {
  after.quarters.all_changes(before.quarters, (_, was, now) => {
    quarter = now else return true
    every at, bill in quarter.bills {
      earlier = was?.bills.get(at)?.acceptance
      bill.acceptance == earlier
        or has_lapsed(earlier, bill, tx.now)
        or (is_signed(bill, tx.user_id, tx.now)
          and before.is_controller(tx.user_id, quarter.corporation_id, bill.division))
    }
  })
}

// Whether an acceptance has just lapsed, because its bill has gone outside its tolerance.
fn has_lapsed(earlier: Acceptance?, bill: Bill, now: Moment) -> Bool {
  earlier is some(it)
    and it.lapsed_at is none
    and (bill.cents - it.cents).abs() > it.tolerance
    and bill.acceptance == Acceptance { ..it, lapsed_at: now }
}

// Whether a bill has just been accepted in this user's name, at the amount that it has.
fn is_signed(bill: Bill, user_id: Str, now: Moment) -> Bool {
  bill.acceptance is some(it)
    and it.by.id == user_id
    and it.at == now
    and it.cents == bill.cents
    and it.lapsed_at is none
}

// ## Challenges

fn challenger_files(before: State, after: State, tx: Tx) -> Bool {
  after.challenges.all_changes(before.challenges, (_, was, now) => {
    challenge = now else return false
    match was {
      some(earlier) => earlier.filing == challenge.filing
      none => before.is_challenger(tx.user_id, challenge) and challenge.filing.by.id == tx.user_id
    }
  })
}

fn controller_responds(before: State, after: State, tx: Tx) -> Bool {
  by_controller = after.answers.all_changes(before.answers, ((challenge_id, division), _, now) => {
    now is some(answers)
      and answers.latest.by.id == tx.user_id
      and before.challenges.get(challenge_id) is some(challenge)
      and before.quarters.get(challenge.quarter_id) is some(quarter)
      and before.is_controller(tx.user_id, quarter.corporation_id, division)
  })

  turns_used_by_controller = after.challenges.all_changes(before.challenges, (_, was, now) => {
    challenge = now else return false
    quarter = after.quarters.get(challenge.quarter_id) else return false
    every at, stake in challenge.stakes {
      stake.turn?.is_answered != true
        or (was is some(earlier) and earlier.stakes[at].turn == stake.turn)
        or before.is_controller(tx.user_id, quarter.corporation_id, quarter.bills[at].division)
    }
  })

  by_controller and turns_used_by_controller
}

// Nobody removes, edits, reorders or makes up another account's response.
fn others_responses_stay(before: State, after: State, tx: Tx) -> Bool {
  after.answers.all_changes(before.answers, (_, was, now) => {
    answers_of_others(now, tx.user_id) == answers_of_others(was, tx.user_id)
  })
}

fn answers_of_others(row: Answers?, user_id: Str) -> List<Answer> {
  answers = row else return []
  (answers.earlier + [answers.latest]).filter(it => it.by.id != user_id)
}

fn challenge_ends_once(before: State, after: State) -> Bool {
  after.challenges.all_old_rows(before.challenges, it => it.outcome is :open)
    and after.answers.all_changes(before.answers, ((challenge_id, _), _, _) => {
      before.challenges.get(challenge_id) is some(challenge) and challenge.outcome is :open
    })
}

fn right_person_ends_challenge(before: State, after: State, tx: Tx) -> Bool {
  after.challenges.all_changes(before.challenges, (_, _, now) => {
    challenge = now else return false
    quarter = after.quarters.get(challenge.quarter_id) else return false
    match challenge.outcome {
      :open => true
      :withdrawn(withdrawal) =>
        withdrawal.by.id == tx.user_id and before.is_challenger(tx.user_id, challenge)
      :ruled(ruling) => ruling.at == tx.now
        and ruling.by.id == tx.user_id
        and before.is_chief(tx.user_id, quarter.corporation_id)
    }
  })
}

// This goes by the challenge as it was saved, which is what the divisions could see.
fn ruling_waits_for_turns(before: State, after: State, tx: Tx) -> Bool {
  after.challenges.all_changes(before.challenges, (_, was, now) => {
    if now?.outcome is not some(:ruled(_)) { return true }
    shown = was else return false
    quarter = before.quarters.get(shown.quarter_id) else return false
    shown.stakes.all(stake => has_had_its_say(stake, quarter, tx.now))
  })
}

fn has_had_its_say(stake: Stake, quarter: Quarter, now: Moment) -> Bool {
  stake.increase <= 0
    or stake.increase < quarter.terms.materiality_cents - stake.unheard
    or (stake.turn is some(turn) and (turn.is_answered or turn.ends_at <= now))
}

fn turns_last_in_full(before: State, after: State, time: Moment) -> Bool {
  after.challenges.all_changes(before.challenges, (_, was, now) => {
    challenge = now else return false
    quarter = before.quarters.get(challenge.quarter_id) else return false
    every at, stake in challenge.stakes {
      stake.turn is none
        or stake.turn?.ends_at == was?.stakes.get(at)?.turn?.ends_at
        or stake.turn?.ends_at == time + 1h * quarter.terms.response_hours
    }
  })
}

// A ruling is measured against the amount that a turn counts for. This ties that amount to what a
// silent division could see while it still had time.
fn silence_counts_as_shown(before: State, after: State, time: Moment) -> Bool {
  after.challenges.all_changes(before.challenges, (_, was, now) => {
    challenge = now else return false
    quarter = before.quarters.get(challenge.quarter_id) else return false
    every at, stake in challenge.stakes {
      counts_as_shown(stake, was?.stakes.get(at) else Stake {}, quarter.terms, time)
    }
  })
}

fn counts_as_shown(stake: Stake, earlier: Stake, terms: Terms, now: Moment) -> Bool {
  turn = stake.turn else return true
  has_begun = turn.ends_at == now + 1h * terms.response_hours and turn.increase <= stake.increase
  is_newly_shown = stake.increase != earlier.increase and now < turn.ends_at
  goes_on = earlier.turn is some(it)
    and turn.ends_at == it.ends_at
    and turn.increase <= it.increase
    and (not is_newly_shown or turn.increase <= stake.increase)
  turn.is_answered or has_begun or goes_on
}

fn is_upheld(challenge: Challenge?) -> Bool {
  challenge?.outcome is some(:ruled(Ruling { verdict: :upheld, .. }))
}

fn is_granted(challenge: Challenge?) -> Bool { challenge?.granted_quantity() is not none }

// A granted quantity's increases are first shown by the ruling, so the rules below go by those.
// This ties them to the turns that the divisions really had.
fn grants_rest_on_past_turns(before: State, after: State) -> Bool {
  after.challenges.all_changes(before.challenges, (_, was, now) => {
    if not is_granted(now) { return true }
    (some(shown), some(ruled)) = (was, now) else return false
    quarter = before.quarters.get(shown.quarter_id) else return false
    is_upheld(now) and keeps_record_of(shown, ruled, quarter.terms.materiality_cents)
  })
}

fn keeps_record_of(shown: Challenge, ruled: Challenge, materiality: Materiality) -> Bool {
  ruled.disputed == shown.disputed
    and ruled.stakes.size == shown.stakes.size
    and every at, stake in ruled.stakes {
      stake.unheard == shown.stakes[at].unheard and match stake.turn {
        some(turn) =>
          turn == shown.stakes[at].turn and stake.increase < i128(turn.increase) + materiality
        none => true
      }
    }
}

fn bills_move_by_rulings(before: State, after: State) -> Bool {
  after.quarters.all_changes(before.quarters, (id, was, now) => {
    later = now else return true
    earlier = was else return later.cost_change == 0 and later.bills.all(it => it.unheard == 0)
    if later.terms != earlier.terms or later.corporation_id != earlier.corporation_id {
      return false
    }

    is_unmoved = later.sheet == earlier.sheet
      and later.cost_change == earlier.cost_change
      and amounts(later) == amounts(earlier)
    is_unmoved or has_upheld_one(before, after, id)
  })
}

fn has_upheld_one(before: State, after: State, quarter_id: Str) -> Bool {
  claim every id: Text {
    if before.challenges.row(id) is some(it)
        and it.quarter_id == quarter_id
        and it.outcome is :open
        and is_upheld(after.challenges.row(id)) {
      result
    }
  }

  were_open = before.challenges.all_with_key(it => it.open_in_quarter, quarter_id).keys()
  were_open.any(id => is_upheld(after.challenges.get(id)))
}

// This looks at what happened to the bills, and not at how the ruling was worked out.
fn bills_move_as_shown(before: State, after: State, time: Moment) -> Bool {
  after.challenges.all_changes(before.challenges, (_, was, now) => {
    if not is_upheld(now) { return true }
    shown = (if is_granted(now) { now } else { was }) else return false
    earlier = before.quarters.get(shown.quarter_id) else return false
    later = after.quarters.get(shown.quarter_id) else return false
    follows_from(shown, earlier, later, time)
  })
}

// A bill's movements are read from the upheld challenges. They'd stop adding up if one were saved
// with other increases than it showed, or if two were upheld for one move of the bills.
fn moves_are_recorded_once(before: State, after: State) -> Bool {
  after.challenges.all_changes(before.challenges, (id, was, now) => {
    if not is_upheld(now) { return true }
    (is_granted(now) or now?.stakes == was?.stakes)
      and after.challenges.all_changes(before.challenges, (other_id, _, other) => {
        other_id == id or not is_upheld(other) or other?.quarter_id != now?.quarter_id
      })
  })
}

fn amounts(quarter: Quarter) -> List<(Cents, Cents)> {
  quarter.bills.map(bill => (bill.cents, bill.unheard))
}

// `challenge` is as the divisions saw it, before the ruling. If it was granted a quantity, it's as
// the ruling left it.
fn follows_from(challenge: Challenge, earlier: Quarter, later: Quarter, now: Moment) -> Bool {
  proposal = challenge.filing.proposal
  does_only(proposal, challenge.granted_quantity(), earlier.sheet, later.sheet)
    and later.cost_change == earlier.cost_change + proposal.cost_change()
    and every at, stake in challenge.stakes {
      rise = later.bills[at].cents - earlier.bills[at].cents
      rise == stake.increase and has_had_its_say(stake, earlier, now)
    }
    and counts_unheard_rises(challenge, earlier, later)
}

// Only a turn clears a division's unheard rise. Without one, it moves with the bill.
fn counts_unheard_rises(challenge: Challenge, earlier: Quarter, later: Quarter) -> Bool {
  every at, bill in later.bills {
    if challenge.stakes[at].turn is none {
      bill.follows_without_turn(earlier.bills[at], earlier.terms.materiality_cents)
    } else {
      bill.unheard == 0
    }
  }
}

// This reads the sheets for itself. If it called `applied_to`, it would share a slip in that.
fn does_only(proposal: Proposal, granted: Quantity?, earlier: Sheet, later: Sheet) -> Bool {
  claim never panics
  claim if (granted is none or proposal is :figure(_))
      and proposal.as_granted(granted).is_carried_out(earlier, later) {
    result
  }

  match proposal {
    :figure(figure) =>
      sets_only(Figure { ..figure, quantity: granted else figure.quantity }, earlier, later)
    :adjustments(adjustments) => granted is none and adds_only(adjustments, earlier, later)
  }
}

fn sets_only(figure: Figure, earlier: Sheet, later: Sheet) -> Bool {
  claim if later.is_revision_of(earlier, figure) { result }

  later.divisions == earlier.divisions
    and later.departments == earlier.departments
    and (later.figures.get(figure.basis)?.get(figure.unit) else 0) == figure.quantity
    and has_other_figures(later, earlier, figure)
    and has_other_figures(earlier, later, figure)
}

// Whether `sheet` has each of the figures in `source`, apart from the disputed one.
fn has_other_figures(sheet: Sheet, source: Sheet, disputed: Figure) -> Bool {
  every basis, by_unit in source.figures {
    every unit, quantity in by_unit {
      (basis == disputed.basis and unit == disputed.unit)
        or (sheet.figures.get(basis)?.get(unit) else 0) == quantity
    }
  }
}

fn adds_only(adjustments: Adjustments, earlier: Sheet, later: Sheet) -> Bool {
  claim never panics
  claim if adjustment.are_added(adjustments, earlier, later) { result }

  later.divisions == earlier.divisions
    and later.departments.size == earlier.departments.size
    and (every at, it in later.departments {
      it.name == earlier.departments[at].name
        and it.basis == earlier.departments[at].basis
        and is_kept_or_listed(:cost(it.name), adjustments, earlier, later)
    })
    and adjustments.all(it => {
      look_up(it.target, later) - look_up(it.target, earlier)
        == adjustments.sum(other => if other.target == it.target { other.change } else { 0 })
    })
    and has_unlisted_figures(later, earlier, adjustments)
    and has_unlisted_figures(earlier, later, adjustments)
}

fn look_up(target: Target, sheet: Sheet) -> Cents {
  claim result == target.stated_in(sheet)

  match target {
    :figure(basis, unit) => sheet.figures.get(basis)?.get(unit) else 0
    :cost(name) => sheet.departments.first_where(it => it.name == name)?.cost_cents else 0
  }
}

fn is_kept_or_listed(target: Target, adjustments: [Adjustment], a: Sheet, b: Sheet) -> Bool {
  look_up(target, a) == look_up(target, b) or adjustments.any(it => it.target == target)
}

// Whether `sheet` has each of the figures in `source`, apart from the adjusted ones.
fn has_unlisted_figures(sheet: Sheet, source: Sheet, adjustments: [Adjustment]) -> Bool {
  every basis, by_unit in source.figures {
    every unit, _ in by_unit {
      is_kept_or_listed(:figure(basis, unit), adjustments, sheet, source)
    }
  }
}

// ## Closing

fn State.is_open(self, quarter_id: Str) -> Bool { @quarters.get(quarter_id)?.status == :open }

fn ended_quarter_is_final(before: State, after: State) -> Bool {
  after.quarters.all_old_rows(before.quarters, quarter => quarter.status is :open)
    and after.challenges.all_changes(before.challenges, (_, _, now) => {
      now is some(challenge) and before.is_open(challenge.quarter_id)
    })
    and after.answers.all_changes(before.answers, ((challenge_id, _), _, _) => {
      before.challenges.get(challenge_id) is some(challenge)
        and before.is_open(challenge.quarter_id)
    })
}

// An earlier start would cut the divisions' review short, and a later one would hold up the close.
fn review_follows_figures(before: State, after: State, time: Moment) -> Bool {
  after.quarters.all_changes(before.quarters, (_, was, now) => {
    quarter = now else return false
    if was is some(earlier) and quarter.sheet == earlier.sheet {
      quarter.figures_set_at == earlier.figures_set_at
    } else {
      quarter.figures_set_at == time
    }
  })
}

fn chief_ends_quarter(before: State, after: State, tx: Tx) -> Bool {
  after.quarters.all_changes(before.quarters, (id, _, now) => {
    quarter = now else return false
    by_chief = before.is_chief(tx.user_id, quarter.corporation_id)
      and quarter.ending is some(ending)
      and ending.by.id == tx.user_id
      and ending.at == tx.now
    match quarter.status {
      :open => true
      :canceled => by_chief
      :closed => by_chief and after.challenges.count_by(it => it.open_in_quarter, id) == 0
    }
  })
}

// ## Quotas

fn guard_quotas(before: State, after: State, edit tx: Tx) {
  tx.guard_rule(
    "a member founds at most 10 corporations",
    after.corporations.count_by(it => it.founder, tx.user_id) <= 10,
    message: "You have founded too many corporations.",
  )

  few_quarters = after.quarters.all_new_values(
    before.quarters,
    it => it.corporation_id,
    id => { after.quarters.count_by(it => it.corporation, id) <= 400 },
  )

  tx.guard_rule(
    "a corporation has at most 400 quarters",
    few_quarters,
    message: "The corporation has too many quarters.",
  )

  // This also keeps one division from holding a quarter open for ever.
  few_challenges = after.challenges.all_new_values(before.challenges, challenger_key, key => {
    after.challenges.count_by(it => it.challenger, key) <= 50
  })

  tx.guard_rule(
    "a division, or the chief, files at most 50 challenges in a quarter",
    few_challenges,
    message: "You have filed too many challenges in this quarter.",
  )

  // Upholding a challenge solves the sheet again for each open one, all in one change. That takes
  // up to 3 ms each, and this allows 150. A plain limit would let some divisions shut out the rest.
  has_room = after.challenges.all_new_values(before.challenges, challenger_key, key => {
    after.challenges.count_by(it => it.open_in_quarter, key.0) <= 50
      or after.challenges.count_by(it => it.open_by_challenger, key) <= 1
  })

  tx.guard_rule(
    "past 50 open challenges, a challenger may have only one",
    has_room,
    message: "The quarter has many open challenges. Withdraw yours, or wait for some rulings.",
  )
}
