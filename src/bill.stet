// A division's bill for one quarter, and its controller's acceptance of it.
import error
import server/store
import ./corporation { Code, Person }
import ./quarter { Materiality, Terms }
import ./sheet { Cents }

// `cents` is the bill as it was accepted. Once an acceptance has lapsed, it never stands again.
pub data Acceptance { by: Person, at: Moment, cents: Cents, tolerance: Cents, lapsed_at: Moment? }

pub type Bill {
  pub readonly division: Code,
  pub readonly cents: Cents,
  pub readonly acceptance: Acceptance? = none,  // the latest

  // Its *unheard rise*: how far it stands above the lowest that it has been since it was published,
  // or since the last upheld challenge on which the division had a turn.
  pub readonly unheard: Cents = 0,
}
  // An acceptance stands only while the bill stays within its tolerance.
  claim if @acceptance is some(it) and it.lapsed_at is none {
    it.cents - it.tolerance <= @cents <= it.cents + it.tolerance
  }

pub Bill is store.Row

pub fn Bill.new(division: Code, cents: Cents) -> Bill { Bill { division, cents } }

pub fn Bill.is_accepted(self) -> Bool {
  claim if result {
    @acceptance is some(it) and (@cents - it.cents).abs() <= it.tolerance
  }

  @acceptance is some(it) and it.lapsed_at is none
}

// `seen` is the amount that the controller means to accept, so that nobody accepts a bill that
// changed while they were reading it.
pub fn Bill.accept(edit self, by: Person, seen: Cents, tolerance: Cents, now: Moment) {
  claim succeeds == (seen == old @cents)
  claim @division == old @division and @cents == old @cents
  claim if succeeds {
    @acceptance == Acceptance { by, at: now, cents: seen, tolerance, lapsed_at: none }
  }

  if seen != @cents {
    fail error.conflict("The bill isn't for that amount now.", code: "amount_changed")
  }

  @acceptance = Acceptance { by, at: now, cents: seen, tolerance, lapsed_at: none }
}

// Whether the earlier bill's acceptance is still here word for word, except that it lapsed at `now`
// if the bill has gone outside its tolerance.
pub spec fn Bill.honors(self, earlier: Bill, now: Moment) -> Bool {
  if earlier.acceptance is some(it)
      and it.lapsed_at is none
      and (@cents - it.cents).abs() > it.tolerance {
    @acceptance == Acceptance { ..it, lapsed_at: now }
  } else {
    @acceptance == earlier.acceptance
  }
}

// Whether the earlier bill's unheard rise has moved with the bill, or else has become material and
// so has been heard.
pub spec fn Bill.carries_rise_of(self, earlier: Bill, terms: Terms) -> Bool {
  lowest = min(earlier.cents - earlier.unheard, @cents)
  is_heard = @cents > earlier.cents and @cents - lowest >= terms.materiality_cents
  @unheard == if is_heard { 0 } else { @cents - lowest }
}

// This follows a ruling, so a division that it materially hurts has had its turn.
pub fn Bill.reprice(edit self, cents: Cents, terms: Terms, now: Moment) {
  claim @division == old @division and @cents == cents
  claim @carries_rise_of(old self, terms)

  // An acceptance lapses only if it has to, and a lapsed one doesn't come back.
  claim @is_accepted()
    == ((old self).is_accepted()
      and (old @acceptance) is some(it)
      and it.cents - it.tolerance <= cents <= it.cents + it.tolerance)

  // What the controller stated is never rewritten.
  claim @honors(old self, now)

  increase = cents - @cents
  @unheard = if terms.is_material(increase, @unheard) { 0 } else { max(@unheard + increase, 0) }
  @cents = cents
  if edit @acceptance is some(it)
      and it.lapsed_at is none
      and (cents - it.cents).abs() > it.tolerance {
    it.lapsed_at = now
  }
}

// Whether the earlier bill may become this one with no turn for its division. rules/bills.stet
// holds every change to that.
pub fn Bill.follows_without_turn(self, earlier: Bill, materiality: Materiality) -> Bool {
  rise = @cents - earlier.cents
  @unheard == max(earlier.unheard + rise, 0) and (rise <= 0 or @unheard < materiality)
}

// However many changes a bill goes through without a turn, it rises by less than the materiality.
pub proof fn unheard_rises_stay_small(history: [Bill], materiality: Materiality) {
  require not history.is_empty()
  require every at in 1..history.size {
    history[at].follows_without_turn(history[at - 1], materiality)
  }

  spec last = history[history.size - 1]
  claim last.cents - history[0].cents < materiality
  claim last.cents - history[0].cents <= last.unheard

  if history.size > 1 {
    unheard_rises_stay_small(history[..history.size - 1], materiality)
  }
}
