// A division's bill for one quarter, and its controller's acceptance of it.
import error
import server/store
import ./corporation { Code, Person }
import ./sheet { Cents }

// `cents` is the bill as it was accepted. Once an acceptance has lapsed, it never stands again.
pub data Acceptance { by: Person, at: Moment, cents: Cents, tolerance: Cents, lapsed_at: Moment? }

pub type Bill {
  pub readonly division: Code,
  pub readonly cents: Cents,
  pub readonly acceptance: Acceptance? = none,  // the latest
}
  // An acceptance stands only while the bill stays within its tolerance.
  claim if @acceptance is some(it) and it.lapsed_at is none {
    it.cents - it.tolerance <= @cents <= it.cents + it.tolerance
  }

pub Bill is store.Row

pub fn Bill.new(division: Code, cents: Cents) -> Bill { Bill { division, cents } }

pub fn Bill.is_accepted(self) -> Bool {
  claim if result {
    @acceptance is some(it) and (@cents - it.cents).abs() <= it.tolerance
  }

  @acceptance is some(it) and it.lapsed_at is none
}

// `seen` is the amount that the controller means to accept, so that nobody accepts a bill that
// changed while they were reading it.
pub fn Bill.accept(edit self, by: Person, seen: Cents, tolerance: Cents, now: Moment) {
  claim succeeds == (seen == old @cents)
  claim @division == old @division and @cents == old @cents
  claim if succeeds { @is_accepted() }
  claim if succeeds {
    @acceptance == Acceptance { by, at: now, cents: seen, tolerance, lapsed_at: none }
  }

  if seen != @cents {
    fail error.conflict("The bill isn't for that amount now.", code: "amount_changed")
  }

  @acceptance = Acceptance { by, at: now, cents: seen, tolerance, lapsed_at: none }
}

// Whether the earlier bill's acceptance is still here word for word, except that it lapsed at `now`
// if the bill has gone outside its tolerance.
pub spec fn Bill.honors(self, earlier: Bill, now: Moment) -> Bool {
  if earlier.acceptance is some(it)
      and it.lapsed_at is none
      and (@cents - it.cents).abs() > it.tolerance {
    @acceptance == Acceptance { ..it, lapsed_at: now }
  } else {
    @acceptance == earlier.acceptance
  }
}

pub fn Bill.reprice(edit self, cents: Cents, now: Moment) {
  claim @division == old @division and @cents == cents

  // An acceptance lapses only if it has to, and a lapsed one doesn't come back.
  claim @is_accepted()
    == ((old self).is_accepted()
      and (old @acceptance) is some(it)
      and it.cents - it.tolerance <= cents <= it.cents + it.tolerance)

  // What the controller stated is never rewritten.
  claim @honors(old self, now)

  @cents = cents
  if edit @acceptance is some(it)
      and it.lapsed_at is none
      and (cents - it.cents).abs() > it.tolerance {
    it.lapsed_at = now
  }
}
