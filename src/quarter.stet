// A quarter: its costs and figures, and the bills that follow from them.
import error
import server/store
import ./adjustment
import ./allocation
import ./bill { Acceptance, Bill }
import ./corporation { Person, Title }
import ./proposal { Proposal }
import ./shares
import ./sheet { Cents, Sheet }

pub type Materiality = Cents where it >= 1
pub type ResponseHours = Int where 1 <= it <= 90 * 24

// What the chief sets when publishing a quarter. It never changes afterward.
pub data Terms {
  name: Title,
  materiality_cents: Materiality,  // The smallest rise that materially hurts a division.
  response_hours: ResponseHours,   // How long a division has to respond.
}

// Whether an increase materially hurts a division whose bill has this unheard rise.
pub fn Terms.is_material(self, increase: Int, unheard: Cents) -> Bool {
  increase > 0 and increase >= @materiality_cents - unheard
}

pub type Status = open | closed | canceled
pub data Ending { by: Person, at: Moment }

pub type Quarter {
  pub readonly corporation_id: Text,
  pub readonly terms: Terms,
  pub readonly sheet: Sheet,
  pub readonly bills: List<Bill>,  // in the order of the sheet's divisions
  pub readonly published_at: Moment,
  pub readonly figures_set_at: Moment,  // when the sheet last changed
  pub readonly status: Status = :open,
  pub readonly ending: Ending? = none,
  pub readonly cost_change: Int = 0,  // what upheld challenges have added to the costs, in cents
}
  claim @bills.size == @sheet.divisions.size

  // The divisions' charges equal the departments' own costs to the cent.
  claim @bills.sum(bill => bill.cents) == @sheet.departments.sum(it => it.cost_cents)

  // Those costs are the ones that were published, plus the upheld changes.
  claim every method {
    @sheet.total_costs() - @cost_change == (old @sheet).total_costs() - old @cost_change
      and @terms == old @terms
      and @corporation_id == old @corporation_id
  }

  // The bills stay in step with the sheet.
  claim every method {
    if (old self).follows_sheet() { @follows_sheet() }
  }

  // Nobody's bill is made final while they haven't accepted it and still have time to dispute it.
  claim if @status is :closed {
    @bills.all(bill => bill.is_accepted())
      or (@ending is some(it) and @figures_set_at + 1h * @terms.response_hours <= it.at)
  }

  // A quarter that's closed or canceled never changes.
  claim every method {
    if (old @status) is not :open { identical(self, old self) }
  }

pub Quarter is store.Row

// Whether each division has one bill, at its place on the sheet, and for its charge on the sheet as
// it now stands. As a claim on the type, this would solve every sheet that's read from the disk.
pub spec fn Quarter.follows_sheet(self) -> Bool {
  opaque
  @sheet.divisions.all_distinct(name => name)
    and allocation.charges(@sheet) returns _
    and if allocation.charges(@sheet) returns found {
      found is some(charges) and charges.size == @bills.size and every at, bill in @bills {
        bill.division == @sheet.divisions[at] and bill.cents == charges[at]
      }
    }
}

// The bill in a division's name is for that division's own share.
pub proof fn each_bill_is_own_share(quarter: Quarter) {
  require quarter.follows_sheet()
  claim quarter.bills.map(bill => bill.division) == quarter.sheet.divisions
  claim shares.are_own_shares(quarter.bills.map(bill => Int(bill.cents)), quarter.sheet)
}

pub fn Quarter.publish(corporation_id: Str, terms: Terms, sheet: Sheet, now: Moment) -> Quarter {
  claim if succeeds {
    identical(result.sheet, sheet)
      and result.corporation_id == corporation_id
      and result.terms == terms
      and result.status is :open
      and result.figures_set_at == now
      and result.cost_change == 0
      and result.bills.all(bill => bill.acceptance is none and bill.unheard == 0)
  }

  claim if succeeds { result.follows_sheet() }

  sheet.check_names()
  charges = allocation.charges(sheet) else fail trapped_cost(400)
  bills = List.filled_by(charges.size, at => Bill(sheet.divisions[at], charges[at]))
  Quarter { corporation_id, terms, sheet, bills, published_at: now, figures_set_at: now }
}

pub fn trapped_cost(status: u16) -> error.Error {
  error.new(status, "Some department's cost would never reach a division.", code: "trapped_cost")
}

// Fails with 404 if the quarter has no such division.
pub fn Quarter.position_of(self, division: Str) -> Int {
  claim succeeds == @bills.any(bill => bill.division == division)
  claim if succeeds {
    0 <= result < @bills.size and @bills[result].division == division
  }

  error.found(@bills.find_where(bill => bill.division == division))
}

pub fn Quarter.accept(
  edit self,
  division: Str,
  by: Person,
  seen: Cents,
  tolerance: Cents,
  now: Moment,
) {
  // A division can always accept its bill in an open quarter, at the amount that it has.
  claim if (old self).follows_sheet() {
    succeeds
      == ((old @status) is :open
        and (old @bills).any(bill => bill.division == division and bill.cents == seen))
  }

  claim if succeeds {
    any bill in @bills {
      bill.division == division
        and bill.acceptance == Acceptance { by, at: now, cents: seen, tolerance, lapsed_at: none }
    }
  }

  // Nothing changes but that division's acceptance.
  claim identical(self, Quarter { ..old self, bills: @bills })
  claim every at, bill in @bills {
    earlier = (old @bills)[at]
    bill.division == earlier.division
      and bill.cents == earlier.cents
      and bill.unheard == earlier.unheard
      and (bill.acceptance == earlier.acceptance or (succeeds and bill.division == division))
  }

  @check_open()
  @bills[@position_of(division)].accept(by, seen, tolerance, now)
}

// How much more each division would pay with this proposal. It's none if that would go out of range
// or trap a cost.
pub fn Quarter.increases_with(self, proposal: Proposal) -> List<Int>? {
  claim if result is some(increases) { increases.size == @bills.size }

  // With those increases, each division would be paying its own share of the changed sheet.
  claim if result is some(increases) {
    proposal.applied_to(@sheet) is some(sheet)
      and shares.are_own_shares(
        range_list(0, @bills.size).map(at => @bills[at].cents + increases[at]),
        sheet,
      )
  }

  charges = try allocation.charges(try proposal.applied_to(@sheet))
  List.filled_by(charges.size, at => charges[at] - @bills[at].cents)
}

// Changes the sheet and then reprices every bill once, as when a challenge is upheld.
pub fn Quarter.revise(edit self, proposal: Proposal, now: Moment) {
  claim @terms == old @terms and @bills.size == (old @bills).size
  claim @figures_set_at == if @sheet == old @sheet { old @figures_set_at } else { now }

  // It takes effect whole or not at all.
  claim if succeeds { proposal.is_carried_out(old @sheet, @sheet) }
  claim if succeeds { @cost_change == old @cost_change + proposal.cost_change() }
  claim if fails { identical(self, old self) }

  // Every acceptance is kept, unless its bill has gone outside its tolerance.
  claim every at, bill in @bills { bill.honors((old @bills)[at], now) }

  claim if succeeds {
    every at, bill in @bills { bill.carries_rise_of((old @bills)[at], @terms) }
  }

  // The bills move by just what the divisions were told they would.
  claim if succeeds and (old self).increases_with(proposal) returns shown {
    shown is some(increases)
      and every at in 0..@bills.size { @bills[at].cents - (old @bills)[at].cents == increases[at] }
  }

  @check_open()
  sheet = proposal.applied_to(@sheet) else fail adjustment.out_of_range()
  charges = allocation.charges(sheet) else fail trapped_cost(409)
  for at in 0..@bills.size { @bills[at].reprice(charges[at], @terms, now) }
  if sheet != @sheet { @figures_set_at = now }
  @sheet = sheet
  @cost_change += proposal.cost_change()
}

pub fn Quarter.check_open(self) {
  if @status is not :open {
    fail error.conflict("The quarter has been closed or canceled.", code: "quarter_ended")
  }
}

// From this time on, the chief may close the quarter without every acceptance.
pub fn Quarter.review_ends_at(self) -> Moment { @figures_set_at + 1h * @terms.response_hours }

pub fn Quarter.close(edit self, open_challenges: Size, ending: Ending) {
  claim succeeds
    == ((old @status) is :open
      and open_challenges == 0
      and ((old @bills).all(bill => bill.is_accepted())
        or (old @figures_set_at) + 1h * @terms.response_hours <= ending.at))

  claim @bills == old @bills
  claim if succeeds {
    identical(self, Quarter { ..old self, status: :closed, ending })
  }

  @check_open()
  if open_challenges > 0 {
    fail error.conflict("A challenge is still open.", code: "challenges_open")
  }

  if ending.at < @review_ends_at() and @bills.any(bill => not bill.is_accepted()) {
    fail error.conflict("A division hasn't accepted, and still has time.", code: "review_pending")
  }

  @status = :closed
  @ending = ending
}

// For a quarter that was published by mistake. Nobody is charged, and nothing in it is decided.
pub fn Quarter.cancel(edit self, ending: Ending) {
  claim succeeds == ((old @status) is :open)
  claim if succeeds {
    identical(self, Quarter { ..old self, status: :canceled, ending })
  }

  @check_open()
  @status = :canceled
  @ending = ending
}
