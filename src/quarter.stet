// A quarter: its costs and figures, and the bills that follow from them.
import error
import server/store
import ./allocation
import ./bill { Bill }
import ./corporation { Person, Title }
import ./sheet { Cents, Figure, Sheet }

pub type Materiality = Cents where it >= 1
pub type ResponseHours = Int where 1 <= it <= 90 * 24

// What the chief sets when publishing a quarter. It never changes afterward.
pub data Terms {
  name: Title,
  materiality_cents: Materiality,  // The smallest increase that materially hurts a division.
  response_hours: ResponseHours,   // How long a division has to respond.
}

pub type Status = open | closed | canceled
pub data Ending { by: Person, at: Moment }

pub type Quarter {
  pub readonly corporation_id: Text,
  pub readonly terms: Terms,
  pub readonly sheet: Sheet,
  pub readonly bills: List<Bill>,  // in the order of the sheet's divisions
  pub readonly published_at: Moment,
  pub readonly figures_set_at: Moment,
  pub readonly status: Status = :open,
  pub readonly ending: Ending? = none,
}
  claim @bills.size == @sheet.divisions.size

  // The divisions' charges equal the original costs to the cent.
  claim @bills.sum(bill => bill.cents) == @sheet.departments.sum(it => it.cost_cents)

  // Those costs are the ones that were published.
  claim every method {
    @sheet.departments == (old @sheet).departments and @terms == old @terms
  }

  // Nobody's bill is made final while they haven't accepted it and still have time to dispute it.
  claim if @status is :closed {
    @bills.all(bill => bill.is_accepted())
      or (@ending is some(it) and @figures_set_at + 1h * @terms.response_hours <= it.at)
  }

  // A quarter that's closed or canceled never changes.
  claim every method {
    if (old @status) is not :open { identical(self, old self) }
  }

pub Quarter is store.Row

pub fn Quarter.publish(corporation_id: Str, terms: Terms, sheet: Sheet, now: Moment) -> Quarter {
  claim if succeeds {
    result.sheet.departments == sheet.departments
      and result.terms == terms
      and result.status is :open
  }

  sheet.check_names()
  charges = allocation.charges(sheet) else fail trapped_cost(400)
  bills = List.filled_by(charges.size, at => Bill(sheet.divisions[at], charges[at]))
  Quarter { corporation_id, terms, sheet, bills, published_at: now, figures_set_at: now }
}

pub fn trapped_cost(status: u16) -> error.Error {
  error.new(status, "Some department's cost would never reach a division.", code: "trapped_cost")
}

// Fails with 404 if the quarter has no such division.
pub fn Quarter.position_of(self, division: Str) -> Int {
  error.found(@bills.find_where(bill => bill.division == division))
}

pub fn Quarter.accept(
  edit self,
  division: Str,
  by: Person,
  seen: Cents,
  tolerance: Cents,
  now: Moment,
) {
  @check_open()
  @bills[@position_of(division)].accept(by, seen, tolerance, now)
}

// How much more each division would pay with this figure, or none if it would trap a cost.
pub fn Quarter.increases_with(self, figure: Figure) -> List<Int>? {
  claim if result is some(increases) { increases.size == @bills.size }

  charges = try allocation.charges(@sheet.with_figure(figure))
  List.filled_by(charges.size, at => charges[at] - @bills[at].cents)
}

// Changes a figure and reprices every bill, as when a challenge is upheld.
pub fn Quarter.set_figure(edit self, figure: Figure, now: Moment) {
  claim @terms == old @terms and @bills.size == (old @bills).size
  claim if succeeds { @figures_set_at == now }

  // The bills move by just what the divisions were told they would.
  claim if succeeds and (old self).increases_with(figure) returns shown {
    shown is some(increases)
      and every at in 0..@bills.size { @bills[at].cents - (old @bills)[at].cents == increases[at] }
  }

  @check_open()
  sheet = @sheet.with_figure(figure)
  charges = allocation.charges(sheet) else fail trapped_cost(409)
  for at in 0..@bills.size { @bills[at].reprice(charges[at], now) }
  @sheet = sheet
  @figures_set_at = now
}

pub fn Quarter.check_open(self) {
  if @status is not :open {
    fail error.conflict("The quarter has been closed or canceled.", code: "quarter_ended")
  }
}

// From this time on, the chief may close the quarter without every acceptance.
pub fn Quarter.review_ends_at(self) -> Moment { @figures_set_at + 1h * @terms.response_hours }

pub fn Quarter.close(edit self, open_challenges: Size, ending: Ending) {
  claim succeeds
    == ((old @status) is :open
      and open_challenges == 0
      and ((old @bills).all(bill => bill.is_accepted())
        or (old @figures_set_at) + 1h * @terms.response_hours <= ending.at))

  claim @bills == old @bills
  claim if succeeds { @status is :closed }

  @check_open()
  if open_challenges > 0 {
    fail error.conflict("A challenge is still open.", code: "challenges_open")
  }

  if ending.at < @review_ends_at() and @bills.any(bill => not bill.is_accepted()) {
    fail error.conflict("A division hasn't accepted, and still has time.", code: "review_pending")
  }

  @status = :closed
  @ending = ending
}

// For a quarter that was published by mistake. Nobody is charged, and nothing in it is decided.
pub fn Quarter.cancel(edit self, ending: Ending) {
  @check_open()
  @status = :canceled
  @ending = ending
}
