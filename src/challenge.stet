// A challenge to one of a quarter's figures, from its filing to its outcome.
import error
import server/store
import ./corporation { Code, Person }
import ./quarter { Quarter, trapped_cost }
import ./sheet { Figure, Quantity }
import ./stake { Stake }

pub type Reason = Text where not it.is_blank() and it.size <= 4_000

// `division` is none if the finance chief filed it.
pub data Filing { figure: Figure, division: Code?, by: Person, at: Moment, reason: Reason }

pub type Challenge {
  pub readonly quarter_id: Text,
  pub readonly filing: Filing,
  pub readonly disputed_quantity: Quantity,  // what the figure is, unless the challenge wins
  pub readonly stakes: List<Stake>,          // in the order of the quarter's bills

  // Other rulings can leave a challenge that would trap a cost. It then can't win, so hurts nobody.
  pub readonly can_win: Bool = true,
}

pub Challenge is store.Row

pub fn Challenge.file(quarter_id: Str, quarter: Quarter, filing: Filing) -> Challenge {
  if filing.division is some(division) { _ = quarter.position_of(division) }
  figure = filing.figure
  quarter.sheet.with_figure(figure).check_names()
  disputed_quantity = quarter.sheet.figure(figure.basis, figure.unit)
  if figure.quantity == disputed_quantity {
    fail error.conflict("The figure has that quantity already.", code: "no_change")
  }

  var challenge = Challenge {
    quarter_id,
    filing,
    disputed_quantity,
    stakes: List.filled(quarter.bills.size, Stake {}),
  }

  challenge.reassess(quarter, filing.at)
  if not challenge.can_win { fail trapped_cost(409) }
  challenge
}

// Works out what each division would pay if the challenge won against the quarter as it is now.
pub fn Challenge.reassess(edit self, quarter: Quarter, now: Moment) {
  require @stakes.size == quarter.bills.size

  figure = @filing.figure
  increases = quarter.increases_with(figure)
  @can_win = increases is not none
  @disputed_quantity = quarter.sheet.figure(figure.basis, figure.unit)
  @stakes = List.filled_by(@stakes.size, at => {
    increase = if increases is some(cents) { cents[at] } else { 0 }
    @stakes[at].reassessed(increase, quarter.terms, now)
  })
}
