// A challenge to one of a quarter's figures, from its filing to its outcome.
import error
import server/store
import ./corporation { Code, Person }
import ./quarter { Quarter, trapped_cost }
import ./sheet { Figure, Quantity }
import ./stake { Stake }

pub type Reason = Text where not it.is_blank() and it.size <= 4_000

// `division` is none if the finance chief filed it.
pub data Filing { figure: Figure, division: Code?, by: Person, at: Moment, reason: Reason }

pub type Position = supports | opposes | abstains

// A division's response to a challenge. `increase` is what it stood to pay when it gave it.
pub data Answer { position: Position, reason: Reason, increase: Int, by: Person, at: Moment }

pub type Challenge {
  pub readonly quarter_id: Text,
  pub readonly filing: Filing,
  pub readonly disputed_quantity: Quantity,  // what the figure is, unless the challenge wins
  pub readonly stakes: List<Stake>,          // in the order of the quarter's bills

  // Other rulings can leave a challenge that would trap a cost. It then can't win, so hurts nobody.
  pub readonly can_win: Bool = true,
}

pub Challenge is store.Row

pub fn Challenge.file(quarter_id: Str, quarter: Quarter, filing: Filing) -> Challenge {
  if filing.division is some(division) { _ = quarter.position_of(division) }
  figure = filing.figure
  quarter.sheet.with_figure(figure).check_names()
  disputed_quantity = quarter.sheet.figure(figure.basis, figure.unit)
  if figure.quantity == disputed_quantity {
    fail error.conflict("The figure has that quantity already.", code: "no_change")
  }

  var challenge = Challenge {
    quarter_id,
    filing,
    disputed_quantity,
    stakes: List.filled(quarter.bills.size, Stake {}),
  }

  challenge.reassess(quarter, filing.at)
  if not challenge.can_win { fail trapped_cost(409) }
  challenge
}

// Works out what each division would pay if the challenge won against the quarter as it is now.
pub fn Challenge.reassess(edit self, quarter: Quarter, now: Moment) {
  require @stakes.size == quarter.bills.size

  figure = @filing.figure
  increases = quarter.increases_with(figure)
  @can_win = increases is not none
  @disputed_quantity = quarter.sheet.figure(figure.basis, figure.unit)
  @stakes = List.filled_by(@stakes.size, at => {
    increase = if increases is some(cents) { cents[at] } else { 0 }
    @stakes[at].reassessed(increase, quarter.terms, now)
  })
}

// Ends the turn of the division at this position. Any division that would pay more may respond,
// even if the increase isn't material or its time is up. `seen` is the increase that it's
// responding to.
pub fn Challenge.respond(edit self, at: Int, seen: Int) {
  require 0 <= at < @stakes.size
  claim if succeeds { seen == (old @stakes)[at].increase }
  claim @stakes.size == (old @stakes).size
    and every other in 0..@stakes.size { other == at or @stakes[other] == (old @stakes)[other] }

  if @stakes[at].increase <= 0 {
    fail error.conflict("The division wouldn't pay more if this won.", code: "not_hurt")
  }

  if seen != @stakes[at].increase {
    fail error.conflict("The division's increase isn't that amount now.", code: "amount_changed")
  }

  @stakes[at] = @stakes[at].answered()
}
