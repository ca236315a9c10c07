// A challenge to one of a quarter's figures, from its filing to its outcome.
import error
import server/store
import ./corporation { Code, Person }
import ./quarter { Quarter, trapped_cost }
import ./sheet { Figure, Quantity }
import ./stake { Stake }

pub type Reason = Text where not it.is_blank() and it.size <= 4_000

// `division` is none if the finance chief filed it.
pub data Filing { figure: Figure, division: Code?, by: Person, at: Moment, reason: Reason }

pub type Position = supports | opposes | abstains

// A division's response to a challenge. `increase` is what it stood to pay when it gave it.
pub data Answer { position: Position, reason: Reason, increase: Int, by: Person, at: Moment }

pub type Verdict = upheld | rejected
pub data Ruling { verdict: Verdict, reason: Reason, by: Person, at: Moment }
pub data Withdrawal { by: Person, at: Moment }
pub type Outcome = open | ruled(Ruling) | withdrawn(Withdrawal)

pub type Challenge {
  pub readonly quarter_id: Text,
  pub readonly filing: Filing,
  pub readonly disputed_quantity: Quantity,  // what the figure is, unless the challenge wins
  pub readonly stakes: List<Stake>,          // in the order of the quarter's bills

  // Other rulings can leave a challenge that would trap a cost. It then can't win, so hurts nobody.
  pub readonly can_win: Bool = true,
  pub readonly outcome: Outcome = :open,
}
  // No challenge has been decided during a division's turn.
  claim if @outcome is :ruled(ruling) {
    every stake in @stakes {
      if stake.turn is some(turn) { turn.is_answered or turn.ends_at <= ruling.at }
    }
  }

pub Challenge is store.Row

pub fn Challenge.file(quarter_id: Str, quarter: Quarter, filing: Filing) -> Challenge {
  if filing.division is some(division) { _ = quarter.position_of(division) }
  figure = filing.figure
  quarter.sheet.with_figure(figure).check_names()
  disputed_quantity = quarter.sheet.figure(figure.basis, figure.unit)
  if figure.quantity == disputed_quantity {
    fail error.conflict("The figure has that quantity already.", code: "no_change")
  }

  var challenge = Challenge {
    quarter_id,
    filing,
    disputed_quantity,
    stakes: List.filled(quarter.bills.size, Stake {}),
  }

  challenge.reassess(quarter, filing.at)
  if not challenge.can_win { fail trapped_cost(409) }
  challenge
}

// Works out what each division would pay if the challenge won against the quarter as it is now.
pub fn Challenge.reassess(edit self, quarter: Quarter, now: Moment) {
  require @stakes.size == quarter.bills.size and @outcome is :open

  figure = @filing.figure
  increases = quarter.increases_with(figure)
  @can_win = increases is not none
  @disputed_quantity = quarter.sheet.figure(figure.basis, figure.unit)
  @stakes = List.filled_by(@stakes.size, at => {
    increase = if increases is some(cents) { cents[at] } else { 0 }
    @stakes[at].reassessed(increase, quarter.terms, now)
  })
}

// Ends the turn of the division at this position. Any division that would pay more may respond,
// even if the increase isn't material or its time is up. `seen` is the increase that it's
// responding to.
pub fn Challenge.respond(edit self, at: Int, seen: Int) {
  require 0 <= at < @stakes.size
  claim if succeeds { seen == (old @stakes)[at].increase }
  claim @stakes.size == (old @stakes).size
    and every other in 0..@stakes.size { other == at or @stakes[other] == (old @stakes)[other] }

  @check_open()
  if @stakes[at].increase <= 0 {
    fail error.conflict("The division wouldn't pay more if this won.", code: "not_hurt")
  }

  if seen != @stakes[at].increase {
    fail error.conflict("The division's increase isn't that amount now.", code: "amount_changed")
  }

  @stakes[at] = @stakes[at].answered()
}

fn Challenge.check_open(self) {
  if @outcome is not :open {
    fail error.conflict("The challenge has been decided or withdrawn.", code: "challenge_ended")
  }
}

// This isn't a decision, and moves no bill, so it waits for nobody.
pub fn Challenge.withdraw(edit self, withdrawal: Withdrawal) {
  @check_open()
  @outcome = :withdrawn(withdrawal)
}

// Whether the division had been told of an increase about this large, and had either responded or
// let its time run out.
spec fn has_had_turn(stake: Stake, increase: Int, materiality: Int, now: Moment) -> Bool {
  stake.turn is some(turn)
    and increase < turn.increase + materiality
    and (turn.is_answered or turn.ends_at <= now)
}

// If it's upheld, the caller has to reassess the quarter's other open challenges.
pub fn Challenge.decide(edit self, edit quarter: Quarter, ruling: Ruling) {
  require @stakes.size == quarter.bills.size

  // Time stops in the year 20237, and a turn would have no length.
  require ruling.at < ruling.at + 1h
  spec materiality = (old quarter).terms.materiality_cents

  // Whichever way it goes, every division that it would materially hurt has had its turn.
  claim if succeeds and (old quarter).increases_with((old @filing).figure) returns shown {
    if shown is some(increases) {
      every at, increase in increases {
        if increase >= materiality {
          has_had_turn((old @stakes)[at], increase, materiality, ruling.at)
        }
      }
    }
  }

  // No ruling materially raises the bill of a division that hadn't had its turn.
  claim if succeeds {
    every at, bill in quarter.bills {
      rise = bill.cents - (old quarter).bills[at].cents
      if rise >= materiality {
        has_had_turn((old @stakes)[at], rise, materiality, ruling.at)
      }
    }
  }

  claim if ruling.verdict is :rejected { identical(quarter, old quarter) }

  @check_open()

  // The stakes should be up to date. If they weren't, this would begin the turns that were missed.
  @reassess(quarter, ruling.at)
  if @stakes.any(stake => stake.is_awaited(ruling.at)) {
    fail error.conflict("A division that it would hurt hasn't had its turn.", code: "turns_pending")
  }

  if ruling.verdict is :upheld { quarter.set_figure(@filing.figure, ruling.at) }
  @outcome = :ruled(ruling)
}
