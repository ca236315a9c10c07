// What one division stands to lose by a challenge, and its turn to respond.
import ./quarter { Terms }

// `increase` is what the division was told it would pay: when the turn began, or when it answered.
pub data Turn { increase: Int, ends_at: Moment, is_answered: Bool }

// `increase` is how much more the division would pay now, in cents, and is negative if it would pay
// less. It has a turn just when that's material.
pub data Stake { increase: Int = 0, turn: Turn? = none }

// Whether the division has a turn just when its increase is material, and was told of an increase
// that's about as large.
pub spec fn Stake.is_fair(self, terms: Terms) -> Bool {
  match @turn {
    some(turn) => terms.materiality_cents <= @increase < turn.increase + terms.materiality_cents
    none => @increase < terms.materiality_cents
  }
}

// Returns the stake once the division would pay `increase` more. What a division was told, or said,
// about a small increase doesn't count for one that's materially larger, so that gets a new turn.
pub fn Stake.reassessed(self, increase: Int, terms: Terms, now: Moment) -> Stake {
  claim result.increase == increase
  claim (result.turn is not none) == (increase >= terms.materiality_cents)
  claim if result.turn is some(turn) { increase < turn.increase + terms.materiality_cents }

  // A turn is never cut short, and a new one lasts the whole time.
  claim if result.turn is some(turn) and result.turn != @turn {
    not turn.is_answered and turn.ends_at == now + 1h * terms.response_hours
  }

  // Nobody gets another turn for an increase that hasn't changed.
  claim if @is_fair(terms) and increase == @increase { result == self }

  if increase < terms.materiality_cents { return Stake { increase } }
  if @turn is some(turn) and increase - turn.increase < terms.materiality_cents {
    return Stake { increase, turn }
  }

  ends_at = now + 1h * terms.response_hours
  Stake { increase, turn: Turn { increase, ends_at, is_answered: false } }
}

pub fn Stake.answered(self) -> Stake {
  turn = @turn.map(it => Turn { increase: @increase, ends_at: it.ends_at, is_answered: true })
  Stake { increase: @increase, turn }
}

// Whether a ruling has to wait for this division.
pub fn Stake.is_awaited(self, now: Moment) -> Bool {
  @turn is some(turn) and not turn.is_answered and now < turn.ends_at
}
