// What one division stands to lose by a challenge, and its turn to respond.
import server/store
import ./quarter { Terms }
import ./sheet { Cents }

// `increase` is what the turn counts for: the increase that the division responded to, or else the
// lowest that it was shown before `ends_at`.
pub data Turn { increase: Int, ends_at: Moment, has_response: Bool }

// Saved data fixes the field's stored name.
pub Turn is store.Row { has_response as "is_answered" }

// `increase` is how much more the division would pay now, in cents, and is negative if it would pay
// less. `unheard` is its bill's unheard rise, which is kept here for when the challenge has ended.
pub data Stake { increase: Int = 0, turn: Turn? = none, unheard: Cents = 0 }

pub spec fn is_materially_hurt(increase: Int, unheard: Int, materiality: Int) -> Bool {
  increase > 0 and increase + unheard >= materiality
}

// Whether the division has a turn just when it would be materially hurt, and was told of an
// increase that's about as large.
pub spec fn Stake.is_fair(self, terms: Terms) -> Bool {
  is_hurt = is_materially_hurt(@increase, @unheard, terms.materiality_cents)
  match @turn {
    some(turn) => is_hurt and @increase < turn.increase + terms.materiality_cents
    none => not is_hurt
  }
}

// Whether any turn that this has is a whole new one, or else the earlier stake's with the same
// deadline. That one counts for what it did, unless a lower increase is shown while it's awaited.
pub spec fn Stake.carries_turn_of(self, earlier: Stake, terms: Terms, now: Moment) -> Bool {
  turn = @turn else return true
  ends_at = now + 1h * terms.response_hours
  if turn == (Turn { increase: @increase, ends_at, has_response: false }) { return true }
  kept = earlier.turn else return false
  is_newly_shown = @increase != earlier.increase and not kept.has_response and now < kept.ends_at
  turn
    == if is_newly_shown { Turn { ..kept, increase: min(kept.increase, @increase) } } else { kept }
}

// Returns the stake once the division would pay `increase` more. What a division was told, or said,
// about a small increase doesn't count for one that's materially larger, so that gets a new turn.
pub fn Stake.reassessed(self, increase: Int, unheard: Cents, terms: Terms, now: Moment) -> Stake {
  claim result.increase == increase and result.unheard == unheard
  claim (result.turn is not none) == is_materially_hurt(increase, unheard, terms.materiality_cents)
  claim if result.turn is some(turn) { increase < turn.increase + terms.materiality_cents }

  // A turn is never cut short, a new one lasts the whole time, and silence follows a fall.
  claim result.carries_turn_of(self, terms, now)

  // Only material growth begins a turn again, so a fall moves no deadline and undoes no response.
  claim if @turn is some(earlier)
      and result.turn is some(turn)
      and increase < earlier.increase + terms.materiality_cents {
    turn.ends_at == earlier.ends_at and turn.has_response == earlier.has_response
  }

  // Nobody gets another turn while nothing has changed.
  claim if @is_fair(terms) and increase == @increase and unheard == @unheard { result == self }

  if not terms.is_material(increase, unheard) { return Stake { increase, unheard } }
  if @turn is some(turn) and increase - turn.increase < terms.materiality_cents {
    is_newly_shown = increase != @increase and @is_awaited(now)
    counted = if is_newly_shown { min(turn.increase, increase) } else { turn.increase }
    return Stake { increase, turn: Turn { ..turn, increase: counted }, unheard }
  }

  ends_at = now + 1h * terms.response_hours
  Stake { increase, turn: Turn { increase, ends_at, has_response: false }, unheard }
}

pub fn Stake.responded(self) -> Stake {
  turn = @turn.map(it => Turn { increase: @increase, ends_at: it.ends_at, has_response: true })
  Stake { ..self, turn }
}

// Whether a ruling has to wait for this division.
pub fn Stake.is_awaited(self, now: Moment) -> Bool {
  @turn is some(turn) and not turn.has_response and now < turn.ends_at
}
