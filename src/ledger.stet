// How a quarter's bills have moved since it was published. This isn't saved. An upheld challenge
// keeps what it did to each bill, and always has, so it's read from those.
import json { Json }
import ./quarter { Quarter }

// What one upheld challenge did, in cents and in the order of the quarter's bills.
pub data Posting { challenge_id: Text, changes: List<Int> }

// The postings are in the order that their challenges were filed.
pub data Ledger { postings: List<Posting> = [] }

pub data Movement is Json { challenge_id: Text, change_cents: Int }

// The movements of the bill at this position.
pub fn Ledger.movements(self, at: Int) -> List<Movement> {
  claim result.all(movement => movement.change_cents != 0)
  claim result.sum(movement => movement.change_cents) == @net_change(at)

  @postings.filter_map(posting => {
    change_cents = posting.changes[at]
    if change_cents == 0 { return none }
    Movement { challenge_id: posting.challenge_id, change_cents }
  })
}

// What the bill at this position was when the quarter was published.
pub fn Ledger.published_cents(self, quarter: Quarter, at: Int) -> Int {
  require 0 <= at < quarter.bills.size
  claim result + @net_change(at) == quarter.bills[at].cents

  quarter.bills[at].cents - @postings.sum(posting => posting.changes[at])
}

pub spec fn Ledger.net_change(self, at: Int) -> Int {
  @postings.sum(posting => posting.changes.get(at) else 0)
}
