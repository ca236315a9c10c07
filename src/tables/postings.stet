// Assembles a quarter's ledger from its upheld challenges.
part of state

// Whether the ledger has each of the quarter's upheld challenges once, in the order of their ids,
// and with the increases that it shows.
spec fn State.has_ledger(self, quarter_id: Str, ledger: Ledger) -> Bool {
  opaque
  ids = ledger.postings.map(it => it.challenge_id)
  ids.strictly_sorted((a, b) => a < b)
    and (every id: Text {
      ids.has(id)
        == (@challenges.row(id) is some(it) and it.quarter_id == quarter_id and is_upheld(it))
    })
    and every posting in ledger.postings {
      @challenges.row(posting.challenge_id) is some(it)
        and posting.changes == it.stakes.map(stake => stake.increase)
    }
}

pub fn State.ledger_of(self, desk: Desk) -> Ledger {
  claim @has_ledger(desk.quarter_id, result)

  ids = @challenges.all_with_key(it => it.upheld_in_quarter, desk.quarter_id).keys()
  Ledger { postings: ids.map(id => @posting_of(id)) }
}

fn State.posting_of(self, challenge_id: Text) -> Posting {
  claim result.challenge_id == challenge_id
  claim @challenges.row(challenge_id) is some(it)
    and result.changes == it.stakes.map(stake => stake.increase)

  changes = @challenges.read(challenge_id, it => it.stakes.map(stake => stake.increase))
    else panic("an index has only its table's ids")
  Posting { challenge_id, changes }
}
