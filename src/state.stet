// The stored data. The tables are private, so other modules reach them only through access.stet.
// Every change has to pass rules.stet.
part access, rules

import error
import server/http { SignedIn }
import server/saved_state { Tx }
import server/store
import ./bill { Acceptance, Bill }
import ./challenge { Answer, Challenge, Ruling }
import ./corporation { Code, Corporation, Person }
import ./quarter { Quarter }
import ./sheet { Figure, Sheet }

pub data CorporationIndexes { founder: store.Index<Text>, person: store.Index<Text> }

pub CorporationIndexes is store.Indexes<Text, Corporation> {
  fn add_keys(edit self, _id: Text, corporation: Corporation) {
    @founder.add(corporation.founder_id)
    @person.add(corporation.chief.id)
    for id in Set.of(corporation.controllers.map((_, it) => it.id)) { @person.add(id) }
  }
}

pub data QuarterIndexes { corporation: store.Index<Text>, name: store.Index<(Text, Text)> }

pub QuarterIndexes is store.Indexes<Text, Quarter> {
  fn add_keys(edit self, _id: Text, quarter: Quarter) {
    @corporation.add(quarter.corporation_id)
    if quarter.status is not :canceled {
      @name.add_unique((quarter.corporation_id, quarter.terms.name))
    }
  }
}

pub data ChallengeIndexes {
  quarter: store.Index<Text>,
  open_in_quarter: store.Index<Text>,
  challenger: store.Index<(Text, Text)>,
  open_by_challenger: store.Index<(Text, Text)>,
}

pub ChallengeIndexes is store.Indexes<Text, Challenge> {
  fn add_keys(edit self, _id: Text, challenge: Challenge) {
    @quarter.add(challenge.quarter_id)
    @challenger.add(challenger_key(challenge))
    if challenge.outcome is :open {
      @open_in_quarter.add(challenge.quarter_id)
      @open_by_challenger.add(challenger_key(challenge))
    }
  }
}

// A quarter and a division, which is "" for the finance chief.
fn challenger_key(challenge: Challenge) -> (Text, Text) {
  (challenge.quarter_id, if challenge.filing.division is some(division) { division } else { "" })
}

pub type State {
  corporations: store.Table<Text, Corporation, store.InMemory, CorporationIndexes> = store.Table(),
  quarters: store.Table<Text, Quarter, store.InMemory, QuarterIndexes> = store.Table(),
  challenges: store.Table<Text, Challenge, store.InMemory, ChallengeIndexes> = store.Table(),
  answers: store.Table<(Text, Text), Answer> = store.Table(),  // by challenge and division
}

pub State is store.Tables

pub const database = saved_state.Database<State>.new()

pub State is saved_state.Stored {
  keeps_members = true

  fn rules(before: State, after: State, edit tx: Tx) {
    // A new table won't compile until it's listed here.
    State { corporations: _, quarters: _, challenges: _, answers: _ } = after
    guard_corporations(before, after, edit tx)
    guard_quarters(before, after, edit tx)
    guard_challenges(before, after, edit tx)
    guard_answers(before, after, edit tx)
    guard_outcomes(before, after, edit tx)
    guard_bills(before, after, edit tx)
    guard_closing(before, after, edit tx)
  }
}
