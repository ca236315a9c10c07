// The stored data. The tables are private, so other modules reach them only through access.stet,
// which tests the caller, and then the functions in tables/. Every change has to pass rules.stet.
part access, invariants, privacy, rules
part rules/bills, rules/challenges, rules/posts, rules/quarters, rules/quotas, rules/responses
part rules/sheets, rules/turns
part tables/postings, tables/rows, tables/rulings

import error
import unicode
import server/http { SignedIn }
import server/saved_state { Tx }
import server/store
import ./adjustment { Adjustment, Adjustments, Target }
import ./bill { Acceptance, Bill }
import ./challenge { Challenge, Response, Ruling }
import ./challenge_replies { ChallengeReply }
import ./corporation { Code, Corporation, Person }
import ./corporation_replies { CorporationReply }
import ./ledger { Ledger, Posting }
import ./paging { Wanted }
import ./proposal { Proposal }
import ./quarter { Materiality, Quarter, Terms }
import ./quarter_replies { QuarterReply, Statement }
import ./queries
import ./responses { Responses }
import ./sheet { Cents, Figure, Quantity, Sheet }
import ./stake { Stake }

pub data CorporationIndexes { founder: store.Index<Text>, person: store.Index<Text> }

pub CorporationIndexes is store.Indexes<Text, Corporation> {
  fn add_keys(edit self, _id: Text, corporation: Corporation) {
    claim every id: Text {
      if @person.has(id) {
        (old @person).has(id)
          or id == corporation.chief.id
          or any _, it in corporation.controllers { it.id == id }
      }
    }

    @founder.add(corporation.founder_id)
    @person.add(corporation.chief.id)
    for id in Set.of(corporation.controllers.map((_, it) => it.id)) { @person.add(id) }
  }
}

pub data QuarterIndexes { corporation: store.Index<Text>, name: store.Index<(Text, Text)> }

pub QuarterIndexes is store.Indexes<Text, Quarter> {
  fn add_keys(edit self, _id: Text, quarter: Quarter) {
    @corporation.add(quarter.corporation_id)

    // A rule keeps these apart. A unique index wouldn't open older data that has two alike.
    if quarter.status is not :canceled { @name.add(name_key(quarter)) }
  }
}

// A corporation and a quarter's name, however that was typed.
fn name_key(quarter: Quarter) -> (Text, Text) {
  (quarter.corporation_id, unicode.name_key(quarter.terms.name))
}

pub data ChallengeIndexes {
  quarter: store.Index<Text>,
  open_in_quarter: store.Index<Text>,
  upheld_in_quarter: store.Index<Text>,
  challenger: store.Index<(Text, Text)>,
  open_by_challenger: store.Index<(Text, Text)>,
}

pub ChallengeIndexes is store.Indexes<Text, Challenge> {
  fn add_keys(edit self, _id: Text, challenge: Challenge) {
    @quarter.add(challenge.quarter_id)
    @challenger.add(challenger_key(challenge))
    if challenge.outcome is :ruled(Ruling { verdict: :upheld, .. }) {
      @upheld_in_quarter.add(challenge.quarter_id)
    }

    if challenge.outcome is :open {
      @open_in_quarter.add(challenge.quarter_id)
      @open_by_challenger.add(challenger_key(challenge))
    }
  }
}

// A quarter and a division, which is "" for the finance chief.
fn challenger_key(challenge: Challenge) -> (Text, Text) {
  (challenge.quarter_id, if challenge.filing.division is some(division) { division } else { "" })
}

pub type State {
  corporations: store.Table<Text, Corporation, store.InMemory, CorporationIndexes> = store.Table(),
  quarters: store.Table<Text, Quarter, store.InMemory, QuarterIndexes> = store.Table(),
  challenges: store.Table<Text, Challenge, store.InMemory, ChallengeIndexes> = store.Table(),
  responses: store.Table<(Text, Text), Responses> = store.Table(),  // by challenge and division
}

// Saved data fixes the table's stored name.
pub State is store.Tables { responses as "answers" }

pub const database = saved_state.Database<State>.new()
