// What's true of everything that's saved. Nothing tests these as the server runs. A new server
// starts out with them, and `State.rules` has every change prove that it keeps them.
part of state

spec fn roles_are_apart(
  corporations: store.Table<Text, Corporation, store.InMemory, CorporationIndexes>,
) -> Bool {
  opaque
  every id: Text {
    if corporations.row(id) is some(corporation) {
      every _, controller in corporation.controllers { controller.id != corporation.chief.id }
    }
  }
}

// Each quarter's bills are the charges of its sheet as it now stands.
spec fn bills_are_current(
  quarters: store.Table<Text, Quarter, store.InMemory, QuarterIndexes>,
) -> Bool {
  opaque
  every id: Text {
    if quarters.row(id) is some(quarter) { quarter.follows_sheet() }
  }
}

// Each open challenge shows what it would do to its quarter as it now stands.
spec fn stakes_are_current(
  challenges: store.Table<Text, Challenge, store.InMemory, ChallengeIndexes>,
  quarters: store.Table<Text, Quarter, store.InMemory, QuarterIndexes>,
) -> Bool {
  opaque
  every id: Text {
    if challenges.row(id) is some(challenge) and challenge.outcome is :open {
      quarters.row(challenge.quarter_id) is some(quarter) and challenge.is_up_to_date(quarter)
    }
  }
}

pub proof fn new_state_is_valid() {
  claim roles_are_apart(State {}.corporations)
  claim bills_are_current(State {}.quarters)
  claim stakes_are_current(State {}.challenges, State {}.quarters)
}
