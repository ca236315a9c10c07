// The rules that every change has to pass, whichever route made it. This lists them, and rules/
// defines them by subject. If one is broken, nothing is saved. Routes refuse bad requests
// themselves, so only the quotas, which have messages, are meant to be reached.
part of state

pub State is saved_state.Stored {
  keeps_members = true

  fn rules(before: State, after: State, edit tx: Tx) {
    // A new table won't compile until it's listed here.
    State { corporations: _, quarters: _, challenges: _, responses: _ } = after

    // Every rule is checked at each change, and the first that's broken is the one reported. They
    // differ in how they're proved. These hold whatever rows were there before, so each is a
    // `keeps_rule`, which every route has to prove outright.
    kept_corporations = tx.keeps_rule(
      "only its finance chief changes a corporation, and nobody removes one",
      chief_changes_corporation(before, after, tx),
    )
    proved require kept_corporations

    kept_publishing = tx.keeps_rule(
      "only the finance chief publishes a quarter, and nobody removes one",
      chief_publishes(before, after, tx),
    )
    proved require kept_publishing

    kept_acceptances = tx.keeps_rule(
      "only its controller accepts a division's bill, and only the bill's amount ends that",
      controller_accepts(before, after, tx),
    )
    proved require kept_acceptances

    kept_filings = tx.keeps_rule(
      "only its challenger files a challenge, and nobody rewrites one",
      challenger_files(before, after, tx),
    )
    proved require kept_filings

    kept_responses = tx.keeps_rule(
      "only its controller responds for a division",
      controller_responds(before, after, tx),
    )
    proved require kept_responses

    kept_record = tx.keeps_rule(
      "only its author takes a response off the record",
      others_responses_stay(before, after, tx),
    )
    proved require kept_record

    kept_outcomes =
      tx.keeps_rule("a challenge that has ended never changes", challenge_ends_once(before, after))
    proved require kept_outcomes

    kept_rulings = tx.keeps_rule(
      "only the finance chief rules, and only its challenger withdraws",
      right_person_ends_challenge(before, after, tx),
    )
    proved require kept_rulings

    kept_final = tx.keeps_rule(
      "nothing changes in a quarter that has ended",
      ended_quarter_is_final(before, after),
    )
    proved require kept_final

    kept_closing = tx.keeps_rule(
      "only the chief ends a quarter, and never closes it over a challenge",
      chief_ends_quarter(before, after, tx),
    )
    proved require kept_closing

    kept_bills =
      tx.keeps_rule("bills move only by an upheld challenge", bills_move_by_rulings(before, after))
    proved require kept_bills

    kept_turns = tx.keeps_rule(
      "a turn lasts the quarter's response_hours",
      turns_last_in_full(before, after, tx.now),
    )
    proved require kept_turns

    kept_silence = tx.keeps_rule(
      "a silent turn counts for no more than any increase that it showed in time",
      silence_counts_as_shown(before, after, tx.now),
    )
    proved require kept_silence

    kept_apart = tx.keeps_rule(
      "nobody outside a corporation changes anything in it",
      outsiders_change_nothing(before, after, tx),
    )
    proved require kept_apart

    kept_review = tx.keeps_rule(
      "a review begins when the figures are published or change, and only then",
      review_follows_figures(before, after, tx.now),
    )
    proved require kept_review

    kept_names =
      tx.keeps_rule("a corporation has one quarter of each name", names_stay_apart(before, after))
    proved require kept_names

    // A `keeps_rule` is proved from any rows at all, but this needs the roles to have been apart
    // already. So it's a `guard_rule`, and what's proved below is that they stay apart.
    tx.guard_rule("the finance chief isn't a controller", roles_stay_apart(before, after))

    // These four need the open challenges to have been up to date. So each is a `guard_rule` too,
    // and is proved below on that condition.
    as_shown = bills_move_as_shown(before, after, tx.now)
    tx.guard_rule(
      "bills move as an upheld challenge showed, after the hurt divisions' turns",
      as_shown,
    )

    has_waited = ruling_waits_for_turns(before, after, tx)
    tx.guard_rule("no challenge is decided before the hurt divisions' turns", has_waited)

    is_recorded = moves_are_recorded_once(before, after)
    tx.guard_rule("each move of the bills is recorded by one upheld challenge", is_recorded)

    were_heard = grants_rest_on_past_turns(before, after)
    tx.guard_rule("a quantity is granted only on the turns that were had", were_heard)

    // Each change keeps what invariants.stet says, and so passes the rules that depend on it. A
    // test that breaks a rule on purpose skips these.
    if not tx.skips_proof {
      proved require if roles_are_apart(before.corporations) { roles_are_apart(after.corporations) }
      proved require if bills_are_current(before.quarters) { bills_are_current(after.quarters) }
      proved require if stakes_are_current(before.challenges, before.quarters) {
        stakes_are_current(after.challenges, after.quarters)
      }

      proved require if stakes_are_current(before.challenges, before.quarters) { has_waited }
      proved require if stakes_are_current(before.challenges, before.quarters) { as_shown }
      proved require if stakes_are_current(before.challenges, before.quarters) { is_recorded }
      proved require if stakes_are_current(before.challenges, before.quarters) { were_heard }
    }

    guard_quotas(before, after, edit tx)
  }
}
