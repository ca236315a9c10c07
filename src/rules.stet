// The rules that are checked after every change, whichever route made it. If one is broken, nothing
// is saved. Routes refuse bad requests themselves, so only the quotas, which have messages, are
// meant to be reached.
part of state

fn guard_corporations(before: State, after: State, edit tx: Tx) {
  by_chief = after.corporations.all_changes(before.corporations, (_, was, now) => {
    match (was, now) {
      (some(earlier), some(_)) => earlier.chief.id == tx.user_id
      (none, some(founded)) => founded.chief.id == tx.user_id and founded.founder_id == tx.user_id
      (_, none) => false
    }
  })

  tx.guard_rule("only its finance chief changes a corporation, and nobody removes one", by_chief)

  roles_apart = after.corporations.all_changes(before.corporations, (_, _, now) => {
    now is some(it) and it.controllers.all((_, controller) => controller.id != it.chief.id)
  })

  tx.guard_rule("the finance chief isn't a controller", roles_apart)
  tx.guard_rule(
    "a member founds at most 10 corporations",
    after.corporations.count_by(it => it.founder, tx.user_id) <= 10,
    message: "You have founded too many corporations.",
  )
}
