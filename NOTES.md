# Notes

## Open questions about the spec
None.

## Rules that must always hold
1. The divisions' charges add up to the original costs, to the cent. Those are the departments' own
   costs as published, plus the upheld changes to them. Nothing else changes a cost.
2. My division pays its own share, to within a cent, counting what the support departments charge
   one another.
3. My acceptance stands only while my bill stays within the tolerance that I stated, and nobody else
   can take it away while it does.
4. No challenge is decided before every division that it would materially hurt, counting its unheard
   rise, has had its turn.
5. However a change is split into challenges, my bill never rises by the materiality or more without
   my division having a turn.
6. Only my division's controller speaks for it, and only the finance chief rules and closes.
7. A quarter isn't closed over an open challenge, and once it's closed it never changes.
8. Nobody outside my corporation sees or changes anything in it.
9. While a join code is set, nobody gets an account without it.
10. A challenge takes effect whole or not at all. If the whole leaves my bill as it was, I get no
    turn and my acceptance stands.
11. My bill is always its published amount plus its movements, to the cent.
12. Once the chief has granted a quantity, the figure has just that quantity, and no other figure or
    cost has changed.
13. The record always shows both what was asked for and what was granted.
14. My silence never counts for more than the lowest increase that I was shown during my turn.
15. Nobody but me can take my response off the record.
16. Each line of my bill is less than a cent from its exact amount, and the lines add up to the
    bill.

## Other rules
- A division's *unheard rise* is how far its bill stands above the lowest that it has been since
  publication or, if later, since just after the last upheld challenge on which it had a turn. Such
  a challenge sets it to 0, whether the turn was answered or ran out. Any other upheld challenge
  moves it with the bill, never below 0. Nothing else changes it.
- A challenge materially hurts a division if it would raise its bill, and that increase plus the
  unheard rise is at least the quarter's `materiality_cents`.
- In data that was saved without unheard rises, each starts at 0, and running turns stand.
- The chief sets the materiality when publishing a quarter, and can't change it.
- A turn ends after the quarter's `response_hours`, so that silence can't block a ruling for ever.
  Those hours pass even while the server is down or full, and nobody can extend them.
- A turn *counts for* the increase that the division responded to, or else for the lowest that it
  showed before its `respond_by`. A fall doesn't move `respond_by`. One that comes after a response,
  or after the time is up, doesn't lower what the turn counts for.
- A turn that an earlier build saved starts from the amount that it counted for there, even if its
  increase had already fallen. So rule 14 covers only what its increase changes to from then on.
- The chief is trusted to appoint real controllers. A chief can appoint a second account of their
  own, accept or respond with it, and put the real controller back. That controller can't take back
  the acceptance, and the only trace is the name on it.
- A handover needs no consent. It gives the new chief the whole corporation at once, and only that
  account can give it back.
- The chief may close without an acceptance once `response_hours` have passed since the figures or
  costs last changed, even if that moved no bill. The closed quarter shows who didn't accept.
- A tolerance applies in both directions, so a bill that falls can break an acceptance.
- A challenge's `adjustments` are one change, with one impact, one set of turns and one ruling, and
  count once toward the quotas. Materiality, unheard rises and tolerances go by the whole of it.
- Adjustments add to the sheet as it stands at the ruling. So two challenges with the same entries
  both count, and it's for the chief to reject an invoice that was filed twice.
- Of several faults in `adjustments`, the refusal is for the first kind in README.md's list, at the
  first entry that has it. A null there, or for `figure`, counts as left out.
- A granted quantity begins no turn. Materiality, unheard rises and tolerances go by what it does,
  and not by what was filed. So a division that it doesn't materially hurt counts as having had no
  turn, and shows no `respond_by`, though its response still shows.
- A turn doesn't count for just any amount, so a granted quantity gets 409 `turn_needed` both if it
  would materially hurt a division that had no turn, and if it would cost one the materiality or
  more above what its turn counts for. That quantity has to be filed as its own challenge.
- A `quantity` that isn't valid gets its 400 before a 403 or a 404, like any body that can't be
  read. Its other 400s come after those. The 409s come in this order: `challenge_ended`,
  `turns_pending`, `quarter_ended`, `trapped_cost` for a challenge that can't win, `no_change`,
  `trapped_cost` for the quantity, and `turn_needed`. None of the 409s has a `field`.
- Someone who has been replaced, and retries a write with its `idempotency-key`, gets the reply that
  it had while they held the post, and nothing newer.
- The join code is checked before the name and the password, and one that can't be read from the
  body counts as missing. A server with no join code ignores one that's sent.
- A `new_password` that would be refused gets its 400 before the old one is checked. It may be the
  same as the old one, which still ends every session.
- Whoever has a leaked password can change it first, and so shut its owner out. Wrong old passwords
  are counted for the account, so anyone with one of its sessions can make a change wait or get 429.
- Accounts belong to the server, so a chief can appoint any account by its name, without its
  consent. That tells the chief nothing but that the name is taken.
- An account's name can't be an e-mail address (any name with an @ after its first character),
  since the server can't check whose it is. An older account with such a name can log in, but can't
  be appointed.
- Accounts, corporations and divisions are never deleted, since sign-offs name them.
- The chief can't also be a controller, but one person may control several divisions.
- A turn, an acceptance and a challenge belong to the division, so they carry over to a new
  controller.
- A department doesn't charge itself, and a figure that's left out is 0. A sheet is refused if a
  department, even one that costs nothing, serves no division directly or through the others.
- Odd cents go to the divisions that lost most by rounding down, and a tie to the one listed first.
- The amounts in a quarter's `workings` are each rounded by themselves, so they may be a few cents
  from adding up. They're in quotes, since they can be too large for a JSON number.
- A corporation has one quarter of each name, apart from canceled ones. Names are the same if they
  differ only in case, in spaces at either end or in how an accent was typed. Two such quarters that
  an earlier build let in both stay.
- Accepting again replaces the earlier acceptance, whoever made it. Responding again replaces only
  that account's own response, and any number of accounts may respond for a division in turn. A
  division may challenge a figure though it has accepted, and may challenge any figure or cost.
- A challenger that would be materially hurt by its own challenge gets a turn like anyone else.
- Any division that would pay more may respond until the ruling, even if the increase isn't material
  or its time is up. One that wouldn't pay more can't.
- When a challenge is upheld, the other open ones are worked out again. A division gets a new turn
  if it's now materially hurt and wasn't, or if the challenge's own increase is above what its turn
  counts for by the materiality or more. It loses its turn if it's no longer materially hurt. A
  challenge that has ended keeps the unheard rises that it last showed, and the increases too,
  unless it was granted a quantity.
- A challenge whose figure has been set by another can still be upheld with no `quantity`, which
  changes nothing.
- A challenge that other rulings have left trapping a cost, or going out of range, shows
  `can_win: false`. It hurts nobody, and can only be rejected or withdrawn. Upholding it gets 409
  `trapped_cost` or `out_of_range`, with no `field`. If a later ruling makes it possible again,
  those that it would materially hurt get a full new turn, even if they had answered.
- Deadlines go by the server's clock. If it's set back, an unanswered turn or a review is open again,
  but a ruling or a close that was saved stands.
- A canceled quarter's open challenges stay undecided.
- Nobody is sent a notice. Controllers find their turns in a quarter's list of challenges.
- Sizes: 100 divisions, 25 departments, $100 billion a department, figures up to 10^12, and 4,000
  bytes a reason. Codes are up to 40 lower-case letters, digits, hyphens or underscores.
- Quotas: a member founds 10 corporations, a corporation has 400 quarters, and a division or the
  chief files 50 challenges a quarter. Once 50 are open, only a challenger with none open may file.
