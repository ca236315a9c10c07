# Notes

## Open questions about the spec
None.

## Rules that must always hold
README.md defines the terms.

1. The divisions' charges add up to the original costs, to the cent. Those are the departments' own
   costs as published, plus the upheld changes to them. Nothing else changes a cost.
2. My division pays its own share, to within a cent, counting what the support departments charge
   one another. Each line of my bill is less than a cent from its exact amount, and the lines add up
   to the bill.
3. My bill is always its published amount plus its movements, to the cent.
4. My acceptance stands only while my bill stays within the tolerance that I stated, and nobody else
   can take it away while it does.
5. No challenge is decided before every division that it would materially hurt has had its turn.
   However a change is split into challenges, my bill never rises by the materiality or more without
   one, and my silence never counts for more than the lowest increase that I was shown during it.
6. A challenge takes effect whole or not at all. If the whole leaves my bill as it was, I get no
   turn and my acceptance stands.
7. Once the chief has granted a quantity, the figure has just that quantity, and no other figure or
   cost has changed. The record always shows both what was asked for and what was granted.
8. Nobody but me can take my response off the record.
9. A quarter isn't closed over an open challenge, and once it's closed it never changes.
10. Only my division's controller speaks for it, and only the finance chief rules and closes.
11. Nobody outside my corporation sees or changes anything in it.
12. While a join code is set, nobody gets an account without it.

## Other rules
### Accounts
- The join code is checked before the name and the password, and one that can't be read from the
  body counts as missing. A server with no join code ignores one that's sent.
- Any name with an @ after its first character counts as an e-mail address. An older account with
  such a name can log in, but can't be appointed.
- A `new_password` that would be refused gets its 400 before the old one is checked. It may be the
  same as the old one, which still ends every session.
- Whoever has a leaked password can change it first, and so shut its owner out. Wrong old passwords
  are counted for the account, so anyone with one of its sessions can make a change wait or get 429.
- Accounts, and quarters, can have different names that look alike.

### Posts
- A chief can appoint any account on the server by its name, without its consent, which tells the
  chief only that the name is taken. A handover needs no consent either. It gives the new chief the
  whole corporation at once, and only that account can give it back.
- One account may control several divisions.
- Accounts, corporations and divisions are never deleted, since sign-offs name them.
- A division can't be left without a controller.
- A turn, an acceptance and a challenge belong to the division, so they carry over to a new
  controller. A chief's challenges carry over to the new chief.
- Accepting again replaces the earlier acceptance, whoever made it. A controller can't take one
  back, even one from a chief's second account, whose only trace is the name on it.
- One account can file for a division, become chief, and rule on that.
- Someone who has been replaced, and retries a write with its `idempotency-key`, gets the reply that
  it had while they held the post, and nothing newer.

### Quarters
- A corporation has one quarter of each name, apart from canceled ones. Names are the same if they
  differ only in case, in spaces at either end or in how an accent was typed.
- The chief can't change a published quarter's materiality or `response_hours`, or extend a turn.
- A department doesn't charge itself, and a figure that's left out is 0. Even a department that
  costs nothing has to serve a division, directly or through the others.
- Odd cents go to the divisions that lost most by rounding down, and a tie to the one listed first.
- The amounts in a quarter's `workings` are each rounded by themselves, so they may be a few cents
  from adding up. They're in quotes, since they can be too large for a JSON number.
- A change to the sheet begins the review again even if it moves no bill. A closed quarter shows who
  didn't accept.

### Challenges
- A division may challenge any figure or cost, even after it has accepted.
- A challenge's `adjustments` count once toward the quotas. Materiality, unheard rises and
  tolerances go by the whole of them.
- Two challenges with the same adjustments both count, so it's for the chief to reject an invoice
  that was filed twice.
- Of several faults of one kind in `adjustments`, the refusal is for the first entry that has it. A
  null there, or for `figure`, counts as left out.
- A challenge whose figure has been set by another can still be upheld with no `quantity`, which
  changes nothing.
- A challenge that can't win hurts nobody, and can only be rejected or withdrawn. Upholding it gets
  409 `trapped_cost` or `out_of_range`, with no `field`.
- A challenge that has ended keeps the unheard rises that it last showed, and the increases too,
  unless it was granted a quantity.
- A ruling ignores a `quantity` in its URL, and a withdrawal or a cancel drops a `reason`.

### Turns
- A division that a ruling leaves materially hurt by another challenge, when it wasn't before, gets
  a full new turn on it. That's so even if it had responded, as to a challenge that for a while
  couldn't win.
- Any division that would pay more may respond until the ruling, even if the increase isn't material
  or its time is up. One that wouldn't pay more can't. Any number of accounts may respond for it in
  turn, and responding again replaces only that account's own response.
- A challenger that its own challenge would materially hurt gets a turn like anyone else.
- A division can hold up the close with challenges that hurt only itself. The chief can replace its
  controller.
- Deadlines go by the server's clock. If it's set back, a turn with no response or a review is open
  again, but a ruling or a close that was saved stands.

### Granted quantities
- A granted quantity begins no turn. Materiality, unheard rises and tolerances go by what it does,
  and not by what was filed. So a division that it doesn't materially hurt counts as having had no
  turn, and shows no `respond_by`, though its response still shows.
- A `quantity` that isn't valid gets its 400 before a 403 or a 404, like any body that can't be
  read. Its other 400s come after those. The 409s come in this order: `challenge_ended`,
  `turns_pending`, `quarter_ended`, `trapped_cost` for a challenge that can't win, `no_change`,
  `trapped_cost` for the quantity, and `turn_needed`. None of the 409s has a `field`.
- A chief who has filed 50 challenges in a quarter can't file the one that `turn_needed` asks for.

### Data from an earlier build
- If it was saved without unheard rises, each starts at 0, so rises before then don't count toward a
  turn.
- A saved turn keeps its deadline, and starts from the amount that it counted for there, even if its
  increase had already fallen. So rule 5 covers only what its increase changes to from then on.
- Two quarters of one name that an earlier build let in both stay.

### Limits
- A corporation has up to 100 divisions, and a sheet up to 25 departments. A reason has up to 4,000
  bytes, and can't be blank. The name of a division, a department or a basis has up to 40 lower-case
  letters, digits, hyphens or underscores.
- `response_hours` is 1 to 2,160, and the materiality is at least a cent.
- The quotas are that an account founds 10 corporations, a corporation has 400 quarters, and a
  division or the chief files 50 challenges a quarter. Once 50 are open, only a challenger with none
  open may file.
