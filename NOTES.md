# Notes

## Open questions about the spec
Each has the answer that the program gives today.

- **What is "materially hurt"?** A division would pay at least the quarter's `materiality_cents`
  more. The finance chief sets that when publishing the quarter, and can't change it. Each challenge
  is measured by itself, so several small ones can add up to more without giving anyone a turn.
- **What if a division never responds?** Its turn ends after the quarter's `response_hours`, so that
  silence can't block a ruling for ever.
- **Must every division accept before the quarter closes?** No. The chief may close without an
  acceptance once `response_hours` have passed since the figures last changed. The closed quarter
  shows who didn't accept.
- **Does a bill that falls break an acceptance?** Yes. The tolerance applies in both directions.
- **May the chief correct a published cost?** No. The chief cancels the quarter and publishes it
  again, and everyone signs off anew.

## Rules that must always hold
1. The divisions' charges add up to the original costs, to the cent.
2. My division pays its own share, to within a cent, counting what the support departments charge
   one another.
3. My acceptance stands only while my bill stays within the tolerance that I stated.
4. No challenge is decided before every division that it would materially hurt has had its turn.
5. Only my division's controller speaks for it, and only the finance chief rules and closes.
6. A quarter isn't closed over an open challenge, and once it's closed it never changes.
7. Nobody outside my corporation sees or changes anything in it.

## Other rules
- Accounts belong to the server, so a chief can appoint any account by its name, without its
  consent. That tells the chief nothing but that the name is taken.
- Accounts, corporations and divisions are never deleted, since sign-offs name them.
