# Reviews

## 2027-01-07, at faf71b6: no bug found
Tried on the built server:
- 900 random sheets and about 10,400 challenges, with kills and restarts, against a separate model
  in exact fractions. About 3,000 were granted a quantity. Bills, unheard rises, acceptances,
  movements, turns, refusals and paging all matched.
- Odd quantities, sheets, names, reasons and join codes, a stranger on the routes, a retry across a
  restart, and README.md's example.
- 120 races of two grants, a withdrawal and an acceptance. Each left a consistent record.
- Eight quarters left for an hour with the server down, and then rulings, grants, a late response
  and closes. One-hour turns and reviews had ended, and a two-hour turn still blocked its ruling.
- The largest sheet, with 150 open challenges. The slowest ruling took 0.27 s.
- Data from two earlier builds, through a link, and in use by a second server. A journal that was
  halved, emptied or had a bit flipped stopped the start. With its last 300 bytes cut, the server
  started without the last ruling, and logged that.

### Gaps, for the owner to decide
Most of these are deliberate. The amounts are in cents, for README.md's sheet, a materiality of
20000 and retail claiming 15 servers.
1. The ticket lets the chief grant any quantity, but 44 and 13 get 409 `turn_needed`, while 43 and
   14 are granted. Filing 13 gives wholesale a whole new turn, though it had responded. This is
   NOTES.md's open question.
2. A grant can cost a division more than it answered on. After 37 was upheld, wholesale had an
   unheard rise of 18241, and responded to a claim of 36, which cost it 6364. The chief granted 34,
   which cost it 19545. That left it 37786 above its published bill, with an unheard rise of 0.
3. A chief can appoint a second account of their own, respond and accept for a division, and put the
   real controller back. The only trace is the name, and that can look the same: "walt" with a
   Cyrillic "a" can sign up and be appointed.
4. After a quarter is canceled, `GET /quarters/:id/bills/:division` gives just what it did before,
   with `is_accepted: true` and no sign that the bill is void. Its challenges still show `open`.
5. An invoice that's filed twice counts twice, with no warning. Adding 18000 to computing twice made
   the total 1206000, and gave nobody a turn.
6. A figure that's left out is 0, with no warning. Without retail's servers, the bills are 136800
   and 1033200, and not 560000 and 610000.
7. A quarter can be billed twice under names that look alike: "2027 Q1" with one space, two spaces,
   a no-break space, or a zero-width space at the end.
8. A handover needs no consent, and the old chief gets 404 at once, so naming the wrong account
   gives the corporation away.
9. Wrong join codes aren't limited: 2,000 guesses took 0.14 s. One account stored 560 MB in 20 s,
   within its quotas, though that didn't fill this server.
10. A rise under a build without unheard rises is forgotten. One of 5944 showed `unheard_cents: 0`
    after the upgrade.
11. A turn can pass with no chance to use it. The server was down for all but seconds of wholesale's
    hour, and on restart the chief could at once raise its bill by 203462. A quarter that nobody had
    accepted could be closed at once too.

## 2027-01-08, at 706891a: one small bug
### Bug: a bill's odd cent can go on the wrong department's line
Appoint controllers for these three divisions, publish this sheet, and
`GET /quarters/:id/bills/retail`:

```json
{"divisions": ["retail", "wholesale", "online"],
 "departments": [
   {"name": "computing", "cost_cents": 900000, "basis": "servers"},
   {"name": "personnel", "cost_cents": 100000, "basis": "headcount"}],
 "figures": {"servers": {"retail": 40}, "headcount": {"retail": 10, "wholesale": 10, "online": 10}}}
```

- **Right answer:** the bill of 933334 has lines of 900000 for computing and 33334 for personnel.
  Retail is computing's only user, so there's nothing to round there. The odd cent is personnel's.
- **What it did:** the lines are **900001** and 33333. So computing charges more than its whole
  cost, which `workings` shows as 900000, and personnel's three lines come to 99999.
- With personnel at 200000 and the 40 servers at online, online's computing line is **899999**. With
  the first costs and 40 servers each, retail's is **300001**, and the others' are 300000.

The bills themselves are right, and each one's lines add up to it. Of 29,074 lines on random sheets,
7 were a cent or more from their exact amounts, and the worst was 1.11 cents out. A test allows a
line 2.5 cents, but README.md and NOTES.md warn only of the rounding in `workings`.

### Also tried, with no bug found
- 380 quarters and about 13,700 challenges against a separate model, for 65 minutes of real time, so
  that turns and reviews ran out while the server was up. About 650 rulings followed a turn that had
  run out, and 130 closes a review. All matched.
- 3,200 sparse or extreme sheets against exact fractions, for bills, `workings` and `trapped_cost`.
- Repeated and misspelled JSON keys, other encodings, bad cursors, logging out, appointing accounts
  whose names look alike, and a division that was added after publication.
- An idempotency key with another body, route, user or session, and sent by 24 callers at once.
- 32,000 keyed writes from 8 callers, retried through 24 kills and stops. Each counted once.
- The largest sheet with all 5,050 challenges upheld, and then 100 callers at once. Published
  amounts and the order of movements were right, and a bill took 0.01 s.
- Starting with each data file missing, and going back to the build at d2d6933 before and after a
  grant. The server kept its data, or refused to start.

### More gaps, for the owner to decide
The amounts are for the same sheet and materiality as in the first review's gaps.

12. A chief can erase an objection without a second account. Walt opposed retail's challenge. The
    chief gave wholesale to Rita, retail's controller, who responded `supports`, and then upheld it
    and put Walt back. The challenge has no trace of his response.
13. One account can file for a division and then rule. Rita filed, was replaced, was made chief and
    upheld her own challenge.
14. One division can hold up a quarter by itself. Retail claimed 50 servers, which hurts only
    retail, and the chief could neither reject that nor close. It could withdraw and file again 49
    times, with a full turn each time. With 72 hours a turn, that would be 150 days.
15. A chief who has filed 50 challenges, even withdrawn ones, can't file the one that `turn_needed`
    asks for.
16. No route changes a password or ends another session, so a stolen one can't be shut out, except
    by giving its post to another account. A chief who loses theirs can't be replaced at all.
17. A division can't be removed or left without a controller. Until they're replaced, its controller
    reads later quarters that it has no part in.
18. With `STET_MEMORY=256M`, a stranger filled the server in 11 s. Another corporation's controller
    then got 507 for a response, while their turn ran on.
19. A ruling ignores `?quantity=30` in its URL, and upholds what was filed. A withdrawal or a cancel
    takes a `reason` with 200, and drops it.
20. A retry of a ruling whose reply was 2.5 MB got 409 `already_done` with memory to spare, though
    README.md gives only a shortage as the cause. That took 100 responses of control characters.
21. A turn that runs out counts for the amount at its start, and not the one shown during it. A
    credit of 900000 to computing, upheld just after retail filed, left wholesale seeing 26538 for
    its whole hour. It stayed silent. The chief could then grant 0 servers, which cost it 55200.
    In a second quarter, the credit was reversed, with a turn of its own, and retail's challenge was
    then upheld at once for 203462.
