# Reviews

## 2027-01-07, at faf71b6: no bug found
Tried on the built server:
- 900 random sheets and about 10,400 challenges, with kills and restarts, against a separate model
  in exact fractions. About 3,000 were granted a quantity. Bills, unheard rises, acceptances,
  movements, turns, refusals and paging all matched.
- Odd quantities, sheets, names, reasons and join codes, a stranger on the routes, a retry across a
  restart, and README.md's example.
- 120 races of two grants, a withdrawal and an acceptance. Each left a consistent record.
- Eight quarters left for an hour with the server down, and then rulings, grants, a late response
  and closes. One-hour turns and reviews had ended, and a two-hour turn still blocked its ruling.
- The largest sheet, with 150 open challenges. The slowest ruling took 0.27 s.
- Data from two earlier builds, through a link, and in use by a second server. A journal that was
  halved, emptied or had a bit flipped stopped the start. With its last 300 bytes cut, the server
  started without the last ruling, and logged that.

### Gaps, for the owner to decide
Most of these are deliberate. The amounts are in cents, for README.md's sheet, a materiality of
20000 and retail claiming 15 servers.
1. The ticket lets the chief grant any quantity, but 44 and 13 get 409 `turn_needed`, while 43 and
   14 are granted. Filing 13 gives wholesale a whole new turn, though it had responded. This is
   NOTES.md's open question.
2. A grant can cost a division more than it answered on. After 37 was upheld, wholesale had an
   unheard rise of 18241, and responded to a claim of 36, which cost it 6364. The chief granted 34,
   which cost it 19545. That left it 37786 above its published bill, with an unheard rise of 0.
3. A chief can appoint a second account of their own, respond and accept for a division, and put the
   real controller back. The only trace is the name, and that can look the same: "walt" with a
   Cyrillic "a" can sign up and be appointed.
4. After a quarter is canceled, `GET /quarters/:id/bills/:division` gives just what it did before,
   with `is_accepted: true` and no sign that the bill is void. Its challenges still show `open`.
5. An invoice that's filed twice counts twice, with no warning. Adding 18000 to computing twice made
   the total 1206000, and gave nobody a turn.
6. A figure that's left out is 0, with no warning. Without retail's servers, the bills are 136800
   and 1033200, and not 560000 and 610000.
7. A quarter can be billed twice under names that look alike: "2027 Q1" with one space, two spaces,
   a no-break space, or a zero-width space at the end.
8. A handover needs no consent, and the old chief gets 404 at once, so naming the wrong account
   gives the corporation away.
9. Wrong join codes aren't limited: 2,000 guesses took 0.14 s. One account stored 560 MB in 20 s,
   within its quotas, though that didn't fill this server.
10. A rise under a build without unheard rises is forgotten. One of 5944 showed `unheard_cents: 0`
    after the upgrade.
11. A turn can pass with no chance to use it. The server was down for all but seconds of wholesale's
    hour, and on restart the chief could at once raise its bill by 203462. A quarter that nobody had
    accepted could be closed at once too.
