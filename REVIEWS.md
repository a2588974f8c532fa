# Reviews

## 2027-01-07, at f3ce6f7 (with EXTEND)
**No bug found.**

### What I tried, on the built server
- 400 random auctions on uneven charts with missing routes, against a model of my own that tries every mix of awards. They had about 7,400 bids, 10,000 extensions, 5,700 reports and releases, and 1,000 restarts with new figures. Prices, places, refusals, withdrawals and `loads_by` agreed. With alternatives, the model allowed the caution that NOTES.md describes.
- Extensions and awards across a real expiry, odd times and numbers, the years 0000 and 9999, the longest line, a request that's cut off, and mistakes in the ship's file.
- Strangers, repeats, 100 races of two extensions with an award and a rejection, and 60 kills in the middle of extensions. None lost a confirmed extension.
- A full plan on 100 ports with long names (0.17 s at worst), a chart of 600 ports, and 104,000 lost bids. In 32 MB, bidding stopped after 60,000 awards, and verdicts and extensions went on, also after a restart.
- Two servers on one folder, data reached through a link, and each data file cut, damaged or removed.

I didn't try a full disk, or setting the clock back.

### For the owner to decide
Each follows from a ticket, a known gap or outside damage to the data, but could hurt a user. They use the sample ship, and "the sample plan" is coke and soy promised, with steam (3) and corn (4) open.

1. **Sending a report again isn't always safe,** though README.md says so of every request. In the sample plan, send `REPORT none Rotterdam coal 2035-03-03T00:00:00Z`, and then the same with 03-12, which shows coke as `missed`. If the first caller got no reply and sends theirs again, it gets `OK report`, the ship goes back to 03-03, and `missed` is gone. Should a report say when it was made?
2. **An extension can make a promise miss dates that it had come back within.** You've left this for a later ticket. Win README.md's soy, but to Rotterdam with the dates 2035-04-05 to 2035-04-25. Send `REPORT none Tubarao coal 2035-04-19T18:00:00Z` and `ANNOUNCE iron ore 1000 Tubarao Santos 2035-04-19 2035-04-25 2035-02-20T12:00:00Z`. Restart with 104 hours to clean from coal to grain, and soy is in time. `EXTEND 2 2035-04-20T08:00:00Z` is then accepted, and soy is `missed` again. After a fresh report it's refused, as README.md says.
3. **A mistyped extension can't be taken back.** Announce `far grain 60000 Santos Rotterdam 2035-09-05 2035-09-25 2035-02-20T12:00:00Z`, and extend it to 08-22 in place of 02-22. The correction gets `earlier`, so the price stands for six more months unless the bid is given up.
4. **A wrong `loaded`, or a late report, is hard to mend.** After `REPORT none` with a later time, for a cargo that's really aboard, the right report gets `not_started`. The way back is to report the ship as free now, so that it sets out again. And a cargo that the plan counts as discharged can't be brought back or released (`started`), even if it was never loaded.
5. **The order of alternatives can cost an extension.** In one group, announce grain from Santos for May 5 to 25, and then coal from Norfolk for March 10 to 12, both expiring on 2035-02-20. Extending the grain to March 2 gets `no_room`. Announced the other way round, it's accepted.
6. **Two kinds of outside damage lose confirmed awards.** If the server is killed and data/state.1 is then cut to 4,096 bytes, it starts with only a line in its log. The sample plan's awards are gone, and number 3 is given out again. After a clean stop, it refuses such a file. And if the data folder is swapped for a copy while it runs, an award sent at once is confirmed, but saved only in the old folder. Half a second later, one gets `ERR down`.
7. **Fractions of a second count, but aren't shown.** A last loading date ends at 23:59:59.000, so a report that has the ship ready at 23:59:59.999 that day withdraws the bid, or shows the promise as `missed`. Extending to the expiry that the plan shows gets `earlier`, if the real one has a fraction.

## 2027-01-07, at 1edd641 (where the review above didn't look)
**One small bug,** which takes far more awards than one ship would win. I found none in bidding or in keeping promises.

### The bug: a restart accepts too little memory for the saved awards
- **Input.** Use the sample ship with `free_at` in the past, and no STET_MEMORY. For each N from 1 to 150,000, with ID as N padded to 36 digits, send the lines below. Get one more bid, 150001, and leave it open. Stop the server, start it with `STET_MEMORY=32M`, and send `AWARD 150001`.

      ANNOUNCE ID coal 1 Norfolk Santos 2026-01-01 2095-01-01 2089-01-01T00:00:00Z ID
      AWARD N
      REPORT N Norfolk coal 2026-01-01T00:00:00Z

- **Right answer.** Either `OK 150001 awarded`, or a refusal to start. README.md says "The server won't start with too little memory to take its awards", and that about 32 MB is enough.
- **What it did.** It started, and the award got `ERR down`. With 180,000 awards, it printed `listening on` and then didn't even answer AUTH. Both took the award in 48 MB. In 24 MB, which it also accepts, 100,000 awards beside 100,000 lost bids were enough for `ERR down`.

### What I tried, on the built server
A tracer set the server's clock, failed its syncs, and gave its data folder a quota in place of a really full disk.
- 293 random auctions with a moving clock, checked against every mix of awards. They had 10,000 bids, 9,600 steps forward (most to the second of an expiry, a departure or a discharge, or the one before), 770 steps back, 2,400 kills, and 500 reports with a cargo under way. Prices, limits and `missed` were right, and the ship did what the plan had said.
- A full disk, with charts of 6 to 450 ports, and restarts on it. In the sample plan, bidding stopped, and an award, an extension, a report and a release were all taken.
- 60 runs of 12 callers who sent the same bids and awards in pairs, with failed syncs, and then a kill or a SIGTERM. No confirmed bid or award was lost, and no number was given twice.
- Data from the first version and from the one before EXTEND, and going back to each. It behaved as README.md says.
- The slowest ship with the highest costs, and a plan that runs thousands of years past 9999, through a restart.
- 600 slow announcements sent without waiting, callers who never read, and 900 strangers in 32 MB. Other callers were still served. On a full plan with long names, one decline took 0.24 s on average, a little over README.md's 0.2 s.
- CRLF, tabs, blank lines, NUL, a byte at a time, and a port listed twice in the ship's file.

### For the owner to decide
Each follows from a ticket or a gap that README.md or NOTES.md names. The numbers go on from the review above.

8. **A clock that's briefly far ahead wipes the promises for good.** In the sample plan on 2035-01-01, let the clock show 2036 for one verdict, even `AWARD 99`, which is refused as `unknown`. Put the clock right, and send `REPORT none Rotterdam coal 2035-03-01T00:00:00Z`. The plan stays empty, though `AWARD 1` gets `OK 1 awarded`, and `RELEASE 1` gets `started`. Another cargo on coke's days then gets a bid, so the ship can be booked twice. Should a cargo be able to return while its loading dates are still to come?
9. **A full disk stops awards much sooner than the 400 ports in NOTES.md suggest.** The sample ship with 200 open bids took 32 awards. With 100 ports it took 8 to 15, with 200 ports 4, with 250 to 330 just one, on its second try, and with 390 none. Then awards got `ERR down`, with over half of the reserve unused, so a bid could expire while its award waits. The counts depend on when the store last rewrote its log.
10. **Repeats use up that reserve while the ship is idle.** With 100 ports, `free_at` in the past and two bids, award the first and fill the disk. After 12 repeats of `AWARD 1`, `AWARD 2` gets `ERR down`. On the sample chart it takes about 1,000. With `free_at` still to come, 3,000 repeats did no harm.
11. **After a crash on a full disk, the server may not start,** so nobody can even see the plan. I saw it with 100 ports and 200 bids, and with 250 ports and 5. It says how much space to free. In the first case I freed it, and every confirmed award was there.
12. **A report can have a cargo discharged before its first loading date.** In the sample plan on 03-05, send `REPORT 1 Norfolk clean 2035-03-08T00:00:00Z`, with 1 in place of `none`. It gets `OK report`, and coke shows `loads` on 03-12 and `free` on 03-08. On 03-08 the promise leaves the plan for good, as in point 4, though it can't load until 03-10. Should such a report be refused?
