# Reviews

## 2027-01-07, at f3ce6f7 (with EXTEND)
**No bug found.**

### What I tried, on the built server
- 400 random auctions on uneven charts with missing routes, against a model of my own that tries every mix of awards. They had about 7,400 bids, 10,000 extensions, 5,700 reports and releases, and 1,000 restarts with new figures. Prices, places, refusals, withdrawals and `loads_by` agreed. With alternatives, the model allowed the caution that NOTES.md describes.
- Extensions and awards across a real expiry, odd times and numbers, the years 0000 and 9999, the longest line, a request that's cut off, and mistakes in the ship's file.
- Strangers, repeats, 100 races of two extensions with an award and a rejection, and 60 kills in the middle of extensions. None lost a confirmed extension.
- A full plan on 100 ports with long names (0.17 s at worst), a chart of 600 ports, and 104,000 lost bids. In 32 MB, bidding stopped after 60,000 awards, and verdicts and extensions went on, also after a restart.
- Two servers on one folder, data reached through a link, and each data file cut, damaged or removed.

I didn't try a full disk, or setting the clock back.

### For the owner to decide
Each follows from a ticket, a known gap or outside damage to the data, but could hurt a user. They use the sample ship, and "the sample plan" is coke and soy promised, with steam (3) and corn (4) open.

1. **Sending a report again isn't always safe,** though README.md says so of every request. In the sample plan, send `REPORT none Rotterdam coal 2035-03-03T00:00:00Z`, and then the same with 03-12, which shows coke as `missed`. If the first caller got no reply and sends theirs again, it gets `OK report`, the ship goes back to 03-03, and `missed` is gone. Should a report say when it was made?
2. **An extension can make a promise miss dates that it had come back within.** You've left this for a later ticket. Win README.md's soy, but to Rotterdam with the dates 2035-04-05 to 2035-04-25. Send `REPORT none Tubarao coal 2035-04-19T18:00:00Z` and `ANNOUNCE iron ore 1000 Tubarao Santos 2035-04-19 2035-04-25 2035-02-20T12:00:00Z`. Restart with 104 hours to clean from coal to grain, and soy is in time. `EXTEND 2 2035-04-20T08:00:00Z` is then accepted, and soy is `missed` again. After a fresh report it's refused, as README.md says.
3. **A mistyped extension can't be taken back.** Announce `far grain 60000 Santos Rotterdam 2035-09-05 2035-09-25 2035-02-20T12:00:00Z`, and extend it to 08-22 in place of 02-22. The correction gets `earlier`, so the price stands for six more months unless the bid is given up.
4. **A wrong `loaded`, or a late report, is hard to mend.** After `REPORT none` with a later time, for a cargo that's really aboard, the right report gets `not_started`. The way back is to report the ship as free now, so that it sets out again. And a cargo that the plan counts as discharged can't be brought back or released (`started`), even if it was never loaded.
5. **The order of alternatives can cost an extension.** In one group, announce grain from Santos for May 5 to 25, and then coal from Norfolk for March 10 to 12, both expiring on 2035-02-20. Extending the grain to March 2 gets `no_room`. Announced the other way round, it's accepted.
6. **Two kinds of outside damage lose confirmed awards.** If the server is killed and data/state.1 is then cut to 4,096 bytes, it starts with only a line in its log. The sample plan's awards are gone, and number 3 is given out again. After a clean stop, it refuses such a file. And if the data folder is swapped for a copy while it runs, an award sent at once is confirmed, but saved only in the old folder. Half a second later, one gets `ERR down`.
7. **Fractions of a second count, but aren't shown.** A last loading date ends at 23:59:59.000, so a report that has the ship ready at 23:59:59.999 that day withdraws the bid, or shows the promise as `missed`. Extending to the expiry that the plan shows gets `earlier`, if the real one has a fraction.
