# Notes

## Rules that must always hold
1. Whichever open bids I award, in any order and at any time before they expire, the ship can carry them all, unless they're alternatives.
2. Only a report or a release makes a promise miss its dates, and the plan then says so. Nothing else takes it past the late time that they gave it, or out of its own dates once it's safely back within them.
3. Only my release cancels a promise. After a report, every other promise whose first loading time is still to come is in the plan, unless I reported it, or a later one, as loaded.
4. An award for a bid that has expired is refused.
5. A cargo, or a group of alternatives, has at most one promise, not counting those that were released.
6. Repeating a verdict, an extension or a release changes nothing, and never costs me an award.
7. A bid is what the cargo adds to the ship's costs, at the cheapest place that keeps these rules.
8. A bid's number is never given to another bid.
9. An extension changes no bid's number, price or place, and costs me no other bid.
10. A bid, an award, a report, a release or an extension that I was told of survives a crash.

## Other rules
**The ship**
- It carries one cargo at a time. It waits where it last discharged, and then cleans its holds and sails empty, just in time to load. Each of those, and each of loading, laden sailing and discharge, is rounded up to an hour.
- Once it has begun cleaning or sailing for a cargo, nothing can go ahead of that one, unless a report returns it to the plan. New figures in the ship's file don't change that cargo's times.
- Between reports, it's taken to follow the plan as the clock runs. There's no margin for weather, other than what the operator puts in the speeds.
- It doesn't set out for a cargo while that bid, or one ahead of it, is open. So a late expiry can get a cargo declined, and an expiry after its last loading date always does.

**Bids**
- A price compares the promised cargoes with and without the new one, as if it were awarded at once. Other open bids don't affect it, except by ruling out places. It counts waiting in whole seconds up to the last cargo's loading, and is rounded up to a dollar.
- Bids keep their order. Of equally cheap places, a new one takes the last.
- A cargo's two ports have to differ.
- A cargo or a group stays won after its discharge, and announcing that cargo again gets its old bid.
- A cargo whose bid was lost can be announced again, and gets a new number.
- A decline isn't remembered, and nor is a verdict on a number that hasn't been given out.
- An extension is judged by the bid's state first. So once the bid has ended, even a repeat is refused with the outcome.
- A new bid, an extension, a report, a release or new figures work out every `loads_by` afresh. Verdicts and passing time leave it alone, so it can be later than it need be, even past the dates that a late promise is held to again.

**Reports and releases**
- Each applies to the plan as the clock has left it. A bid that has expired by then is `expired`, and isn't withdrawn.
- If it's already time to set out on a cargo that a report returns to the plan, it's under way again at once. To release it, first report a time that's still to come.
- A returning cargo is out of reach if new figures have left it too heavy, or with no route between its ports. The report is then refused whole.
- Each report goes by its own `loaded`, and `none` has it look at every discharged promise. So a cargo that one report named as loaded can return with the next, which is how a wrong name is mended.

**Time**
- Setting the clock back doesn't reopen a bid or bring the ship back once the time has been saved. These save it: an announcement that gets a bid, even as a repeat; a verdict on a bid that was saved as open, even if it has since expired; an accepted report; an accepted extension or release that isn't a repeat; and a restart with new figures. Nothing else does.
- A report's time that has passed counts as the start of the present second, and `missed` goes by whole seconds.
- A time past the year 9999 is shown as the last second of that year.
- A bid that an older build saved with fractions of a second keeps them, so it can be awarded until its exact expiry. They're ignored when its cargo is announced again, and extending it to the expiry that the plan shows is a repeat.

**Memory**
- Once memory is 70% full, counting seven more copies of the plan and chart, every ANNOUNCE is turned away, even a repeat. The other requests go on until the store refuses them, at a little over 75%.
- Counted the same way, the server won't start with memory over 72% full, or over 74% in a limit that it has started in before.
