# Notes

## Rules that must always hold
1. Whichever open bids I award, in any order and at any time before they expire, the ship can carry them all, unless they're alternatives. That holds after any report, release or extension too, and makes no promise late, or a late one later.
2. Only my release cancels a promise. It starts loading within its dates unless a report or a release makes it late, and the plan then says so.
3. An award for a bid that has expired is refused.
4. Repeating an award adds nothing, and no cargo is promised again unless it was released.
5. Of a group of alternatives, at most one is promised, not counting those that were released.
6. A bid is what the cargo adds to the ship's costs, at the cheapest place that keeps these rules.
7. A bid, an award, a report, a release or an extension that I was told of survives a crash.
8. A bid's number is never given to another bid.
9. An extension changes no bid's number, price or place, and costs me no other bid. Sending it again changes nothing.
10. Repeating a verdict or a release never costs me an award.
11. Once a promise is safely within its dates, only a report or a release makes it miss them.
12. After a report, every promise whose first loading time is still to come is in the plan, unless I released it or reported it, or a later one, as loaded.

## Other rules
- The ship carries one cargo at a time. It waits where it last discharged, and then cleans its holds and sails empty, just in time to load. Each of those, and each of loading, laden sailing and discharge, is rounded up to an hour.
- Once the ship has begun cleaning or sailing for a cargo, nothing can go ahead of that one, unless a report returns it to the plan.
- Between reports, the ship is taken to follow the plan as the clock runs. There's no margin for weather, other than what the operator puts in the speeds.
- The ship doesn't set out for a cargo while its bid, or one ahead of it, is open. So a late expiry can get a cargo declined or an extension refused, and an expiry after its last loading date always does.
- A price compares the promised cargoes with and without the new one, as if it were awarded at once. Other open bids don't affect it, except by ruling out places. It counts waiting in whole seconds up to the last cargo's loading, is rounded up to a dollar, and never changes afterward.
- A price may be negative, as when a cargo spares a long cleaning.
- Bids keep their order. Of equally cheap places, a new one takes the last.
- Callers name alternatives, by giving cargoes the same group. The agent never makes two bids alternatives by itself.
- The agent knows that a cargo never comes straight after its alternative, but it leaves room for both if a third cargo could come between them. It also allows for a wait until an alternative ahead of it expires, though an award would withdraw that one at once. So with alternatives in the plan, it may decline a cargo, refuse an extension or pass over a place that trying every combination would allow, and the order of announcements can decide that. It never errs the other way.
- A group that has been won stays won, so its name can't be used again unless that promise is released.
- A cargo whose bid was lost can be announced again, and gets a new number. A decline isn't remembered.
- A verdict on a number that hasn't been given out is refused as `unknown`, and isn't remembered.
- Any caller with a token can see the plan, settle or extend any bid, report and release.
- A report or a release applies to the plan as the clock has left it. A bid that has expired by then is `expired`, and isn't withdrawn.
- If it's already time to set out on a cargo that a report returns to the plan, it's under way again at once. To release it, first report a time that's still to come.
- A returning cargo is out of reach if new figures have left it too heavy, or with no route between its ports. The report is then refused whole.
- Each report goes by its own `loaded`. So a cargo that one report named as loaded can return with the next, which is how a wrong name is mended.
- A report's time has no limit, since a ship may be laid up for long. A time past the year 9999 is shown as the last second of that year.
- A report's time that has passed counts as the start of the present second, and `missed` goes by whole seconds.
- A bid that an older build saved with fractions of a second keeps them, so it can be awarded until its exact expiry. They're ignored when its cargo is announced again, and extending it to the expiry that the plan shows is a repeat.
- A verdict or an expiry that brings a late promise within its dates doesn't move its `loads_by`, which can then be later than it need be. The promise is held to its dates all the same.
- An extension works out every `loads_by` afresh, as a new bid does. It can put off the promises behind the bid, up to their last loading times. A repeat leaves them alone.
- An extension is judged by the bid's state first. So once the bid has ended, even a repeat is refused with the outcome.
- Setting the clock back doesn't reopen a bid once a verdict, a report, a release, an extension or a new bid has saved its expiry, and doesn't bring the ship back. A repeated announcement, or a restart with new figures, saves the time too. PLAN, a decline, a repeated extension or release, and a refused report, release or extension save nothing. Nor does a verdict on an unknown number, or on a bid whose ending is already saved. One that finds its bid newly expired saves that, with the time.
- The plan holds 200 bids, and more if a report returns cargoes to it. An award is remembered for good, unless it's released. Of the lost bids, the 100,000 with the highest numbers are remembered. An older one is `unknown`, even to a repeated release.
- The chart is saved with each change. With every distance listed, that takes 3 ms at 100 ports, 0.1 s at 600 and 1 s at 2,000.
- Loading dates have to end before the year 9900, and a cargo's two ports have to differ.
- Once memory is 70% full, counting room for seven copies of the plan and chart, every ANNOUNCE gets `ERR down`, even a repeat. Verdicts, reports, releases and extensions go on until the store refuses them, at a little over 75%. On a full disk, they ask for the store's reserve.
- Counted the same way, the server won't start with memory over 72% full, or over 74% in a limit that it has started in before. An older build kept no room for those copies, so data that nearly filled its memory may now need more, if the chart or the plan is large.
- A connection is closed after an hour of silence, or a minute if it hasn't signed in.
