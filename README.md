# Cargo Bidding Ship

One ship's agent in a fleet's cargo auction. A caller announces a cargo of grain, coal or ore. The agent tries each place in its voyage plan, and bids what the cargo adds to its costs, or declines. It only bids if it could still load every cargo in time, whichever of its open bids are won and however late the awards come. When the ship is held up, a caller reports where it really is, and the agent says which promises will be late. It's a TCP server that speaks lines of text, and keeps its plan on disk.

## Running it

    stet build
    TOKENS=desk:0123456789abcdef tmp/main --listen 127.0.0.1:7400 --ship ship.json

TOKENS lists the callers, as `name:token` with commas between them. Make each token from 16 random bytes. The connection isn't encrypted, so keep it on a network that you trust. The plan is saved in `data`, or the folder given by `--data`. Data from any older build still opens, but an older build won't open data that has something new to it, such as a late promise, a release or a record of a discharged cargo.

The server won't start with too little memory to take its awards, and it stops bidding before it gets that short. It can then still restart in the memory that it was running in. The limit is STET_MEMORY, or else the container's or the machine's. This is enough for ten callers at a time:
- 32 MB, which includes the lost bids that it remembers
- 2.5 KB for each distance in the ship's file
- 1.2 KB for each past award, since those stay in memory for good. That allows for the longest names, and half of it will do with ids and groups of 36 characters.

So the sample ship with 150,000 past awards needs at most 210 MB. With a larger crowd and no more memory, some callers may get no reply and have to send again.

Then, in another bash:

    exec 3<> /dev/tcp/127.0.0.1/7400
    cat >&3 <<END
    AUTH 0123456789abcdef
    ANNOUNCE soy grain 60000 Santos Qingdao 2035-04-20 2035-04-30 2035-02-20T12:00:00Z april
    ANNOUNCE iron ore 70000 Tubarao Rotterdam 2035-04-15 2035-04-25 2035-02-20T12:00:00Z april
    ANNOUNCE corn grain 60000 New_Orleans Rotterdam 2035-04-18 2035-04-28 2035-02-20T12:00:00Z
    ANNOUNCE coke coal 65000 Norfolk Tubarao 2035-03-10 2035-03-20 2035-02-20T12:00:00Z
    AWARD 1
    END
    sed '/^END$/q' <&3

Soy and iron want the same days, but they're alternatives in the group `april`, so both get a bid. Corn isn't, so it's declined. The award for soy withdraws the bid for iron.

    OK desk
    BID 1 cargo=soy price=2185500
    BID 2 cargo=iron price=1443334
    DECLINE cargo=corn reason=no_room
    BID 3 cargo=coke price=872125
    OK 1 awarded
    FREE port=Rotterdam holds=coal at=2035-03-01T00:00:00Z
    OPEN 3 cargo=coke kind=coal from=Norfolk to=Tubarao price=872125 expires=2035-02-20T12:00:00Z loads_by=2035-03-12T02:00:00Z
    PROMISED 1 cargo=soy kind=grain from=Santos to=Qingdao price=2185500 starts=2035-03-29T05:00:00Z loads=2035-04-20T00:00:00Z free=2035-06-03T16:00:00Z loads_by=2035-04-20T00:00:00Z
    END

## The protocol
A request is one line of words, of up to 1,024 bytes. A name has up to 64 letters, digits, dots, dashes and underscores. A time is in RFC 3339. Any fraction of a second is dropped from it, and no reply shows one. Prices are in dollars.

| Request | Reply |
|-|-|
| `AUTH token`, as the first line | `OK name` |
| `ANNOUNCE id kind tonnes from to first last expires [group]` | `BID number cargo=… price=…` or `DECLINE cargo=… reason=…` |
| `AWARD number`, `REJECT number`, `EXPIRE number` | `OK number outcome` or `REFUSED number outcome`, and then the plan |
| `EXTEND number expires` | `OK number extended` or `REFUSED number reason`, and then the plan |
| `REPORT loaded port holds time` | `OK report` or `REFUSED report reason`, any `WITHDRAWN` lines, and then the plan |
| `RELEASE number` | `OK number released` or `REFUSED number reason`, any `WITHDRAWN` lines, and then the plan |
| `PLAN` | The plan |

**Announcing.** Loading has to start from `first` to `last`. Each is a time, or a date that stands for the whole day in UTC. An award has to come before the time `expires`. Cargoes with the same `group` are alternatives. The reasons to decline are `too_heavy`, `no_route`, `no_room`, `plan_full`, `expired`, `group_won` and `different_terms`, which means that the id belongs to an open or awarded bid with other terms.

**Settling.** The first verdict decides a bid, and it expires by itself if none comes. The outcome is `awarded`, `rejected`, `expired`, `withdrawn`, `released` or `unknown`. An AWARD is OK if the bid is awarded, and a REJECT or an EXPIRE is OK if it's lost.

**Extending** puts off an open bid's expiry to the time `expires`. That's then one of the cargo's terms, so announcing it with the old expiry gets `different_terms`. No bid changes its number, price or place, and none is withdrawn. A repeat is OK, and changes nothing. Nor does a refusal, whose reason is the outcome of a bid that isn't open, `earlier` for a time before the present expiry, or `no_room`. The ship waits for an open bid, so an extension can hold up the cargoes behind it, and `no_room` means that one of those, or the bid's own, could then load too late. A shorter extension may still fit.

**Reporting.** The ship will next be empty in `port` at `time`, which counts as now if it has passed. `holds` is `grain`, `coal`, `ore` or `clean`, and `loaded` is the bid number of the last cargo loaded, or `none`. If that's the cargo under way, it stays so until `time`. Otherwise a cargo under way returns to the head of the plan as a promise, even if the plan is full. A report is refused as `not_started` if `loaded` isn't a promise that the ship has set out on, or else as `too_soon` if `time` isn't after that cargo's first loading time, or else as `no_route` if the port has no routes or a promise would be out of reach. **Check the time before you send it, since it has no limit.** A mistyped time withdraws the open bids that it leaves no room for. Another report mends the promises, but those bids' cargoes must be announced again.

**A promise that can't have been loaded returns,** as after a clock that was ahead, or a report that named the wrong cargo. A report looks at the promises that the plan counts as discharged after `loaded`, or at all of them for `none`. If one's first loading time is still to come by the clock, it and those after it return to the head of the plan. They keep their old order, ahead of a returning cargo that was under way, even if the plan is full. There are three limits:
- **No other discharged cargo returns,** so report a delay before that cargo's `free` time.
- Bids that expired while the clock was ahead stay expired.
- A promise that an older build had already counted as discharged doesn't return, since that build kept no record of it.

**Releasing** hands a promise back to the fleet. It's then a lost bid, and its id and group can be won again under a new number. A repeat is OK. The reasons to refuse are `open`, `started` (the ship has set out on it), `no_route` (another promise would be out of reach), `unknown`, `rejected`, `expired` and `withdrawn`.

**After a report or a release,** the plan is worked out again, and no bid changes its order or its price. A refusal changes nothing.
1. The promises are timed alone. One that would start loading after its dates is late, and is carried as soon as the ship can.
2. That late time stands in for its last loading time, so no bid, extension or new figures can make it later still. Once it would load within its own dates whichever open bids are won, it's held to those dates again, and only another report or release can make it miss them. Until then, it can be put back to its late time.
3. Lowest number first, each open bid stays if it has room beside the promises and the bids kept so far. Each of the rest is lost for good, and gets a line `WITHDRAWN number cargo=id`.

**The plan** has a line for the cargo that's `UNDER_WAY` if there is one, a line for where the ship is `FREE` after that, a line for each `PROMISED` or `OPEN` bid in order, and `END`. `starts`, `loads` and `free` say what happens if no more messages come. `loads_by` is a limit that holds whichever open bids are won or lost. A new bid or an extension can move it, up to the cargo's last loading time or the late one that stands in for that. A `PROMISED` or `UNDER_WAY` line whose `loads` is after the cargo's own last loading time ends with `missed=` and that time.

**Errors.** A malformed request gets `ERR` and a word such as `bad_time`. The server closes the connection after `ERR unauthorized`, `unknown_command`, `too_long`, `busy` and `down`. After `ERR down` or no reply, the request may or may not have been saved, so send it again, which is safe. A repeat doesn't list the bids that the first try withdrew, but its plan shows which are left.

## The ship's file
[ship.json](ship.json) is a sample, with rough distances in nautical miles. `cleaning_hours` is by the last cargo and then the next. A distance serves both ways unless both are listed. Leave out `last_cargo` if the holds are clean.

`start` only counts the first time. The rest can be changed for a restart, but the server won't start with figures that could break a promise or an open bid or make a late promise later, or with no route from the port where the ship is next free.

## What's proved
A promise that a report or a release makes late gets a *late time*, which is when it can load instead. The plan *has room* if, whichever open bids are won, every cargo starts loading within its dates or by its late time. A *verdict* is an AWARD, a REJECT or an EXPIRE, and *new figures* are changes to the ship in its file.

**The plan**
- It always has room for all of its bids, and never holds a promise beside one of its alternatives.
- Only a report or a release gives a promise a late time or moves it, and only to when it would load if there were no open bids. No mix of awards takes a promise past its late time, or past its dates if it has none.
- If the plan has room for a late promise within its own dates, a new bid, an extension or new figures keep it within them. Otherwise they leave it its late time. That verdicts and passing time never take that room away is only tested.
- The ship sets out on a promise when it's time to, and no sooner. It then has time to clean and sail, and starts loading by its `loads_by`, and within its dates or by its late time. Only a new bid, an extension, new figures, a report or a release can move that limit. Only a report or passing time moves the ship.
- New figures keep every bid, in order and at its price, and don't change what the ship has already set out on. They're only taken up if they list a route from the port where it's next free.

**Each request**
- A new cargo gets a bid if it's in time, its group isn't won, the plan isn't full and some place has room. The bid takes the cheapest such place, and costs the plan no other bid. Announcing a cargo that's in the plan again gets the same bid, whatever the fractions of a second in its times.
- An award for an open bid is accepted if it comes before the bid expires, and withdraws only that bid's alternatives. A rejection or an expiry in time takes the bid out of the plan.
- A late award, a repeated one, a rejection or an expiry adds no award and removes none.
- A verdict leaves its bid no longer open, and changes nothing at all unless the saved plan had it open. A repeated release changes nothing either. That the store then writes nothing is only tested.
- An extension is only accepted for a bid that's still open, and never brings its expiry forward. A later expiry is accepted if the plan has room for it, and refused if not. Repeating it while the bid is open changes nothing.
- An extension withdraws no bid, and changes no bid's number, price, place or other terms. It can change when the cargoes load.
- A report that's accepted puts the ship where it says, and cancels no promise. The cargo under way stays so if it was loaded, and otherwise returns to the plan.
- After such a report, no promise is still recorded as discharged while its first loading time is to come, unless it or a later one was named as loaded. The report's time is after the first loading time of the one that was named.
- A release cancels no promise but the one that it names, and never one that the ship has set out on.
- A report or a release only withdraws a bid that has no room beside the promises and the lower numbers that stay. The rest keep their order.
- No request is carried out on a connection until its token has been accepted. A request that reaches the plan is passed on just as it was parsed, and none of its times has a fraction of a second.
- A verdict, an extension, a report or a release asks to be saved even when memory or the disk is short. An announcement only reaches the plan, and the server only listens, if a check has found memory to spare. That those checks ask for enough is only tested.

**Every change to the saved data,** including any that's added later
- Only an open bid is awarded, before it expires by the store's clock. An award is never changed, and is only removed if it's recorded as released. No cargo or group has two awards at once.
- An award puts a promise in the plan, with the same cargo and price, and every promise has its award. A promise only leaves when the ship sets out on it, or it's released. A cargo that time has left under way stays so, or returns to the plan.
- Until it's released, a promise is always in the plan, under way or recorded as discharged.
- A bid's number is never used again, and its cargo and price never change, except that its expiry can be put off while it's open.
- An open bid only leaves the plan with a record of how it ended. Once 100,000 lost bids are remembered, that's only tested.

**Where the proofs stop**
- They say what a request does to the plan. That the server passes every request on, saves the result and tells the caller what really happened is only tested.
- They're about the plan, and not the real ship. A cargo counts as delivered once its `free` time has passed, and a report only takes that back as described above.
- They rely on these being worked out correctly, which is only tested: the ship's sailing, cleaning and handling times, the late times, the cost of each place, which ports have routes, and which cargoes are alternatives.
- "Room" is by the agent's own check, which is more careful than it need be about alternatives (NOTES.md).
- They're about requests that finish. They don't rule out a panic, which saves nothing and ends that connection, or `ERR down` when memory or the disk is short.
- They assume that the store works as its authors say. That the plan agrees with the records of won, lost and discharged bids, and with the next bid number, is proved starting from an empty store. Nothing checks it in data from an earlier version.

**Also checked as it runs:** a change isn't saved if it would give a cargo or a group two awards, change an award, remove one that isn't released, award a bid that isn't open, or set the count of bids back. A saved plan isn't read unless it has room for its bids.

**Only tested**
- Prices, the reason given for any decline or refusal, and when a report or a release is refused.
- That a refused extension, report or release saves nothing.
- That discharged cargoes are recorded, and return, in the order that they were carried, and that no others return.
- Reading requests and writing replies. That includes the `WITHDRAWN` lines, `missed`, the clock that PLAN uses, and whether a lost bid is called `expired` or `withdrawn`.
- Keeping the plan through restarts, crashes and disk faults.
- Callers who act at once, the limits on connections, running out of memory, and working with the least memory that the server accepts. The scripts in slow/ do that with many past awards. They take minutes, so run them by hand after a change to what's saved.

Random auctions have to match a slow model on every request and on the plan's reply, and the model checks each bid against every combination of open bids. With a full plan of 200 bids and 100 ports, the slowest request that we found takes under 0.2 s. A plan that reports have made far larger is slower: with 3,000 cargoes returned, a change takes about a second.

**Neither proved nor tested:** that the store's reserve does take a verdict, an extension, a report or a release when the disk is full or memory is over 75% full, and the `ERR busy` reply to a public address that has tried too many tokens.
