# Cargo Bidding Ship

This program bids for one ship in a fleet's cargo auction. You announce a cargo of grain, coal or ore, and it bids what that cargo would add to the ship's costs, or declines. It only bids if the ship could still load every cargo in time, whichever of its open bids are won. A bid that you award becomes a promise. When the ship is held up, you report where it really is, and the program says which promises will be late.

It's a TCP server that speaks lines of text, and it keeps the ship's plan on disk.

## Running an auction
Build the server, and start it with the sample ship:

    stet build
    TOKENS=desk:0123456789abcdef tmp/main --listen 127.0.0.1:7400 --ship ship.json

In another bash, sign in, announce four cargoes and award the first bid:

    exec 3<> /dev/tcp/127.0.0.1/7400
    printf '%s\n' >&3 \
      'AUTH 0123456789abcdef' \
      'ANNOUNCE soy grain 60000 Santos Qingdao 2035-04-20 2035-04-30 2035-02-20T12:00:00Z april' \
      'ANNOUNCE iron ore 70000 Tubarao Rotterdam 2035-04-15 2035-04-25 2035-02-20T12:00:00Z april' \
      'ANNOUNCE corn grain 60000 New_Orleans Rotterdam 2035-04-18 2035-04-28 2035-02-20T12:00:00Z' \
      'ANNOUNCE coke coal 65000 Norfolk Tubarao 2035-03-10 2035-03-20 2035-02-20T12:00:00Z' \
      'AWARD 1'
    sed '/^END$/q' <&3

The first cargo is 60,000 tonnes of grain from Santos to Qingdao. It has to start loading from April 20 to 30, and its bid expires on February 20. The server replies:

    OK desk
    BID 1 cargo=soy price=2185500
    BID 2 cargo=iron price=1443334
    DECLINE cargo=corn reason=no_room
    BID 3 cargo=coke price=872125
    OK 1 awarded
    FREE port=Rotterdam holds=coal at=2035-03-01T00:00:00Z
    OPEN 3 cargo=coke kind=coal from=Norfolk to=Tubarao price=872125 expires=2035-02-20T12:00:00Z loads_by=2035-03-12T02:00:00Z
    PROMISED 1 cargo=soy kind=grain from=Santos to=Qingdao price=2185500 starts=2035-03-29T05:00:00Z loads=2035-04-20T00:00:00Z free=2035-06-03T16:00:00Z loads_by=2035-04-20T00:00:00Z
    END

Soy, iron and corn all want the same days. Soy and iron are alternatives in the group `april`, so both get a bid, but corn is declined. The award withdraws the bid for iron. Its reply ends with the plan, in which soy is promised and coke is still open ahead of it.

The plan is saved in the folder `data`, or the one that you give with `--data`, so use a new folder to run the example afresh. TOKENS lists the callers, as `name:token` with commas between them. For real use, make each token from 16 random bytes.

## What's proved and what's only tested
The plan *has room* if every cargo starts loading in time, whichever open bids are won. A promise that a report or a release has made late gets a *late time* to load by, in place of its own dates.

`stet prove` proves these things for every input, and `stet prove --list-claims` has the details:
- **Every open bid can be honored.** The plan always has room for all of its bids. An award that comes in time is accepted, and withdraws only that bid's alternatives.
- **Nothing is awarded late or twice.** A late or repeated award adds nothing, and no cargo or group has two awards at once.
- **A promise keeps its dates.** The ship sets out just in time, and loads by the `loads_by` in the plan. Only a report or a release can make a promise late, and only as late as the promises alone would make it. Once the plan has room for it within its own dates again, no bid, extension or change to the ship's file takes it out of them.
- **Only a release cancels a promise.** Until then, it's in the plan, under way or recorded as discharged. A release cancels just the promise that it names, and never one that the ship has set out on.
- **A cargo that fits gets a bid,** if it's new, its expiry is still to come, its group isn't won and the plan isn't full. It takes the cheapest place that has room, and costs the plan no other bid. Announcing it again while it's in the plan gets the same bid.
- **A bid keeps its number, cargo and price,** and the number is never used again. An extension only puts off an open bid's expiry, is accepted just if there's room, and withdraws no bid. A change to the ship's file keeps every bid too.
- **An accepted report puts the ship where it says.** No promise then counts as discharged before its first loading time, unless it or a later one was named as loaded. A report or a release only withdraws a bid that has no room beside the promises and the lower numbers that stay.
- **A repeated award, rejection, expiry or release changes nothing.** Nor does a repeated extension, while its bid is open.
- **Nobody acts without a token.** No request is carried out on a connection until its token has been accepted.

The proofs are about the plan, and not the real ship. They assume that Stet's store works as its authors say, and that the data began as an empty folder, since nothing checks that an older build's records agree with its plan. They don't rule out `ERR down`, or a panic, which saves nothing and ends that connection.

These things are only tested, by `stet test --scripts`:
- Sailing, cleaning and handling times, late times and prices are worked out correctly, and so are which ports have routes and which cargoes are alternatives. The proofs rely on these.
- The server reads each request, saves the result and words the reply correctly. That includes the reason for a decline or a refusal, and when a report or a release is refused.
- A refused extension, report or release saves nothing, and the repeats above write nothing to the disk.
- Awards, rejections and passing time never take a late promise out of its dates once it's back within them.
- Discharged cargoes return to the plan in the order that they were carried, and no others return.
- The plan outlasts restarts, crashes and disk faults, and callers can act at the same time.
- The server asks for enough memory, and keeps its limits on connections.

Two things are neither proved nor tested: that the store's reserve takes a request when the disk is full or memory is over 75% full, and that a public address gets `ERR busy` after trying too many tokens.

The tests in src/scenes/ run the whole server, and src/auctions.tests compares random auctions with a slow model that tries every combination of awards. The scripts in slow/ take minutes, so run them by hand after a change to what's saved.

## The protocol
A request is one line of words. Times are in RFC 3339, and any fraction of a second is dropped. Prices are in dollars. An extension, a report or a release that's refused changes nothing.

| Request | Reply |
|-|-|
| `AUTH token`, as the first line | `OK name` |
| `ANNOUNCE id kind tonnes from to first last expires [group]` | `BID number cargo=… price=…` or `DECLINE cargo=… reason=…` |
| `AWARD number`, `REJECT number`, `EXPIRE number` | `OK number outcome` or `REFUSED number outcome`, and then the plan |
| `EXTEND number expires` | `OK number extended` or `REFUSED number reason`, and then the plan |
| `REPORT loaded port holds time` | `OK report` or `REFUSED report reason`, any `WITHDRAWN` lines, and then the plan |
| `RELEASE number` | `OK number released` or `REFUSED number reason`, any `WITHDRAWN` lines, and then the plan |
| `PLAN` | The plan |

**ANNOUNCE** asks for a bid. Loading has to start from `first` to `last`, each of which is a time, or a date that stands for the whole day in UTC. An award has to come before `expires`. Cargoes are only alternatives if you give them the same `group`. A price may be negative, as when a cargo spares a long cleaning. A decline gives the first of these reasons that applies:

| Reason | Meaning |
|-|-|
| `different_terms` | The id belongs to an open or awarded bid with other terms. |
| `expired` | The time for an award has passed. |
| `group_won` | One of its alternatives has been awarded. |
| `too_heavy` | It weighs more than the ship can take. |
| `no_route` | No distance is listed between its ports. |
| `plan_full` | The plan has as many bids as it can take. |
| `no_room` | Wherever it went in the plan, a cargo could be late or out of reach. |

**AWARD, REJECT and EXPIRE** are verdicts. The first one decides a bid, and it expires by itself if none comes. The outcome is `awarded`, `rejected`, `expired`, `withdrawn`, `released` or `unknown`. An AWARD is OK if the bid is awarded, and the other two are OK if it's lost.

**EXTEND** puts off an open bid's expiry, and the new one becomes part of the cargo's terms. The ship waits for an open bid, so it's refused as `no_room` if any cargo could then load too late. It's also refused as `earlier` for a time before the present expiry, or with the outcome of a bid that isn't open. A repeat is OK.

**REPORT** says that the ship will next be empty in `port` at `time`, which counts as now if it has passed. `holds` is `grain`, `coal`, `ore` or `clean`, and `loaded` is the bid number of the last cargo loaded, or `none`.
- The cargo under way stays so until `time` if it's the one loaded. Otherwise it returns to the head of the plan.
- A promise that the plan counts as discharged after `loaded` also returns if its first loading time is still to come, as after a clock that was ahead. So do those after it. They keep their old order, and go first.
- A report is refused as `not_started` if `loaded` isn't a promise that the ship has set out on, or else as `too_soon` if `time` isn't after that cargo's first loading time, or else as `no_route` if the port has no routes or a promise would be out of reach.

**RELEASE** hands a promise back to the fleet. It's then a lost bid, and its id and group can be won again under a new number. A repeat is OK. It's refused as `started` if the ship has set out on it, or `no_route` if another promise would be out of reach. A bid that was never a promise is refused as `open`, `rejected`, `expired`, `withdrawn` or `unknown`.

After a report or a release, no bid changes its order or its price. The promises are timed first, and one that can't load within its dates is carried as soon as possible. Then each open bid stays if it still has room, lowest number first. Each of the rest gets a line `WITHDRAWN number cargo=id`.

**PLAN** shows the cargo that's `UNDER_WAY` if there is one, where the ship is `FREE` after that, each `PROMISED` or `OPEN` bid in order, and `END`. `starts`, `loads` and `free` say what happens if no more requests come. `loads_by` is true whichever open bids are won, though a new bid or an extension can move it as far as the cargo's last loading time or its late time. A promise that loads after its own last loading time ends with `missed=` and that time.

**Errors.** A malformed request gets `ERR` and a word such as `bad_time`. The server closes the connection after `ERR unauthorized`, `unknown_command`, `too_long`, `busy` and `down`. After `ERR down` or no reply, the request may or may not have been saved. Send it again, unless it's a report (see [Limits](#limits)). A repeat doesn't list the bids that the first try withdrew, but its plan shows which are left.

## The ship's file
[ship.json](ship.json) is a sample. Its chart, `miles`, has rough distances in nautical miles, and each serves both ways unless both are listed. `cleaning_hours` is by the last cargo and then the next. Leave out `last_cargo` if the holds are clean.

`start` only counts the first time. You can change the rest for a restart, but the server won't start with figures that could break a promise or an open bid or make a late promise later, or with no route from the port where the ship is next free.

## Limits
**Mistakes that are hard to undo**
- Sending a report again isn't safe once a later one has been taken, since it puts the ship back. Look at the plan first.
- A report's time has no limit, and a mistyped one can withdraw open bids for good. Another report mends the promises, but those bids' cargoes must be announced again.
- An extension can't be taken back.
- A cargo counts as discharged once its `free` time has passed, and it only returns as described under REPORT. So report a delay before then.
- Bids whose expiry was saved while the clock was ahead stay expired.

**Alternatives**
- The server is cautious around alternatives. It leaves room for both if a third cargo could come between them, and has each wait for the expiry of one that's ahead of it. So it may decline a cargo, refuse an extension or pass over a place that trying every combination would allow, and the order of the announcements can decide that. It never errs the other way. "Room" in the proofs means this cautious test.

**Sizes and speed**
- A request has up to 1,024 bytes, and a name has up to 64 letters, digits, dots, dashes and underscores. Loading dates have to end before the year 9900.
- The plan takes 200 bids. With that many and 100 ports, the slowest request that we found takes about 0.2 s. A report can return cargoes even to a full plan, and with 3,000 of them a change takes about a second.
- The chart is saved again with each change. With every distance listed, that takes 3 ms at 100 ports, 0.1 s at 600 and 1 s at 2,000.
- An award is remembered until it's released, but only the 100,000 lost bids with the highest numbers are. An older one is `unknown`, even to a repeated release.

**The disk**
- A full disk can stop awards on any chart. Verdicts, extensions, reports and releases draw on a small reserve, and then get `ERR down` until space is freed. On a simulated full disk, the sample chart took 32 of 200 awards, 100 ports took 8 to 15, and 390 took none. Repeating a report with a past time uses up the same reserve.
- After a crash on a full disk, the server may not start until space is freed.
- Cutting the data's files or swapping its folder from outside can lose confirmed awards.
- Only one server can use a data folder at a time. A second one exits with code 3.

**Memory**
- The server won't start with too little memory to take its awards, and it answers ANNOUNCE with `ERR down` before it gets that short. It can still restart in the memory that it was running in. The limit is STET_MEMORY, or else the container's or the machine's.
- For ten callers at a time, allow 32 MB, plus 2.5 KB for each distance in the chart and 1.2 KB for each past award. With more callers and no more memory, some may get no reply.

**Callers**
- The connection isn't encrypted, so keep it on a network that you trust. Any caller with a token can send any request, about any bid.
- A connection is closed after an hour of silence, or a minute if it hasn't signed in.

**Older builds**
- Data from any older build still opens, though it may need more memory than it did. A promise that such a build discharged without keeping a record can't return.
- An older build won't open data that has something new to it, such as a late promise, a release or a discharged cargo.
