# Cargo Bidding Ship

One ship's agent in a fleet's cargo auction. A caller announces a cargo of grain, coal or ore. The agent tries each place in its voyage plan, and bids what the cargo adds to its costs, or declines. It only bids if it could still load every cargo in time, whichever of its open bids are won and however late the awards come. It's a TCP server that speaks lines of text, and keeps its plan on disk.

## Running it

    stet build
    TOKENS=desk:0123456789abcdef tmp/main --listen 127.0.0.1:7400 --ship ship.json

TOKENS lists the callers, as `name:token` with commas between them. Make each token from 16 random bytes. The connection isn't encrypted, so keep it on a network that you trust. The plan is saved in `data`, or the folder given by `--data`.

The server won't start with too little memory to take its awards. About 32 MB, and 2.5 KB for each distance in the ship's file, is enough for ten callers at a time. With a larger crowd and no more memory, some may get no reply and have to send again. The limit is STET_MEMORY, or else the container's or the machine's.

Then, in another bash:

    exec 3<> /dev/tcp/127.0.0.1/7400
    cat >&3 <<END
    AUTH 0123456789abcdef
    ANNOUNCE soy grain 60000 Santos Qingdao 2035-04-20 2035-04-30 2035-02-20T12:00:00Z april
    ANNOUNCE iron ore 70000 Tubarao Rotterdam 2035-04-15 2035-04-25 2035-02-20T12:00:00Z april
    ANNOUNCE corn grain 60000 New_Orleans Rotterdam 2035-04-18 2035-04-28 2035-02-20T12:00:00Z
    ANNOUNCE coke coal 65000 Norfolk Tubarao 2035-03-10 2035-03-20 2035-02-20T12:00:00Z
    AWARD 1
    END
    sed '/^END$/q' <&3

Soy and iron want the same days, but they're alternatives in the group `april`, so both get a bid. Corn isn't, so it's declined. The award for soy withdraws the bid for iron.

    OK desk
    BID 1 cargo=soy price=2185500
    BID 2 cargo=iron price=1443334
    DECLINE cargo=corn reason=no_room
    BID 3 cargo=coke price=872125
    OK 1 awarded
    FREE port=Rotterdam holds=coal at=2035-03-01T00:00:00Z
    OPEN 3 cargo=coke kind=coal from=Norfolk to=Tubarao price=872125 expires=2035-02-20T12:00:00Z loads_by=2035-03-12T02:00:00Z
    PROMISED 1 cargo=soy kind=grain from=Santos to=Qingdao price=2185500 starts=2035-03-29T05:00:00Z loads=2035-04-20T00:00:00Z free=2035-06-03T16:00:00Z loads_by=2035-04-20T00:00:00Z
    END

## The protocol
A request is one line of words, of up to 1,024 bytes. A name has up to 64 letters, digits, dots, dashes and underscores. A time is in RFC 3339, and prices are in dollars.

| Request | Reply |
|-|-|
| `AUTH token`, as the first line | `OK name` |
| `ANNOUNCE id kind tonnes from to first last expires [group]` | `BID number cargo=… price=…` or `DECLINE cargo=… reason=…` |
| `AWARD number`, `REJECT number`, `EXPIRE number` | `OK number outcome` or `REFUSED number outcome`, and then the plan |
| `PLAN` | The plan |

**Announcing.** Loading has to start from `first` to `last`. Each is a time, or a date that stands for the whole day in UTC. An award has to come before the time `expires`. Cargoes with the same `group` are alternatives. The reasons to decline are `too_heavy`, `no_route`, `no_room`, `plan_full`, `expired`, `group_won` and `different_terms`, which means that the id belongs to an open or awarded bid with other terms.

**Settling.** The first verdict decides a bid, and it expires by itself if none comes. The outcome is `awarded`, `rejected`, `expired`, `withdrawn` or `unknown`. An AWARD is OK if the bid is awarded, and a REJECT or an EXPIRE is OK if it's lost.

**The plan** has a line for the cargo that's `UNDER_WAY` if there is one, a line for where the ship is `FREE` after that, a line for each `PROMISED` or `OPEN` bid in order, and `END`. `starts`, `loads` and `free` say what happens if no more messages come. `loads_by` is a limit that holds whatever becomes of the open bids. A new bid can move it, within the cargo's dates.

**Errors.** A malformed request gets `ERR` and a word such as `bad_time`. The server closes the connection after `ERR unauthorized`, `unknown_command`, `too_long`, `busy` and `down`. After `ERR down` or no reply, the request may or may not have been saved, so send it again, which is safe.

## The ship's file
[ship.json](ship.json) is a sample, with rough distances in nautical miles. `cleaning_hours` is by the last cargo and then the next. A distance serves both ways unless both are listed. Leave out `last_cargo` if the holds are clean.

`start` only counts the first time. The rest can be changed for a restart, but the server won't start with figures that could break a promise or an open bid, or with no route from the port where the ship is next free.

## What's proved
**The plan**
- It always has room for every open bid, whatever mix of announcements, verdicts, new figures and passing time led to it, and it never holds a promise beside one of its alternatives.
- The ship sets out on a promise when it's time to, and no sooner. It then has time to clean and sail, and starts loading within the cargo's dates and by its `loads_by`. Only a new bid or new figures can move that limit.
- New figures keep every bid, in order and at its price, and don't change what the ship has already set out on. They're only taken up if they list a route from the port where it's next free.

**Each request**
- A new cargo gets a bid if it's in time, its group isn't won, the plan isn't full and some place has room. The bid takes the cheapest such place, and costs the plan no other bid. Announcing a cargo that's in the plan again gets the same bid.
- An award for an open bid is accepted if it comes before the bid expires, and withdraws only that bid's alternatives. A rejection or an expiry in time takes the bid out of the plan.
- A late award, a repeated one, a rejection or an expiry adds no award and removes none.
- No request is carried out on a connection until its token has been accepted. The plan is given the cargo or the verdict that was parsed.
- A verdict asks the store to take it even when room is short. An announcement only reaches the plan if memory has room to spare.

**Every change to the saved data,** including any that's added later
- Only an open bid is awarded, before it expires by the store's clock. An award is never changed or removed, and no cargo or group is awarded twice.
- An award puts a promise in the plan, with the same cargo and price, and every promise has its award. A promise only leaves when the ship sets out on it.
- A bid's number is never used again, and its cargo and price never change.
- An open bid only leaves the plan with a record of how it ended. Once 100,000 lost bids are remembered, that's only tested.

**Where the proofs stop**
- They take the ship's sailing, cleaning and handling times as given. So too the cost of each place, which ports have routes, and which cargoes are alternatives.
- "Room" is by the agent's own check, which is more careful than it need be about alternatives (NOTES.md).
- They're about requests that finish. They don't rule out a panic, which saves nothing and ends that connection, or `ERR down` when memory or the disk is short.
- They assume that the store works as its authors say. Those that relate the plan to the awards, the losses and the count of bids start from an empty store, and nothing checks that data from an earlier version agrees in that way.

**Also checked as it runs:** a change isn't saved if it would award a cargo or a group twice, change or remove an award, award a bid that isn't open, or set the count of bids back. A saved plan isn't read unless it has room for its bids.

**Only tested:** the ship's times, prices, the reason for a decline, and which of the ways to lose is reported for a bid that timed out or was withdrawn. Random auctions have to match a slow model on every bid, place, price, decline and outcome, and on the plan's reply, and the model checks each bid against every combination of open bids. Parsing, the wording of replies, the clock that PLAN uses, the limits on connections, callers who act at once, running out of memory, awards with the least memory that the server accepts, and keeping the plan through restarts, crashes and disk faults are tested too. With a full plan of 200 bids and 100 ports, the slowest announcement that we found takes about 0.1 s.

**Neither proved nor tested:** that the store's reserve does take a verdict when the disk is full or memory is over 75% full, and the `ERR busy` reply to a public address that has tried too many tokens.
