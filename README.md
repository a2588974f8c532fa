# Cargo Bidding Ship

One ship's agent in a fleet's cargo auction. A caller announces a cargo of grain, coal or ore. The agent tries each place in its voyage plan, and bids what the cargo adds to its costs, or declines. It only bids if it could still load every cargo in time, whichever of its open bids are won and however late the awards come. It's a TCP server that speaks lines of text, and keeps its plan on disk.

## Running it

    stet build
    TOKENS=desk:0123456789abcdef tmp/main --listen 127.0.0.1:7400 --ship ship.json

TOKENS lists the callers, as `name:token` with commas between them. Make each token from 16 random bytes. The connection isn't encrypted, so keep it on a network that you trust. The plan is saved in `data`, or the folder given by `--data`.

Then, in another bash:

    exec 3<> /dev/tcp/127.0.0.1/7400
    cat >&3 <<END
    AUTH 0123456789abcdef
    ANNOUNCE soy grain 60000 Santos Qingdao 2035-04-20 2035-04-30 2035-02-20T12:00:00Z april
    ANNOUNCE iron ore 70000 Tubarao Rotterdam 2035-04-15 2035-04-25 2035-02-20T12:00:00Z april
    ANNOUNCE corn grain 60000 New_Orleans Rotterdam 2035-04-18 2035-04-28 2035-02-20T12:00:00Z
    ANNOUNCE coke coal 65000 Norfolk Tubarao 2035-03-10 2035-03-20 2035-02-20T12:00:00Z
    AWARD 1
    END
    sed '/^END$/q' <&3

Soy and iron want the same days, but they're alternatives in the group `april`, so both get a bid. Corn isn't, so it's declined. The award for soy withdraws the bid for iron.

    OK desk
    BID 1 cargo=soy price=2185500
    BID 2 cargo=iron price=1443334
    DECLINE cargo=corn reason=no_room
    BID 3 cargo=coke price=872125
    OK 1 awarded
    FREE port=Rotterdam holds=coal at=2035-03-01T00:00:00Z
    OPEN 3 cargo=coke kind=coal from=Norfolk to=Tubarao price=872125 expires=2035-02-20T12:00:00Z loads_by=2035-03-12T02:00:00Z
    PROMISED 1 cargo=soy kind=grain from=Santos to=Qingdao price=2185500 starts=2035-03-29T05:00:00Z loads=2035-04-20T00:00:00Z free=2035-06-03T16:00:00Z loads_by=2035-04-20T00:00:00Z
    END

## The protocol
A request is one line of words, of up to 1,024 bytes. A name has up to 64 letters, digits, dots, dashes and underscores. A time is in RFC 3339, and prices are in dollars.

| Request | Reply |
|-|-|
| `AUTH token`, as the first line | `OK name` |
| `ANNOUNCE id kind tonnes from to first last expires [group]` | `BID number cargo=… price=…` or `DECLINE cargo=… reason=…` |
| `AWARD number`, `REJECT number`, `EXPIRE number` | `OK number outcome` or `REFUSED number outcome`, and then the plan |
| `PLAN` | The plan |

**Announcing.** Loading has to start from `first` to `last`. Each is a time, or a date that stands for the whole day in UTC. An award has to come before the time `expires`. Cargoes with the same `group` are alternatives. The reasons to decline are `too_heavy`, `no_route`, `no_room`, `plan_full`, `expired`, `group_won` and `different_terms`, which means that the id belongs to an open or awarded bid with other terms.

**Settling.** The first verdict decides a bid, and it expires by itself if none comes. The outcome is `awarded`, `rejected`, `expired`, `withdrawn` or `unknown`. An AWARD is OK if the bid is awarded, and a REJECT or an EXPIRE is OK if it's lost.

**The plan** has a line for the cargo that's `UNDER_WAY` if there is one, a line for where the ship is `FREE` after that, a line for each `PROMISED` or `OPEN` bid in order, and `END`. `starts`, `loads` and `free` say what happens if no more messages come. `loads_by` is a limit that holds whatever becomes of the open bids. A new bid can move it, within the cargo's dates.

**Errors.** A malformed request gets `ERR` and a word such as `bad_time`. The server closes the connection after `ERR unauthorized`, `unknown_command`, `too_long`, `busy` and `down`. After `ERR down` or no reply, the request may or may not have been saved, so send it again, which is safe.

## The ship's file
[ship.json](ship.json) is a sample, with rough distances in nautical miles. `cleaning_hours` is by the last cargo and then the next. A distance serves both ways unless both are listed. Leave out `last_cargo` if the holds are clean.

`start` only counts the first time. The rest can be changed for a restart, but the server won't start with figures that could break a promise or an open bid.

## What's proved
All of this takes the ship's sailing, cleaning and handling times as given. Working those out is only tested, as is telling which cargoes are alternatives.
- The plan always has room for every open bid, whatever mix of announcements, verdicts and passing time led to it.
- An award for an open bid is accepted if it comes before the bid expires, and makes that bid a promise. Awarding a bid withdraws only its alternatives, and the plan never holds a promise beside one of its alternatives.
- A promise leaves the plan only when the ship sets out on it. The ship then has time to clean and sail, and starts loading within the cargo's dates.
- A late award, a repeated one, a rejection or an expiry adds no award and removes none.
- No request is carried out on a connection until its token has been accepted.

**Checked at each change,** which isn't saved otherwise: no cargo or group is awarded twice, an award is never changed or removed, and only an open bid is awarded, before it expires.

**Only tested:** prices, that the place is the cheapest, and that the agent doesn't decline what it could take. Those are compared with a model that tries every combination. Parsing, the replies and the times that they show, passing the right clock to the rules, and keeping the plan through restarts, crashes and disk faults are tested too. With a full plan of 200 bids and 100 ports, the slowest announcement that we found takes about 0.1 s.
