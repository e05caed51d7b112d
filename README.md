# Village bus depot
A TCP server for villages that exchange data through storage boxes on buses. It takes messages, a timetable and each box's capacity. When a bus calls in, it gets the messages whose earliest route with room begins with that trip, transfers included. The depot keeps each message until its village's signed receipt comes back, and sends another copy only once that receipt is overdue.

## Running it
    stet build
    STAFF_TOKENS=office:change-this-staff-token BUS_TOKENS=blue:change-this-bus-token \
      tmp/main --listen 127.0.0.1:7000 --data data

Each variable is a list of `name:token` pairs, with commas between them, and a bus's token goes under the bus's name. Use random tokens. There's no TLS, so keep the server on the depot's own network. The data folder holds the messages and the villages' keys.

With the server running, this takes one message there and back, in bash:

    at() { date -u -d "+$1 minutes" +%FT%TZ; }
    talk() { { printf '%s\n' "$@" >&3; timeout 1 cat <&3; } 3<> /dev/tcp/127.0.0.1/7000; }

    talk 'AUTH staff change-this-staff-token' 'VILLAGE ash the-secret-key-of-ash' 'BOX blue 1000000' \
      "TRIP t1 blue depot@$(at 30) ash@$(at 90)/$(at 100) depot@$(at 160)" \
      "SEND m1 ash $(at 600) 5" hello STRANDED
    talk 'AUTH bus change-this-bus-token' 'CALL t1' 'FETCH t1 m1'

    # The village does this.
    digest=$(printf hello | sha256sum | cut -c-64)
    signature=$(printf "ash m1 $digest" | openssl dgst -sha256 -hmac the-secret-key-of-ash -r | cut -c-64)

    talk 'AUTH bus change-this-bus-token' "RECEIPT m1 $signature"
    talk 'AUTH staff change-this-staff-token' 'STATUS m1'

## The protocol
A request is one line of words, and the first must be `AUTH staff TOKEN` or `AUTH bus TOKEN`. The reply is `OK …` or `ERR word`, and src/rejection.stet explains each word. A listing is `OK n` and then n lines. A name or an id has up to 40 of `a-z 0-9 - _ .`, times are RFC 3339, and sizes are in bytes.

A write is on disk before its `OK`. Every request is safe to repeat, so repeat one that got `ERR down` or no reply. The server closes the connection after `ERR syntax`, `denied`, `busy` or `down`, and after a minute of silence.

| From staff | |
|-|-|
| `VILLAGE name key` | Adds a village, or changes its key, which has 16 to 128 bytes. Every stop but `depot` is a village. |
| `BOX bus capacity` | Sets the capacity of a bus's box. It can't go below a load that's already planned. |
| `TRIP id bus stop stop…` | Adds one dated run. A stop is `name@time`, or `name@arrival/departure` if the bus waits. `depot` can only be first or last. |
| `CANCEL trip` | Takes a trip out of planning. To change a trip, cancel it and add one with a new id. |
| `LOADS trip` | Lists each leg as `from@time to@time load capacity`. |
| `SEND id village deadline size` | Is followed by that many bytes and a newline. The id is the sender's choice, and is never used for another message. |
| `STATUS id` | `OK waiting`, `OK sent copies due`, `OK overdue copies due` or `OK delivered copies time`. |
| `STRANDED` | Lists the messages with no timely route, as `id village deadline reason`. |

The reason is `late` with the planned arrival, `no_route` if no route has room, `no_return` if the receipt has no way back, or `canceled` if a copy was to go on a trip that's been canceled since.

| From a bus | |
|-|-|
| `RECEIPT id signature` | Hands in a receipt, which staff can do too. Hand these in before calling, or an overdue one's message is sent again. |
| `CALL trip` | Assigns messages to the trip, within an hour of its departure time, and lists a slip for each. A later call lists those again, with any new ones. |
| `FETCH trip id` | `OK size`, and then the payload and a newline. |

A **slip** is `id village size due outward back`, and travels with its copy. Each of its two routes is a list of rides, as in `t1@TIME>ash,t2@TIME>elm`, which says to take t1 at that time as far as ash, and then t2. Stops and boxes follow the slips, and a box starts each trip empty. A copy that misses a ride is dropped, since no later bus has room booked for it.

A **signature** is the HMAC-SHA-256, under the village's key, of `VILLAGE ID DIGEST`, where DIGEST is the payload's SHA-256 in lower-case hex. It's sent in hex too.

## Planning
- A transfer takes 5 minutes, and so does writing a receipt. So a receipt can leave on the bus that brought its message only if that waits 5 minutes.
- A copy takes its payload's size on each leg out, and its receipt takes 128 bytes on each leg back. Leave slips and file overhead out of the capacity that you give.
- A receipt is due an hour after its last bus is scheduled to reach the depot.

The depot allows 1,000 villages, 1,000 buses, 50,000 legs up to 366 days ahead, 20,000 undelivered messages of up to 8 MiB, and lines of 16 KB. With both the timetable and the backlog at those limits, a `CALL` takes about 6 seconds, and other writes wait for it.

## What's proved, and what isn't
**Proved**
- The load that's booked on a leg never exceeds its trip's capacity. A booking succeeds exactly when it fits on all of its legs, and adds its size to just those.
- Once a message is held, no request changes its village, deadline or payload. None removes it without recording a receipt whose signature passes the check under that village's key, and a receipt that passes does release it. Accepting a message, and the signature check itself, are only tested.
- A bus's call marks nothing as delivered.
- A receipt is due an hour after its slip's last ride arrives, and so after every ride in both directions. A message counts as needing a copy exactly when it has had none, or that time has passed.
- A plan is classed as stranded exactly when it has no round trip, or arrives after the deadline. Making the plans and listing them are only tested.

The proofs about stored rows assume that the library's store works as documented.

**Checked on every change,** so that a bug saves nothing
- No second copy is recorded before the receipt is overdue.
- Each copy and its receipt have their room booked on every leg.
- A slip's rides join up, from the depot to the village and back, with time for each transfer.

**Only tested**
- That a route is the earliest, that its rides match the timetable, and that a bus gets just the right messages. These are compared with plain searches, over random timetables and days. When messages compete for room, the order in which they get it is tested only by examples.
- That a trip's capacity is its box's, and that a bus is on one trip at a time.
- Sign-in, the protocol, clients that act at once, and that confirmed writes survive crashes, power failures and bad disks.
