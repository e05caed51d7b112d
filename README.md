# Village bus depot
A TCP server for villages that exchange data through storage boxes on buses. It takes messages, a timetable and each box's capacity. When a bus calls in, it gets the messages whose earliest route with room begins with that trip, transfers included. The depot keeps each message until its village's signed receipt comes back, and sends another copy only once that receipt is overdue.

## Running it
    stet build
    STAFF_TOKENS=office:change-this-staff-token BUS_TOKENS=blue:change-this-bus-token \
      tmp/main --listen 127.0.0.1:7000 --data data

Each variable is a list of `name:token` pairs, with commas between them, and a bus's token goes under the bus's name. Use random tokens. There's no TLS, so keep the server on the depot's own network. The data folder holds the messages and the villages' keys. After the first start, set `DATA_THERE=1`, so that the server won't start empty if that folder is missing. Keep its clock right, since due times and calls go by it.

With the server running, this takes one message there and back, in bash:

    at() { date -u -d "+$1 minutes" +%FT%TZ; }
    talk() { { printf '%s\n' "$@" >&3; timeout 1 cat <&3; } 3<> /dev/tcp/127.0.0.1/7000; }

    talk 'AUTH staff change-this-staff-token' 'VILLAGE ash the-secret-key-of-ash' 'BOX blue 1000000' \
      "TRIP t1 blue depot@$(at 30) ash@$(at 90)/$(at 100) depot@$(at 160)" \
      "SEND m1 ash $(at 600) 5" hello STRANDED
    talk 'AUTH bus change-this-bus-token' 'CALL t1' 'FETCH t1 m1'

    # The village does this.
    digest=$(printf hello | sha256sum | cut -c-64)
    signature=$(printf "ash m1 $digest" | openssl dgst -sha256 -hmac the-secret-key-of-ash -r | cut -c-64)

    talk 'AUTH bus change-this-bus-token' "RECEIPT m1 $signature"
    talk 'AUTH staff change-this-staff-token' 'STATUS m1'

## The protocol
A request is one line of words, and the first must be `AUTH staff TOKEN` or `AUTH bus TOKEN`. The reply is `OK …` or `ERR word`, and src/rejection.stet explains each word. A listing is `OK n` and then n lines. A name or an id has up to 40 of `a-z 0-9 - _ .`, times are RFC 3339, and sizes are in bytes.

A write is on disk before its `OK`. Every request is safe to repeat, so repeat one that got `ERR down` or no reply. The server closes the connection after `ERR syntax`, `denied`, `busy` or `down`, and after a minute of silence. A bus is served two requests at a time, over all its connections, and one that has waited 30 seconds for its turn gets `ERR busy`.

| From staff | |
|-|-|
| `VILLAGE name key` | Adds a village, or changes its key, which has 16 to 128 bytes. Every stop but `depot` is a village. |
| `BOX bus capacity` | Sets the capacity of a bus's box. It can't go below a load that's already planned. |
| `TRIP id bus stop stop…` | Adds one dated run. A stop is `name@time`, or `name@arrival/departure` if the bus waits. `depot` can only be first or last. |
| `CANCEL trip` | Takes a trip out of planning. To change a trip, cancel it and add one with a new id. |
| `LOADS trip` | Lists each leg as `from@time to@time load capacity`. |
| `SEND id village deadline size` | Is followed by that many bytes and a newline. The id is the sender's choice, and is never used for another message. |
| `STATUS id` | `OK waiting`, `OK sent copies due`, `OK overdue copies due` or `OK delivered copies time`. |
| `STRANDED` | Lists the messages with no timely route, as `id village deadline reason`. |

The reason is `late` with the planned arrival, `no_route` if no route has room, `no_return` if the receipt has no way back, `canceled` if a copy was to go on a trip that's been canceled since, or `held_up` if a trip has since become so late, or been brought so far forward, that the copy would miss a transfer or its deadline.

| From a bus | |
|-|-|
| `RECEIPT id signature` | Hands in a receipt, which staff can do too. Hand these in before calling, or an overdue one's message is sent again. |
| `CALL trip` | Assigns messages to the trip, within an hour of its departure time, and lists a slip for each. A later call lists those again, with any new ones. It's `early` until the bus's earlier trips are expected to have ended, and an `overlap` once a later trip has taken on a load at the depot. |
| `CALL trip back` | The same, with the driver's word that the bus has finished all its earlier trips and emptied their loads. It's `early` only until the timetabled departure of each one's last leg has passed. Those trips are then over, and a call for one is `departed`. |
| `FETCH trip id` | `OK size`, and then the payload and a newline. |

A **slip** is `id village size due outward back`, and travels with its copy. Each of its two routes is a list of rides, as in `t1@TIME>ash,t2@TIME>elm`, which says to take t1 at that time as far as ash, and then t2. Stops and boxes follow the slips, and a box starts each trip empty. A copy that misses a ride is dropped, since no later bus has room booked for it.

A **signature** is the HMAC-SHA-256, under the village's key, of `VILLAGE ID DIGEST`, where DIGEST is the payload's SHA-256 in lower-case hex. It's sent in hex too.

## For drivers
- **Keep the pause.** When you're late, wait five minutes before you start a trip from a village, or the timetabled layover if that's shorter. Slips count on it, and on your driving your trips in turn.
- **Empty the box when a trip is canceled.** The depot may fill it at once for another.
- **Say `back` only when it's true:** you've finished all your earlier trips, and their loads are out of the box.

The depot can't check any of these. If one isn't kept, a copy can miss its transfer or a box can overflow.

## Planning
- A trip starts at the latest of its timetabled time, its own last call, and the expected end of its bus's previous trip plus the pause. There's no pause before a trip from the depot. It's then that late all the way.
- A transfer takes 5 minutes, and so does writing a receipt. So a receipt can leave on the bus that brought its message only if that waits 5 minutes.
- A copy takes its payload's size on each leg out, and its receipt takes 128 bytes on each leg back. Leave slips and file overhead out of the capacity that you give.
- A receipt is due an hour after its last bus is expected at the depot, as of when its slip is written.

The depot allows 1,000 villages, 1,000 buses, 50,000 legs up to 366 days ahead (not counting canceled trips that no slip has named), 20,000 undelivered messages of up to 8 MiB, and lines of 16 KB. With both the timetable and the backlog at those limits, a `CALL` takes 4 to 10 seconds, and other writes wait for it. Long routes cost more: a full backlog with 50 rides each way needs about 800 MB of memory, and that grows in step with the rides.

## What's proved, and what isn't
The numbers are those of the rules in NOTES.md. The proofs assume that the library's store works as documented. Most say what can't happen, so that valid requests are carried out is only tested, unless it says otherwise here.

**Proved**
- **Boxes (1).** The load that's booked on a leg never exceeds its trip's capacity, and that's its box's capacity. No bus is scheduled for two trips at once. However late or early a bus is, each of its trips is expected to end before a later one starts. A trip takes on its first load at the depot only once the earlier ones are over or expected to have ended, and no new slip has a ride on those afterwards. A trip keeps its loads until an hour after its scheduled end. A booking succeeds exactly when it fits on all of its legs, and adds its size to just those. A canceled trip no longer counts toward its box, and one that's over no longer takes its turn in it.
- **Accepting (2).** When a `SEND` with a new id is accepted, the depot holds that envelope and the very bytes that followed the line, and replies `OK` only once the store has saved that very change. A repeat is known by its envelope and SHA-256, and changes nothing. `FETCH` gives the bytes that are held. Parsing the line and writing the reply are only tested.
- **Keeping (2).** No request changes a held message's village, deadline or payload, and none removes a message without recording a receipt whose signature is the HMAC under that village's key. Such a receipt does release it, and nothing else adds, changes or removes the record of a delivery. The wording of the text that's signed is only tested.
- **Copies (3).** No second copy is recorded before the receipt is overdue. A message counts as needing a copy exactly when it has had none, or that time has passed. That one then goes is only tested.
- **Due times (4).** Every ride on a new slip, out and back, has the stops and expected times of a trip in the timetable that's neither canceled nor over. The receipt is due an hour after the last ride reaches the depot. A new copy's first ride is on the trip that called (5).
- **Delays (5).** A trip whose bus has an earlier one in the timetable, neither canceled nor over, is expected to start just as Planning says. A call moves only its own trip and its bus's later ones, and makes its own late only until the time of the call. With or without `back`, it delivers nothing, and leaves alone each message whose receipt isn't overdue.
- **The quota.** `TRIP` gets `ERR quota` only once every canceled trip that no slip has named has been given up for it. The count of legs is only tested.
- **The report (6).** Every held message is considered. One with a copy on its way is listed exactly when that copy arrives after the deadline, or is marked as canceled or held up. Every other gets a plan, and is listed exactly when that has no round trip, or arrives after the deadline. That `CANCEL`, `CALL` and `TRIP` mark the right copies, that the plan is the best one, and the wording of a line, are only tested.
- **Keys (7).** A key is a private field, which only the signature check reads, and only a receipt is put to that check. The reply to a `RECEIPT` and its record depend on the key only through whether the signature passes. This wouldn't stop new code from encoding or comparing a village's whole row.
- **Payloads (7).** `FETCH` succeeds exactly for a message on the caller's manifest, and its refusal is the same whatever other messages the depot has. The reply to `CALL` has only that trip's slips, which are made from no more than the id, the envelope and the routes. Timing isn't covered.
- **A full disk.** Every write but `SEND` asks for the store's reserve. That they then go through is only tested.

What's said of a box's capacity, its trips and their starts, and that each held message has its payload, is proved of an empty depot and kept by every change. Nothing checks it of data that an earlier release saved. That release's late calls are passed on to later trips as the server starts, which is only tested. Earlier releases won't start on this one's data.

**Checked on every change,** so that a bug saves nothing
- Each copy and its receipt have their room booked on every leg (1).
- A slip's rides join up, from the depot to the village and back, with time for each transfer (5).

**Only tested**
- That a route is the earliest, that a bus gets just the right messages, and who gets the room when it's short (5). Random days compare every manifest, refusal and report with a plain model. They have shared buses, late calls, buses that say `back`, changed boxes, cancellations and reused trip ids. The model lets the depot choose between equally early routes.
- That a late trip isn't forgotten while it can still hold up another, and that a trip with none before it is on time (5, 6). Slips and the report are compared with a bus that just drives its trips in turn.
- When a call is refused, that `back` ends just the earlier trips, and that they stay over.
- That a trip has room booked for its manifest after the clock has been put back (1). The proofs take an id and a time to mean one trip.
- That a key or a payload's bytes make no other difference, such as to a route. Two depots that differ only in those have to give the same replies (7).
- Sign-in, the protocol, clients that act at once, a bus that floods the server, and that confirmed writes survive crashes, power failures and bad disks.
