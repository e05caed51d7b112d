# Village bus depot
Some villages have no network, and exchange data through storage boxes that are carried on buses. This program is the TCP server at their bus depot. Staff give it a timetable, the capacity of each bus's box and the messages to send. It decides which messages go on which bus, keeps each one until its village confirms that it has arrived, and reports those that can't arrive in time. Villages can also write to each other through it.

## How a message travels
1. Staff enter each **trip**, which is one dated run of one bus. The way from one stop to the next is a **leg**. They then send the depot a message, which has a village, a deadline and a **payload** of any bytes.
2. Before a bus leaves the depot, it **calls** the server for its trip. It's given the messages whose earliest route with room begins with that trip. A route may change buses on the way.
3. What the bus carries is a **copy** of each message, since the depot keeps the original. Each copy travels with a **slip**, which is a line of text that tells the stops which buses take it to its village, and which buses bring the answer back.
4. The village signs a **receipt**, and the buses carry that back. The message counts as delivered only when the receipt reaches the depot. If it hasn't come by the due time on the slip, the depot sends another copy.

For a village to send messages of its own, staff give it an **allowance** of bytes. The depot then books that much room on the buses from the village to the depot, and sends the village a slip that says so. That booked room is a **pickup**. Once the depot has stored a village's message, it sends a signed **notice** with the next pickup, so that the village can stop sending that message.

## Running it
Build the server, and start it:

    stet build
    STAFF_TOKENS=office:change-this-staff-token BUS_TOKENS=blue:change-this-bus-token \
      tmp/main --listen 127.0.0.1:7000 --data data

It prints `listening on 127.0.0.1:7000`, after warnings that its data folder is new and has no backup. The commands below then take one message to the village of ash, and bring its receipt back. Run them in bash in a second terminal, within half an hour. They need GNU coreutils and openssl. The lines that begin with `#>` show the replies, of which the first is always to `AUTH`. Your times will differ, since this run began at 07:30 UTC on 2027-03-01.

First define two helpers. `at` gives the time some minutes after you began, and `talk` sends its arguments as lines and prints the replies.

    began=$(date -u +%FT%H:%MZ)
    at() { date -u -d "$began +$1 minutes" +%FT%TZ; }
    talk() { { printf '%s\n' "$@" >&3; timeout 1 cat <&3 || true; } 3<> /dev/tcp/127.0.0.1/7000; }

Staff add the village, the blue bus's box and its trip t1. They then send the five bytes `hello` as the message m1, which has ten hours to arrive.

    talk 'AUTH staff change-this-staff-token' \
      'VILLAGE ash the-secret-key-of-ash' \
      'BOX blue 1000000' \
      "TRIP t1 blue depot@$(at 30) ash@$(at 90)/$(at 100) depot@$(at 160)" \
      "SEND m1 ash $(at 600) 5" hello \
      'STATUS m1'
    #> OK
    #> OK
    #> OK
    #> OK
    #> OK
    #> OK waiting

The bus calls for t1, gets one slip, and fetches that copy's payload. The slip says that m1 is for ash, that it has 5 bytes and that its receipt is due at 11:10. The copy takes t1 to ash at 08:00, and the receipt takes t1 to the depot at 09:10.

    talk 'AUTH bus change-this-bus-token' 'CALL t1' 'FETCH t1 m1'
    #> OK
    #> OK 1
    #> m1 ash 5 2027-03-01T11:10:00Z t1@2027-03-01T08:00:00Z>ash t1@2027-03-01T09:10:00Z>depot
    #> OK 5
    #> hello

The village signs a receipt with its key, and the bus hands that in.

    digest=$(printf hello | sha256sum | cut -c-64)
    signature=$(printf "ash m1 $digest" | openssl dgst -sha256 -hmac the-secret-key-of-ash -r | cut -c-64)
    talk 'AUTH bus change-this-bus-token' "RECEIPT m1 $signature"
    #> OK
    #> OK

Staff can now see that m1 was delivered after one copy, and when its receipt came.

    talk 'AUTH staff change-this-staff-token' 'STATUS m1'
    #> OK
    #> OK delivered 1 2027-03-01T07:30:42.518Z

To run the example again, start the server with a new data folder, since a message's id can be used only once.

**For real use,** choose random tokens. Each of the two variables is a list of `name:token` pairs, with commas between them, and a bus's token goes under the bus's name. There's no TLS, so keep the server on the depot's own network. The data folder holds the messages and the villages' keys. After the first start, set `DATA_THERE=1`, so that the server won't start empty if that folder is missing. Keep the server's clock right, since due times and calls go by it.

## The protocol
A request is one line of words, and the first must be `AUTH staff TOKEN` or `AUTH bus TOKEN`. The reply is `OK …` or `ERR word`, and src/rejection.stet explains each word. A listing is `OK n` and then n lines. A name or an id has up to 40 of `a-z 0-9 - _ .`, except that the id of a village's own message is the village, a slash and up to 20 of those, as in `ash/1`. Times are RFC 3339, and sizes are in bytes.

A write is on disk before its `OK`. Every request is safe to repeat, so repeat one that got `ERR down` or no reply, but don't `CALL` for a trip once it's been driven. The server closes the connection after `ERR syntax`, `denied`, `busy` or `down`, and after a minute of silence. A bus is served two requests at a time, over all its connections, and one that has waited 30 seconds for its turn gets `ERR busy`.

### What staff send
| Request | What it does |
|-|-|
| `VILLAGE name key` | Adds a village, or changes its key, which has 16 to 128 bytes. Every stop but `depot` is a village. |
| `BOX bus capacity` | Sets the capacity of a bus's box. It can't go below a load that's already planned. |
| `TRIP id bus stop stop…` | Adds one dated run. A stop is `name@time`, or `name@arrival/departure` if the bus waits. `depot` can only be first or last. |
| `CANCEL trip` | Takes a trip out of planning. To change a trip, cancel it and add one with a new id. |
| `LOADS trip` | Lists each leg as `from@time to@time load capacity`. |
| `SEND id village deadline size` | Sends a message. The line is followed by that many bytes and a newline. The id is the sender's choice, and is never used for another message. |
| `STATUS id` | Replies with `OK waiting`, `OK sent copies due`, `OK overdue copies due` or `OK delivered copies time`. |
| `STRANDED` | Lists the messages with no timely route, as `id village deadline reason`. |
| `ALLOW village bytes` | Sets how much a village may send at a time, from 0, as at first, to 8 MiB. A pickup that's been given gets a larger allowance only if its bus calls again. |
| `PICKUPS` | Lists each village with an allowance, by name, as `village allowance`, and then `out return` if it needs no pickup, or else its plan: `waiting return`, `no_route` or `no_return`. |

`STRANDED` doesn't list pickups. It gives one of these reasons for each message:
- `late`, with a time, means that it's planned to arrive then, which is after its deadline.
- `no_route` means that no route to its village has room for it.
- `no_return` means that its receipt would have no way back.
- `canceled` means that its copy was to go out on a trip that's been canceled since.
- `held_up` means that a trip has since become so late, or been brought so far forward, that its copy would miss a transfer or its deadline. It can also mean that one of the copy's buses is over an hour late, as "When a bus is late" explains.

### What a bus sends
| Request | What it does |
|-|-|
| `CALL trip` | Assigns messages and pickups to the trip, within an hour of its departure time, and lists a slip for each. A later call lists those again, with any new ones. |
| `FETCH trip id` | Replies with `OK size`, and then that copy's payload and a newline. |
| `RECEIPT id signature` | Hands in a receipt, which staff can do too. Hand these in before calling, or an overdue one's message is sent again. |
| `POST id village deadline size signature` | Hands in a village's message, which staff can do too. A payload follows, as with `SEND`, and it's then a message like any other. The refusals, in order, are `no_village` for either end, `forged`, `exists` and `quota`. It needs no pickup. Hand these in before calling too, so that they and their notices can leave on that trip. |
| `NOTICES trip village` | Lists the notices that go with a village's pickup, by id, as `id signature`. It's refused as `FETCH` is, with `no_message` unless the village's latest pickup leaves on that trip. |
| `CALL trip back` | Calls, with the driver's word that the bus has finished all its earlier trips and emptied their loads. It's for a bus that's back sooner than the depot expects. |

### Slips
A copy's slip is `id village size due outward back`. Each of its two routes is a list of rides, as in `t1@TIME>ash,t2@TIME>elm`, which says to take t1, expected at that time, as far as ash, and then t2. A ride ends when it first reaches its stop. Stops and boxes follow the slips, and a box starts each trip empty. A copy that misses a ride is dropped, since no later bus has room booked for it.

A pickup's slip is `+ village allowance return outward back`, where the return time is when the last ride reaches the depot. `CALL` lists those after the messages, by village, and only each village's latest.

A trip may stop in the same village more than once. A ride that boards where its trip leaves a village for the second or a later time gives that count, as in `t2#2@TIME>elm`. **Stops go by the trip and the visit, whatever the time,** since a late bus's first visit can come at the time that's written for its second.

### Signatures
A signature is an HMAC-SHA-256 under a village's current key, and is sent in hex. DIGEST is the payload's SHA-256 in lower-case hex, and VILLAGE is where the message is going.

| For | Under the key of | The text that's signed |
|-|-|-|
| A receipt | VILLAGE | `VILLAGE ID DIGEST` |
| A `POST` | The sender | `POST ID VILLAGE DEADLINE DIGEST`, with the deadline as it's written on the line |
| A notice | The sender | `KEPT ID VILLAGE DIGEST`, of the message that the depot has stored under that id |

## For villages
1. **Ask staff for an allowance.** No pickup comes without one.
2. **Give each message a new id,** such as `ash/1`, and sign its `POST` line. Never use an id for a second message, since the depot keeps only the first. If your key changes, sign what you're keeping again.
3. **When a pickup's slip arrives, check its notices.** One whose signature is right for the id, address and payload that you're keeping means that the depot has stored that message, so you can drop it. Ignore any other. A notice doesn't cover the deadline, and doesn't mean that the message has been delivered.
4. **Send what you still have by the slip's way back,** each with its `POST` line, up to the slip's allowance in all. **The depot can't check that you keep to your allowance.** If you don't, a box can overflow.
5. **Keep each message, and send it with every pickup, until you get its notice.** A repeat makes no second message, and has a lost notice sent again.
6. **Ask staff if no right notice comes.** Your message's id may be taken, or its address wrong.

This signs a message from ash to elm, and works out the signature that its notice should have:

    sign() { printf %s "$1" | openssl dgst -sha256 -hmac the-secret-key-of-ash -r | cut -c-64; }
    line='POST ash/1 elm 2027-03-01T12:00:00Z'
    digest=$(printf hello | sha256sum | cut -c-64)
    echo "$line 5 $(sign "$line $digest")"
    sign "KEPT ash/1 elm $digest"
    #> POST ash/1 elm 2027-03-01T12:00:00Z 5 78abbeae9d65891b56899c1da1ec1dbb5a873fcb70132db1ad8a8c3a305bdb8a
    #> a115a3622b185bc59d1f0be14f6828c90b6a83988ca9abb5b6139515d70ccc60

**A pickup carries at most 1,000 notices,** the first by id. So a bus that keeps repeating 1,000 of your old `POST`s can hold back the notices for later ids. Ask staff to change your key, which stops such repeats. The notices that are already owed still go.

## For drivers
- **Carry the slip from your last call.** If you call again for a trip, a pickup's allowance may have gone up, and its new slip replaces the old one.
- **Don't call for a trip that you've driven.** The depot would take it that you haven't left, and could report your load as held up.
- **Keep the pause.** When you're late, wait five minutes before you start a trip from a village, or the timetabled layover if that's shorter. Slips count on it, and on your driving your trips in turn.
- **Empty the box when a trip is canceled.** The depot may fill it at once for another.
- **Say `back` only when it's true:** you've finished all your earlier trips, and their loads are out of the box.

The depot can't check any of these. If one isn't kept, a village can send less than it may, a copy can miss its transfer or be reported falsely, or a box can overflow.

## Planning
- A transfer takes 5 minutes, and so does writing a receipt. So a receipt can leave on the bus that brought its message only if that waits 5 minutes.
- A copy takes its payload's size on each leg out, and its receipt takes 128 bytes on each leg back. Leave slips and file overhead out of the capacity that you give.
- A receipt is due an hour after its last bus is expected at the depot, as of when its slip is written.
- A village with an allowance needs a pickup if it has had none, or once its last one's return time has come, even if a trip was canceled. A pickup is planned like an empty message, with the whole allowance on each leg back. A call plans none for a village whose latest one leaves on the calling trip, and lists that one again.
- New pickups get the room that's left once every message is planned. Villages that have had none go first, and then those whose last one was to return earliest, with ties by name.
- Each `POST` that gets `OK` makes a notice owed. The village's next new pickup takes the first 1,000 by id, which are then no longer owed. Notices take no room.

NOTES.md has the finer rules, such as which message gets the room when it's short, and when an old trip is forgotten.

### When an allowance goes up
Only a **raise** changes a pickup that's been given. It lets a larger allowance catch a bus that's still at the depot. Each accepted `CALL` brings the latest pickups that leave on its trip up to their villages' allowances, unless a pickup's return time has come or it has a ride on a canceled trip. Its routes, return time and notices stay as they were, even if the bus is now late, and its allowance never goes down. **A raise needs room:** if a leg of the way back can't take all of it, the pickup stays as it is, and the next call tries again. `PICKUPS` shows the village's allowance either way, so look at the slip. Raises get their room after every message, even one that's waiting for another bus, and before new pickups.

### When a bus is late
A trip starts at the latest of its timetabled time, its own last call, and the expected end of its bus's previous trip plus the driver's pause. There's no pause before a trip from the depot. The trip is then that late all the way.

A box holds one trip's load at a time. So a `CALL` gets `ERR early` until the bus's earlier trips are expected to have ended, and `ERR overlap` once a later trip has taken on a load at the depot. A bus that has made up time can say `back`, which is early only until the timetabled departure of each earlier trip's last leg has passed. Those trips are then **over**. They take no new loads, and a call for one gets `ERR departed`.

**A bus that's over an hour late** gets `ERR departed` for its `CALL`, with or without `back`. The depot takes that call as word that the bus hasn't left, if it's from the trip's own bus, the trip is neither canceled nor over, and it's at most an hour past the trip's timetabled end. Every copy with an outward ride on that trip is then `held_up`, whatever its deadline. The call changes nothing else, so plans still count on that trip: **staff should cancel it and add a replacement.** Other refused calls change nothing.

## Limits
The depot allows 1,000 villages, 1,000 buses, 50,000 legs up to 366 days ahead (not counting canceled trips that no slip has named), 20,000 undelivered messages of up to 8 MiB (at most 1,000 from any one village), and lines of 16 KB. Within those numbers, it still has these limits.

- **A `CALL` can take a minute or more,** and other writes wait for it. A full timetable and backlog usually take 4 to 10 seconds, but a 150-stop trip that feeds 20,000 shuttle runs has taken nearly two minutes with a full backlog, and `STRANDED` was almost as slow. Staff can only wait, or simplify the timetable. With 20 stops on that trip, the call took 13 seconds.
- **With too little memory, the depot can fill but not empty.** It accepts messages, but a `CALL`, `STRANDED` or `CANCEL` then loses its connection with no reply. No message is lost, and staff can restart the server with more memory. It may use as much as the machine or container has, unless `STET_MEMORY` sets a limit. A full backlog with 50 rides each way needs up to 3 GB if the names are long, and that grows in step with the rides.
- **Messages keep waiting for a faster bus that never calls.** As each of its trips is missed, they wait for its next one if that's still their earliest route, and slower buses leave without them. `STRANDED` doesn't list them while that route would be on time. This goes on until staff cancel that bus's trips.
- **A tie between routes can strand another message,** if the route that's chosen takes room that the other one needs. The choice depends on which bus calls first, so `STRANDED` can also list a message that then goes. Staff can't choose the route, but they can look at `STRANDED` again after each call, and add a trip or a larger box.
- **An allowance that's over the box's capacity, or within 128 bytes of it, can stop pickups or hold back messages.** A pickup is never given for less than the whole allowance, and a message can't go unless its receipt has 128 bytes on the way back. Staff should keep allowances well below the capacity, and watch `PICKUPS`. Lowering an allowance doesn't change a pickup that's been given.
- **A slip keeps the due or return time of a misdated trip, even once that's canceled.** Until that time, the message gets no second copy, and the village no new pickup. Staff can't change a slip, so they should check a trip's dates before any bus calls. They can send a message of their own again under a new id.
- **Only whoever hands in a `POST` hears that it was refused.** The depot keeps no record of it, and the village just gets no notice, so it goes on sending the message. Staff can ask drivers to report refusals, or hand in the `POST` themselves to see the reason.
- **The data folder needs a backup, since sending a damaged payload again doesn't mend it.** The repeated `SEND` gets `OK`, but that message's `FETCH` still gets `ERR down`, and `STRANDED` doesn't show the damage. Staff can copy the folder while the server is stopped, and restore that, which loses what was saved since. If they still have the payload, they can instead send it under a new id.

Other large requests are slow too. A `CANCEL` or a call that's over an hour late takes about 4 seconds to mark a full backlog with 50 rides each way. A call that takes 20,000 notices needs 0.2 seconds, and one that takes 1,000 for every village needs 10 seconds and 1.2 GB. Raising a pickup for every village, over 500 legs each on average, takes 0.1 seconds.

## What's proved, and what's only tested
Stet's prover checks the claims in the source for every input, while a test tries only some inputs. `stet prove --thorough` runs the proofs, and `stet test --thorough --scripts` runs the tests. The numbers below are those of the rules in NOTES.md. A trip's **manifest** is the list of slips that leave the depot on it.

### What's proved
- **Boxes (1).** The load that's booked on a leg never exceeds its box's capacity. A booking goes through exactly when it fits on all of its legs, and stays until at least an hour after the trip's scheduled end. The server checks on every change that each slip has its booking.
- **One trip at a time (1).** However late a bus is known to be, each of its trips is expected to end before the next starts. A trip is loaded at the depot only once the earlier ones are expected to have ended, and those then get no more loads. This leaves out trips that are canceled, or that the driver has ended with `back`.
- **Accepting (2).** A `SEND` gets `OK` only once the depot has saved its village, its deadline and the very bytes that were sent. A repeat changes nothing. `FETCH` gives those same bytes.
- **Keeping (2).** A held message's village, deadline and payload never change. It's released, and recorded as delivered, exactly when a receipt comes that's signed with its village's current key. That record never changes. No `CALL` counts as delivery, even with `back`.
- **Copies (3).** No second copy is given a slip until the receipt is overdue. From then on, the message counts as needing one. It's only tested that the copy then goes.
- **New slips (4, 5).** A new copy or pickup leaves on the trip that called. Each of its rides, out and back, has the stops and expected times of a trip that's neither canceled nor over. A receipt is due an hour after the last ride reaches the depot.
- **Delays (5).** A bus's delay is passed from each trip to its next, just as "When a bus is late" says. A call changes the times of only its own trip and that bus's later ones. It puts its own off to no later than the time of the call.
- **The report (6).** `STRANDED` considers every held message. One with a copy on its way is listed exactly when its slip arrives after the deadline, or it's been marked `canceled` or `held_up`. Any other is listed exactly when its plan is late, or has no way there or back. A call that says that a bus hasn't left gets `ERR departed`, marks exactly the copies with an outward ride on that trip, and changes no trip, pickup or notice. It's only tested that the other marks and the plan are right. The plan can change when a bus calls, and the depot knows of a delay only from a call, so a message that isn't listed can still be late.
- **Keys (7).** A village's key is used only to check receipts and `POST`s, and to sign notices. A check gives away only whether the signature is right. This wouldn't stop new code from printing or comparing a village's whole record.
- **Payloads (7).** A bus can `FETCH` exactly the messages on its own manifests. The refusal for any other doesn't show whether it exists. `CALL` lists only that trip's slips, which say nothing of a payload but its size. What a reply's timing gives away isn't covered.
- **Villages' messages (8).** Of the requests that a bus may send, only `POST` adds a message. It gets `OK` only if it's signed with the sender's current key, and is then saved and kept like a `SEND`.
- **Notices (9).** A village gets a notice only for its own message, which the depot holds or has delivered. Each `POST` that gets `OK` makes one owed. A bus gets `NOTICES` exactly when the village's latest pickup leaves on its trip, and they're signed with that village's key, for each message as it's stored. Which of the owed notices a pickup takes is only tested.
- **Pickups (10).** A village counts as needing a pickup exactly when "Planning" says. Only such a village gets one, and for its whole allowance. Until its return time, a pickup isn't removed, its routes and notices don't change, and its allowance doesn't go down. Even after that time, a call for its own trip keeps its routes and notices, so long as it's the village's latest. A call raises only its own trip's pickups, and only to their villages' allowances.
- **The timetable's quota.** `TRIP` never gets `ERR quota` while a canceled trip that no slip has named could be dropped for it. The count of legs is only tested.
- **A full disk.** Every write but `SEND` and `POST` may use the store's reserve. It's only tested that they then go through.

### What those proofs leave out
- Most say what can't happen. Unless it says "exactly" above, it's only tested that a valid request is carried out.
- Reading requests, wording replies and slips, signing in, and keeping a bus from sending staff's requests are only tested.
- The text that's signed is only tested too. So only tests show that a bus can't reuse a receipt or alter a `POST`, and that a notice can't pass for another destination or payload.
- They assume that the library's store works as documented, and they go by the depot's clock. They can't say what drivers and villages really put in a box.
- Some assume a depot that started empty under this release, since nothing checks the boxes, trip times, payloads or notices that an earlier release saved. Its late calls are passed on to later trips as the server starts, and the trips that its copies change between are kept, which is only tested. A release that didn't keep such trips won't start on this one's data.

### What's checked on every change
The server checks these rules as it runs, and doesn't save a change that breaks one.
- Each copy, its receipt and each pickup have their room booked on every leg (1).
- A raise adds just the difference to each leg of its way back, so it's booked only once (11).
- A slip's rides join up, from the depot to the village and back, with time for each transfer (5).

### What's only tested
- A route is the earliest, a bus gets just the right messages, and the most urgent get the room when it's short (5). The tests run random days at a depot, and compare every manifest, refusal and report with a plain model. Those days have shared buses, late calls, buses that say `back`, changed boxes, cancellations, reused trip ids, allowances, raises and villages' messages. The model lets the depot choose between equally early routes.
- A slip names just the legs that are booked for it (12). On those days, the stops board by the trip and the visit.
- A pickup takes no room that the plan gives to a message, and villages take turns (10). The same days check every pickup, its notices and `PICKUPS`.
- A raise is made whenever it has room, takes none that the plan gives to a message, and isn't made with a ride on a canceled trip or a way back that's over (10). The same days check those too.
- A late trip isn't forgotten while it can still hold up another, and a trip with none before it is on time (5, 6). Slips and the report are compared with a bus that just drives its trips in turn.
- Forgetting old trips doesn't change whether a copy is `held_up` (6). Two depots are compared, of which only one has forgotten any.
- A call is refused just when this page says, and a refusal changes nothing unless the bus is over an hour late. `back` ends just the earlier trips, and they stay over.
- A trip has room booked for its manifest after the clock has been put back (1). The proofs take an id and a time to mean one trip.
- A key or a payload's bytes make no other difference, such as to a route. Two depots that differ only in those have to give the same replies, but for a notice's signature (7).
- A `POST`'s refusals come in the order that's given above, and each village is held to its quota.
- The rules hold when clients act at once, and a bus that floods the server doesn't shut the others out. Confirmed writes survive crashes, power failures and failed writes to the disk.
