# Notes

## Open questions about the spec
- Should a notice sign the deadline too? The ticket's text leaves it out. So if someone with a stolen key posts the same payload to the same village under the same id, but with another deadline, the notice checks, and the depot goes by that deadline.
- Should a trip get a second pickup for a village once another trip's has replaced its first? The ticket goes by the village's latest, so it can, if that one's return time comes while the first bus is still calling. Both pickups then have their room booked.

## Rules that must always hold
1. No box is planned to carry more than it holds, on any leg, counting messages, receipts and pickups. A box holds one trip's load at a time, however late or early its bus is.
2. Once the depot has accepted my message, it keeps it until my village's own receipt comes back. Nothing that a bus says or does counts as delivery, not even `back`.
3. No second copy is sent until the receipt is overdue, and then one is.
4. A receipt is never due before the timetable could have brought it back, and a due time that's been given doesn't move.
5. A bus gets just the messages whose earliest available route begins with its trip, and every ride and transfer on a new slip can be made by buses that drive their trips in turn, as late as they're known to be.
6. If my message isn't going to arrive by its deadline, that's reported. Whether its copy is `held_up` doesn't depend on whether a trip that it rode has been forgotten.
7. No reply depends on a village's key, beyond whether a receipt or a `POST` passes, and a notice's signature. A bus learns nothing of the bytes of a payload that isn't on its manifest, though a notice's signature depends on them.
8. No bus can make up, alter or readdress a village's message.
9. A village gets a notice only for its own message that the depot has safely stored, and no bus can make one up. A notice that checks is for the very message that I'm keeping.
10. A pickup never takes room that the plan gives to a held message, and nothing changes one that's been given, except that a call for its own trip can raise its allowance. It counts as a slip and a load for every other rule.
11. Once a pickup is given, its allowance never goes down, and its routes, return time and notices never change.
12. However often a bus calls, a raise is booked only once.
13. A slip names just the legs that are booked for it, however late the bus is.
14. Repeating a call never replaces that trip's pickup or its notices.

## Other rules that a user would notice
- A message with no timely route is reported, and still sent by its earliest route, in the room that the timely messages leave.
- A message whose receipt has no way back is held and reported until a return journey is added.
- Staff can't withdraw a message. One that can never be delivered is kept for good, and counts toward the depot's quota.
- Room is shared out one message at a time, each taking its earliest route. The earliest deadline goes first, and then the message that came first. A cleverer packing could sometimes get more of them there on time.
- A message that's waiting for a later bus has nothing booked until that bus calls, so a more urgent one can still take its place.
- If two routes arrive at the same time, a message takes the one whose bus is calling.
- Once a trip has been called for, or its expected start has passed, no message waits for it. It still gets more if its bus calls.
- A trip starts at the latest of its timetabled time, its own last call, and the expected end of its bus's previous trip plus a pause. The pause is five minutes, or the timetabled layover if that's shorter, and there's none before a trip from the depot. Canceled trips don't count. Every trip is then that late all the way, and passes its delay on.
- New slips, their due times, `ERR early` and `STRANDED` go by those times. Old slips, `LOADS` and the hour for calling keep theirs.
- A load that boards in a village keeps its room, and goes late or early with its trip. Once a trip has taken on a load at the depot, its bus's earlier trips get no more loads, and a call for one gets `ERR overlap`.
- `CALL trip back` gets `ERR early` until the timetabled departure of each earlier trip's last leg has passed. Once it's accepted, those trips are over for good. They take no new loads and delay nothing, and a call for one gets `ERR departed`, wherever it starts. A trip that's added afterwards isn't over. One that is still counts for `TRIP`'s `ERR overlap` and `BOX`'s `ERR loaded` until it's forgotten.
- When a trip moves, later or earlier, a copy that can no longer make a transfer or its deadline is `held_up`. That goes by both trips' expected times, so a copy whose next trip is just as late isn't. Once it's reported, it stays so until its receipt comes or is overdue, even if the times change again.
- A call that's over an hour late holds up only the copies that already have an outward ride on its trip, and not those with just a receipt on it or that are given a ride later. One for a trip that starts in a village gets `ERR stops`, and holds up nothing. A copy that's both `canceled` and `held_up` is listed as `canceled`.
- `back` doesn't say where the bus made up its time. So a copy that was to change onto a trip that's now over is `held_up` only if it couldn't have been ready for it before that call.
- A box is taken to be emptied when its trip is canceled, so its bus can be fully loaded for a replacement at once.
- Booked room is never given back, even after a receipt or a cancellation, since the copy may still be traveling.
- A due time stays as it is when the receipt's return trip is canceled, and staff aren't told. A second copy goes at that time, even if a later trip has replaced the canceled one.
- A receipt counts whenever it comes, and for whichever copy, but only under the village's current key.
- A bus can tell from what it's given that other messages took up room, and from `RECEIPT`'s `no_message` or `forged` whether an id has been used.
- When the disk or the memory is full, `SEND` and `POST` get `ERR down`. The other writes go on for as long as the store's reserve lasts, so that the depot can empty.
- A message whose deadline has already passed is accepted, and reported.
- A trip can be forgotten from an hour after its scheduled end, or once its bus has caught up if that's later, and its id can then be used again. Until then, its loads still limit how far its box can shrink.
- A trip that leaves a village twice is kept until an hour after the last time that a slip has for arriving on it, and so are its bus's later trips. If an earlier release or a fast clock has already forgotten it, its rides are listed with no count.
- If a copy has a transfer on its way out, that way's trips are kept until its receipt's due time, even if the receipt comes sooner. So are their buses' later trips, and any earlier one whose late call held them up. Until then, they keep their ids, limit `BOX` and count toward the 50,000 legs.
- A canceled trip that no slip has named never causes `ERR quota`. It keeps its id like any other, unless a new trip needs its room, and then it's forgotten. One that a slip has named still counts toward the 50,000 legs.
- The depot trusts its clock. While that's fast, receipts fall due early, and `BOX` or `TRIP` can forget trips that haven't run. Once it's put right, such a trip has to be entered again, under a new id if it had a load, and its old copies count as sent until they're overdue. Putting it right doesn't undo a call either, so trips stay over, and a load from the depot still shuts out the earlier ones.
- A village may write to itself.
- A repeat of a `POST` may spell the same deadline another way, if that's what was signed. Like the first, it has to be signed under the sender's current key.
- `STATUS`, `FETCH` and `RECEIPT` give `ERR no_message` for a village's id that hasn't been used.
- A village keeps its allowance when its key changes. After `ALLOW village 0`, its latest pickup is still listed by `CALL` and `NOTICES`, and still counts if it's given an allowance again.
- When there isn't room for every raise, villages get theirs in order of name. A raise goes before another village's new pickup, so one that `PICKUPS` showed as `waiting` can have to wait for a later bus.
- A pickup isn't raised if a trip on its way back can take no more loads, because it's over or its bus has since been loaded at the depot for a later one (rule 1). Nor is it if any of its trips has been forgotten, since that one may have been canceled.
- Notices stay owed for as long as their village has no new pickup. Those that a pickup took aren't owed again if its trip is canceled, until the village repeats its `POST`.
- Villages, buses, each village's latest pickup, the record of each delivery and the id of each trip that had a load are kept for good.
