# Notes
README.md explains the words that are used here, such as copy, slip and pickup.

## Rules that must always hold
1. No box is planned to carry more than it holds, on any leg, counting messages, receipts and pickups. A box holds one trip's load at a time, however late or early its bus is.
2. Once the depot has accepted my message, it keeps it until my village's own receipt comes back. Nothing that a bus says or does counts as delivery, not even `back`.
3. No second copy is sent until the receipt is overdue, and then one is.
4. A receipt is never due before the timetable could have brought it back, and a due time that's been given doesn't move.
5. A bus gets just the messages whose earliest available route begins with its trip, and every ride and transfer on a new slip can be made by buses that drive their trips in turn, as late as they're known to be.
6. If my message isn't going to arrive by its deadline, that's reported. Whether its copy is `held_up` doesn't depend on whether a trip that it rode has been forgotten.
7. No reply depends on a village's key, beyond whether a receipt or a `POST` passes, and a notice's signature. A bus learns nothing of the bytes of a payload that isn't on its manifest, though a notice's signature depends on them.
8. No bus can make up, alter or readdress a village's message.
9. A village gets a notice only for its own message that the depot has safely stored, and no bus can make one up. A notice that checks is for the very id, destination and payload that I'm keeping. It doesn't cover the deadline.
10. A pickup never takes room that the plan gives to a held message. Once it's given, its routes, return time and notices never change, and its allowance can only go up, at a call for its own trip. A repeated call keeps its trip's pickup and notices, but only while that pickup is the village's latest. A pickup counts as a slip and a load for every other rule.
11. However often a bus calls, a raise is booked only once.
12. A slip names just the legs that are booked for it, however late the bus is.

## Other rules that a user would notice

### Messages and receipts
- A message whose deadline has already passed is accepted, and reported.
- Staff can't withdraw a message. One that can never be delivered is kept for good, and counts toward the depot's quota.
- A receipt counts whenever it comes, and for whichever copy.
- A village may write to itself.
- A repeat of a `POST` may spell the same deadline another way, if that's what was signed.
- A bus can tell from what it's given that other messages took up room, and from `RECEIPT`'s `no_message` or `forged` whether an id has been used.

### Sharing out the room
- Room is shared out one message at a time, each taking its earliest route. The earliest deadline goes first, and then the message that came first. A cleverer packing could sometimes get more of them there on time.
- A message with no timely route is still sent by its earliest route, in the room that the timely messages leave. One whose receipt has no way back is held until a return journey is added.
- If two routes arrive at the same time, a message takes the one whose bus is calling.
- A message that's waiting for a later bus has nothing booked until that bus calls, so a more urgent one can still take its place.
- Once a trip has been called for, or its expected start has passed, no message waits for it. It still gets more if its bus calls.
- Booked room is never given back, even after a receipt or a cancellation, since the copy may still be traveling.

### Late and canceled trips
- New slips and `STRANDED` go by each trip's expected times, while `LOADS` and the hour for calling go by the timetable. A load that boards in a village goes late or early with its trip. A trip that's canceled or over delays nothing.
- `back` ends the earlier trips for good, wherever they start, but not one that's added afterwards.
- Whether a copy misses a transfer goes by both trips' expected times, so one whose next trip is just as late isn't `held_up`. If that next trip is now over, the copy is `held_up` only if it couldn't have been ready for it before the bus said `back`.
- A call that's over an hour late doesn't hold up a copy that has just its receipt on that trip, or that's given a ride on it later. If the trip starts in a village, the call gets `ERR stops`, and holds up nothing.
- A copy stays `canceled` or `held_up` until its receipt comes or is overdue, even if the times change again. One that's both is listed as `canceled`.
- A copy isn't reported when only its receipt's way back is canceled.

### Pickups and notices
- After `ALLOW village 0`, the village's latest pickup is still listed by `CALL` and `NOTICES`, and still counts if it's given an allowance again.
- Once another trip's pickup has replaced a trip's own and its return time has come, a repeated call can give the first trip a second pickup for that village. Both keep their room, and only the new one is listed.
- When there isn't room for every raise, villages get theirs in order of name. A raise can take the room of a new pickup that `PICKUPS` showed as `waiting`.
- A pickup isn't raised if a trip on its way back can take no more loads, because it's over or its bus has since been loaded at the depot for a later one (rule 1). Nor is it if any of its trips has been forgotten, since that one may have been canceled.
- Notices stay owed for as long as their village has no new pickup. Those that a pickup took aren't owed again if its trip is canceled, until the village repeats its `POST`.

### What the depot keeps
- A `BOX` or a `TRIP` forgets each trip that was scheduled to end over an hour before, unless it's still needed. Until it's forgotten, a trip holds its id and counts toward the 50,000 legs, and unless it's canceled, it limits `BOX` and can overlap a new `TRIP`. A trip is needed:
  - until its bus has caught up after it
  - if it leaves a village twice, until an hour after the last time that a slip has for arriving on it
  - if it's on the way out of a copy that has a transfer, or its late call held up such a trip, until that copy's receipt is due, even if the receipt comes sooner
  - while an earlier trip of its bus is needed, if neither is canceled or over
- A canceled trip that no slip has named is forgotten sooner if a new trip needs its share of the 50,000 legs.
- The depot trusts its clock. While that's fast, receipts fall due early, and trips that haven't run can be forgotten. Once it's put right, such a trip has to be entered again, under a new id if it had a load, and its old copies count as sent until they're overdue. Putting it right doesn't undo a call either, so trips stay over, and a load from the depot still shuts out the earlier ones.
- If a fast clock or an earlier release has forgotten a trip too soon, its rides are listed with no count of visits.
- Villages, buses, each village's latest pickup, the record of each delivery and the id of each trip that had a load are kept for good.
- When the disk or the memory is full, `SEND` and `POST` get `ERR down`. The other writes go on for as long as the store's reserve lasts, so that the depot can empty.
