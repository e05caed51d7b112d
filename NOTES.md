# Notes

## Open questions about the spec
- **Should a message with no timely route still travel?** The spec only says to report it. It's reported, and sent by its earliest route in the room that the timely messages leave.
- **Should a message travel when the timetable has no way back for its receipt?** There would be no due time to give it. It's held and reported until a return journey is added.
- **May staff withdraw a message?** The spec says to keep each until its receipt comes, so there's no command for that. A message that can never be delivered is kept for good, and counts toward the depot's quota.
- **Who gets the room when it's short?** The spec doesn't say. The earliest deadline goes first, and then the message that came first.
- **May a bus that's back early be loaded early?** The depot can't tell it from one that hasn't left yet, with the last trip's load still in its box. So it gets `ERR early` until its earlier trips are expected to have ended. With no layover at the depot it's therefore always a little late, and misses any transfer of exactly 5 minutes. A call could instead be taken as the driver's word that the box is empty.
- **Should a trip that a late bus can't start in time be planned as late, or left out?** It's left out, since the bus may catch up or skip it. So a bus that's a minute later than its layover leaves empty, if that trip is its receipts' only way back or already has a load booked. Planning it as late would load more, on transfers that would be missed if the bus did catch up.
- **Is a box emptied when its trip is canceled?** The depot takes it that it is, so the bus can be fully loaded for a replacement at once. If it isn't, the box can be overfilled. Keeping the room booked instead could send the replacement off empty.
- **Should a due time move when its return trip is canceled?** It doesn't, and staff aren't told. The slip names the canceled trip, and no other has room booked, so a second copy goes at the old due time even if a later trip has replaced it.
- **Should canceled trips count toward the 50,000 legs?** They do until they would have ended, since they keep their ids. So a timetable of over 25,000 legs can't be replaced whole. Unloaded ones could be forgotten at once.
- **May a bus find out whether an id has been used?** It can, since `RECEIPT` answers `no_message` or `forged`. Answering `forged` to both would hide that, but also hide a mistyped id.

## Rules that must always hold
1. No box is planned to carry more than it holds, on any leg, counting both messages and receipts. A box holds one trip's load at a time, however late its bus is.
2. Once the depot has accepted my message, it keeps it until my village's own receipt comes back. Nothing that a bus says or does counts as delivery.
3. No second copy is sent until the receipt is overdue, and then one is.
4. A receipt is never due before the timetable could have brought it back.
5. A bus gets just the messages whose earliest available route begins with its trip, and every transfer on that route can be made.
6. If my message isn't going to arrive by its deadline, that's reported.
7. No reply depends on a village's key, beyond whether a receipt passes. A bus learns nothing of the bytes of a payload that isn't on its manifest.

## Other rules that a user would notice
- Room is shared out one message at a time, each taking its earliest route. A cleverer packing could sometimes get more of them there on time.
- A message that's waiting for a later bus has nothing booked until that bus calls, so a more urgent one can still take its place.
- If two routes arrive at the same time, a message takes the one whose bus is calling.
- Once a trip has been called for, or its departure time has passed, no message waits for it. It still gets more if its bus calls.
- A bus that calls late is planned as that late all the way, from then on. Slips that were issued earlier keep their times. A copy that it holds up is reported until its receipt comes or is overdue, even if its next bus turns out to be late too.
- The delay carries on through the bus's later trips, less its layovers, until it calls again. A trip from the depot isn't counted as passing it on, since its own call will say how late it is.
- A late trip takes new loads only as far as it gets before a later trip's load needs the box. No new message counts on a trip that its bus won't be back in time to start, until that trip is called for.
- Booked room is never given back, even after a receipt or a cancellation, since the copy may still be traveling.
- A cancellation doesn't bring a receipt's due time forward.
- A receipt counts whenever it comes, and for whichever copy, but only under the village's current key.
- A bus can tell from what it's given that other messages took up room.
- When the disk or the memory is full, `SEND` gets `ERR down`. The other writes go on for as long as the store's reserve lasts, so that the depot can empty.
- A message whose deadline has already passed is accepted, and reported.
- A trip can be forgotten from an hour after its scheduled end, or once its bus has caught up if that's later, and its id can then be used again. Until then, its loads still limit how far its box can shrink.
- The depot trusts its clock. While that's fast, receipts fall due early, and `BOX` or `TRIP` can forget trips that haven't run. Once it's put right, such a trip has to be entered again, under a new id if it had a load, and its old copies count as sent until they're overdue.
- Villages, buses, the record of each delivery and the id of each trip that had a load are kept for good.
