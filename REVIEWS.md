# Reviews

## 2027-01-07, of aaaa5b8
I ran the built server with odd times, keys and ids, strangers, repeats, buses calling at once, kills and restarts, 8 MiB payloads, a linked data folder, three earlier releases' data and full timetables. I also checked slips, loads, routes, due times and reports against a separate model, over about 39,000 calls. None of that lost an accepted message or overbooked a box. If the store's log is cut short by hand, the server refuses to start after a clean stop, but after a kill it starts without those writes, and only logs that. I didn't try a full disk.

Below, boxes hold 1,000 bytes unless it says otherwise, and times are on one day.

### Bug: a `CALL` within the limits can take over a minute
- **Input.** Blue, with a 1 GB box, has a trip `out` from the depot through v0 … v149, five minutes apart. After that, red has 20,000 trips `v149 far v149`, one every 25 minutes, with a five-minute wait at far. Blue then has one trip from v149 to the depot. Send 20,000 messages of 600 bytes to far, with deadlines after red's last trip. Then `CALL out`.
- **Right answer.** The slips within seconds. That's about 40,000 legs and a few rides for each message, and README.md gives 4 to 10 seconds for a full timetable and backlog.
- **What it did.** The call took 77 and 112 seconds in two runs, and a `BOX` sent meanwhile waited for it. `STRANDED` took 74 and 91. With 50 villages on `out` the call took 44 seconds, with 20 it took 13, and with one it took 4. It's an unlikely timetable: the other full ones that I tried took at most 3 seconds.

### For the owner to decide
README.md or NOTES.md allows each of these, but each could hurt a user. I saw all but the last.

1. **A bus that's over an hour late isn't reported (rule 6).** Blue calls at 07:55 for its 08:00 trip, and takes a message that has to be in ash by 09:30, an hour's drive. It's still there at 09:01, and calls again. That gets `ERR departed`, `STRANDED` stays empty, and new slips count on blue's next trip being on time. Nothing tells staff to cancel the trip.
2. **A tie between routes can strand a message, or report one falsely.** Blue runs `depot@08:30 fir@08:45 ash@09:00 elm@09:30/09:40 depot@10:30`, and red `depot@08:35 ash@08:45 oak@09:30/09:40 depot@10:30`. Send 600 bytes to elm by 10:00, and 600 to oak by 10:30. `STRANDED` says that oak's has `no_route`, yet if blue calls first, both go on time. If red calls first, it takes elm's message, to pass to blue at ash. Blue then leaves empty, and oak's stays behind.
3. **A canceled return trip keeps its due time, however far off.** With a return trip misdated by six months, a message and a pickup go out. After `CANCEL` and a new trip for that morning, the message gets no second copy and the village no new pickup for six months. A canceled return alone isn't in `STRANDED`, and `PICKUPS` says `out`.
4. **An allowance that's larger than the box stops a village's pickups.** `ALLOW ash 1001` gets `OK`. The raise isn't made, and a pickup is never given for less than the whole allowance. `STRANDED` says nothing.
5. **A repeated call can book a pickup twice, and lose its notices.** With `ALLOW ash 400` and a trip `depot@08:00 ash@08:10/08:15 depot@08:25`, call at 07:55 and again at 08:30, when the bus still hasn't left. The way back then has 800 booked, and `NOTICES` is empty until ash repeats its `POST`s.
6. **A fast clock loses trips.** A `BOX` or `TRIP` sent while it's fast forgets trips that haven't run, with their loads. They're still `no_trip` once it's put right.
7. **With too little memory, the depot fills but can't empty.** With `STET_MEMORY=128M`, it accepts 20,000 messages that need 50 rides each way. Every `CALL` and `STRANDED` then loses its connection, with no reply.
8. **A message can't be withdrawn.** One that can never be delivered counts toward the quotas for good.

## 2027-01-07, second review, of 2956b2d
I looked where the review above didn't. On the built server I tried cut lines, half-closed connections, a second server on one folder, a folder that's replaced or deleted in use, flipped bits in the store, writes that fail for a limit on file size, 4 GB of payloads in 128 MB of memory, restarts with little memory, daily timetables with small boxes, and trips of 600 legs. None of that lost an accepted message without an error, or gave wrong bytes. I didn't try a disk that's really full.

On a copy whose clock could be set, I also ran 600 simulations of 16 days each, about 179,000 calls in all. Buses drove their trips, often late, stops followed the slips, and villages followed README.md, with cancellations, raises, reused trip ids and a restart. No box overflowed, every message was delivered, and every village got its notices. Of some 33,000 messages that missed their deadlines, 42 weren't in `STRANDED` by then, each because of a bus that was late and hadn't yet said so (see 10).

### Bug: README.md's 800 MB isn't enough for the backlog that it describes
- **Input.** Blue, with a 1 GB box, has 100 trips `t0` … `t99` of one leg each, ten minutes apart, from the depot through v0 … v49 and back. Send 20,000 messages of one byte to v49. Then `CALL t0` and `CANCEL t1`.
- **Right answer.** With 1 GB of memory, the slips and then `OK`, since README.md says that "a full backlog with 50 rides each way needs about 800 MB".
- **What it did.** With `STET_MEMORY=1G`, every `CALL` lost its connection with no reply, even after a restart, so nothing could leave. With `1200M` the call worked, but every `CANCEL` lost its connection, and `STRANDED` stayed empty. With `1500M` both worked. Nothing was lost, and it's an unlikely timetable. This is gap 7, but on a machine that's sized by README.md.

### For the owner to decide
These go on from the list above, with the same boxes. I saw each reply in the code as it's committed.

9. **A slip doesn't say which visit to board, if a trip stops in a village twice (rule 1).** Blue runs `a depot@08:00 ash@08:30/08:35 elm@08:45/08:50 ash@09:00/09:05 depot@09:35`, with 900 bytes for elm and a pickup of 500 for ash, whose way back is `a@09:05>depot`. It calls again at 08:30, and gets the same slips. Its *first* visit now leaves ash at 09:05. If ash goes by that time, as README.md says to, the box has 1,400 bytes as far as elm. The simulated stops were safe only because they knew the timetable.
10. **Messages keep waiting for a bus that never calls (rule 6).** Blue leaves for ash at 08:00 each day and takes three hours, and red leaves at 09:00 and takes one. Red never calls. Blue left empty eight mornings running, and `STRANDED` was still empty at the last of those calls, on the day of the message's deadline. `BOX` and `TRIP` also accept a bus that has no token, and so can't call. Nor is a copy reported when it's to change onto a trip that's past its departure and hasn't called.
11. **An allowance within 128 bytes of the box can stop a village's pickups for days, or hold back its messages.** With one trip a day, `ALLOW ash 900` and ten messages of 600 bytes for ash, today's pickup is given a way back in ten days, since each trip until then has a receipt planned. `ALLOW ash 800` doesn't undo that. And if the pickup is given first, a repeated call leaves a one-byte message behind, with the box empty on the way out.
12. **A new key doesn't clear notices that a stolen key earned (rule 9).** Someone with ash's old key posts `ash/7`, and staff change the key. Ash's own `ash/7` then gets `ERR exists`, but its next pickup has `KEPT ash/7` signed with the new key. So ash drops a message that the depot never stored.
13. **Only the bus hears that a `POST` was refused.** One for a mistyped village gets `ERR no_village`, and leaves no trace for staff. The village gets no word, so by README.md it sends that message with every pickup for good.
14. **A damaged payload can't be sent again.** After one bit is flipped in the store, that message's `FETCH` always gets `ERR down`. Repeating its `SEND` gets `OK` but mends nothing, and `STRANDED` doesn't list it. The log says to restore a backup, and README.md doesn't mention making one.
