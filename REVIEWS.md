# Reviews

## 2027-01-07, of aaaa5b8
I ran the built server with odd times, keys and ids, strangers, repeats, buses calling at once, kills and restarts, 8 MiB payloads, a linked data folder, three earlier releases' data and full timetables. I also checked slips, loads, routes, due times and reports against a separate model, over about 39,000 calls. None of that lost an accepted message or overbooked a box. If the store's log is cut short by hand, the server refuses to start after a clean stop, but after a kill it starts without those writes, and only logs that. I didn't try a full disk.

Below, boxes hold 1,000 bytes unless it says otherwise, and times are on one day.

### Bug: a `CALL` within the limits can take over a minute
- **Input.** Blue, with a 1 GB box, has a trip `out` from the depot through v0 … v149, five minutes apart. After that, red has 20,000 trips `v149 far v149`, one every 25 minutes, with a five-minute wait at far. Blue then has one trip from v149 to the depot. Send 20,000 messages of 600 bytes to far, with deadlines after red's last trip. Then `CALL out`.
- **Right answer.** The slips within seconds. That's about 40,000 legs and a few rides for each message, and README.md gives 4 to 10 seconds for a full timetable and backlog.
- **What it did.** The call took 77 and 112 seconds in two runs, and a `BOX` sent meanwhile waited for it. `STRANDED` took 74 and 91. With 50 villages on `out` the call took 44 seconds, with 20 it took 13, and with one it took 4. It's an unlikely timetable: the other full ones that I tried took at most 3 seconds.

### For the owner to decide
README.md or NOTES.md allows each of these, but each could hurt a user. I saw all but the last.

1. **A bus that's over an hour late isn't reported (rule 6).** Blue calls at 07:55 for its 08:00 trip, and takes a message that has to be in ash by 09:30, an hour's drive. It's still there at 09:01, and calls again. That gets `ERR departed`, `STRANDED` stays empty, and new slips count on blue's next trip being on time. Nothing tells staff to cancel the trip.
2. **A tie between routes can strand a message, or report one falsely.** Blue runs `depot@08:30 fir@08:45 ash@09:00 elm@09:30/09:40 depot@10:30`, and red `depot@08:35 ash@08:45 oak@09:30/09:40 depot@10:30`. Send 600 bytes to elm by 10:00, and 600 to oak by 10:30. `STRANDED` says that oak's has `no_route`, yet if blue calls first, both go on time. If red calls first, it takes elm's message, to pass to blue at ash. Blue then leaves empty, and oak's stays behind.
3. **A canceled return trip keeps its due time, however far off.** With a return trip misdated by six months, a message and a pickup go out. After `CANCEL` and a new trip for that morning, the message gets no second copy and the village no new pickup for six months. A canceled return alone isn't in `STRANDED`, and `PICKUPS` says `out`.
4. **An allowance that's larger than the box stops a village's pickups.** `ALLOW ash 1001` gets `OK`. The raise isn't made, and a pickup is never given for less than the whole allowance. `STRANDED` says nothing.
5. **A repeated call can book a pickup twice, and lose its notices.** With `ALLOW ash 400` and a trip `depot@08:00 ash@08:10/08:15 depot@08:25`, call at 07:55 and again at 08:30, when the bus still hasn't left. The way back then has 800 booked, and `NOTICES` is empty until ash repeats its `POST`s.
6. **A fast clock loses trips.** A `BOX` or `TRIP` sent while it's fast forgets trips that haven't run, with their loads. They're still `no_trip` once it's put right.
7. **With too little memory, the depot fills but can't empty.** With `STET_MEMORY=128M`, it accepts 20,000 messages that need 50 rides each way. Every `CALL` and `STRANDED` then loses its connection, with no reply.
8. **A message can't be withdrawn.** One that can never be delivered counts toward the quotas for good.
