#!/usr/bin/env python3
"""Runs the built server at its limits, over real sockets, and kills it halfway.

The test runner sets PROGRAM and PORT.
"""
import hashlib
import hmac
import os
import random
import socket
import subprocess
import time
from concurrent.futures import ThreadPoolExecutor

VILLAGES, LEGS, MESSAGES, POSTS, PAYLOAD = 1_000, 50_000, 20_000, 1_000, 8 << 20
LEGS_PER_TRIP = 20
KEY = "the-key-of-every-village"
PORT = int(os.environ["PORT"])
START = int(time.time()) + 1800


def start_server(data, **settings):
    server = subprocess.Popen(
        [os.environ["PROGRAM"], "--listen", f"127.0.0.1:{PORT}", "--data", data],
        env=os.environ | settings | {"STAFF_TOKENS": "office:token-of-the-office", "BUS_TOKENS": "b0:token-of-the-first-bus"},
        stdout=subprocess.PIPE,
    )
    assert server.stdout.readline().startswith(b"listening")
    return server


def stop(server):
    server.kill()
    server.wait()


class Client:
    def __init__(self, credentials="staff token-of-the-office"):
        self.socket = socket.create_connection(("127.0.0.1", PORT), timeout=120)
        self.input = self.socket.makefile("rb")
        assert self.ask(f"AUTH {credentials}") == "OK"

    def ask(self, line, payload=None):
        self.socket.sendall(f"{line}\n".encode() + (b"" if payload is None else payload + b"\n"))
        return self.input.readline().decode().rstrip("\n")

    def listing(self, line):
        began = time.monotonic()
        reply = self.ask(line)
        assert reply.startswith("OK "), (line, reply)
        lines = [self.input.readline().decode().split() for _ in range(int(reply[3:]))]
        if not line.startswith(("LOADS", "NOTICES")):
            print(f"{line}: {len(lines)} lines in {time.monotonic() - began:.1f} s")
        return lines


def send_all(requests, *credentials):
    def send_share(share):
        client = Client(*credentials)
        for request in requests[share::50]:
            reply = client.ask(*request)
            assert reply == "OK", (request[0], reply)

    with ThreadPoolExecutor(50) as pool:
        list(pool.map(send_share, range(50)))


def at(minutes):
    return time.strftime("%Y-%m-%dT%H:%M:%SZ", time.gmtime(START + 60 * minutes))


def sign(text):
    return hmac.new(KEY.encode(), text.encode(), "sha256").hexdigest()


def receipt(id, village, payload):
    signed = f"{village} {id} {hashlib.sha256(payload).hexdigest()}"
    return f"RECEIPT {id} {sign(signed)}"


def post(id, village, payload):
    signed = f"POST {id} {village} {at(900)} {hashlib.sha256(payload).hexdigest()}"
    return f"POST {id} {village} {at(900)} {len(payload)} {sign(signed)}", payload


def set_up_timetable(rng):
    """Bus b0 has a large box and runs first. The others have small ones, and criss-cross for weeks.
    Nothing serves the last hundred villages, so looking for their routes covers every leg."""
    send_all([(f"VILLAGE v{n} {KEY}",) for n in range(VILLAGES)])
    send_all([(f"BOX b{n} {4_000 if n else 1 << 30}",) for n in range(100)])
    trips = []
    for n in range(LEGS // LEGS_PER_TRIP):
        stops = [f"v{v}" for v in (rng.sample(range(VILLAGES - 100), 21) if n else range(21))]
        if n % 5 == 0:
            stops[0] = stops[-1] = "depot"
        times = [20 * n + 15 * stop for stop in range(21)]
        calls = " ".join(f"{stop}@{at(t - 5)}/{at(t)}" for stop, t in zip(stops, times))
        trips.append((f"TRIP t{n} b{n % 99 + 1 if n else 0} {calls}",))
    send_all(trips)


def check_crowded_network():
    rng = random.Random(1)
    server = start_server("crowded")
    try:
        set_up_timetable(rng)
        messages = {f"m{n}": (f"v{rng.randrange(VILLAGES)}", rng.randbytes(rng.randrange(1_000))) for n in range(1, MESSAGES)}
        messages["large"] = ("v1", rng.randbytes(PAYLOAD))
        send_all([
            (f"SEND {id} {village} {at(rng.randrange(400, 20_000))} {len(payload)}", payload)
            for id, (village, payload) in messages.items()
        ])

        office = Client()
        assert office.ask(f"TRIP extra b0 depot@{at(900)} v1@{at(960)}") == "ERR quota"
        assert office.ask(f"SEND extra v1 {at(900)} 1", b"x") == "ERR quota"
        assert office.ask(*post("v0/extra", "v1", b"x")) == "ERR quota"
        send_all([(f"ALLOW v{n} {PAYLOAD if n < 20 else 1 + rng.randrange(4_000)}",) for n in range(VILLAGES)])
        manifest = Client("bus token-of-the-first-bus").listing("CALL t0")
        loaded = [slip[0] for slip in manifest if slip[0] != "+"]
        picked_up = [slip[1] for slip in manifest if slip[0] == "+"]
        assert "large" in loaded and "v1" in picked_up

        stop(server)
        server = start_server("crowded")
        office, bus = Client(), Client("bus token-of-the-first-bus")
        assert int(office.listing("LOADS t0")[0][2]) == sum(len(messages[id][1]) for id in loaded)
        for n in range(LEGS // LEGS_PER_TRIP):
            assert all(int(load) <= int(capacity) for _, _, load, capacity in office.listing(f"LOADS t{n}"))
        for id in loaded:
            payload = messages[id][1]
            assert bus.ask(f"FETCH t0 {id}") == f"OK {len(payload)}"
            assert bus.input.read(len(payload) + 1) == payload + b"\n"

        reported = {line[0] for line in office.listing("STRANDED")}
        assert all(id in reported for id, (village, _) in messages.items() if int(village[1:]) >= VILLAGES - 100)

        pickups = office.listing("PICKUPS")
        assert [line[0] for line in pickups] == sorted(f"v{n}" for n in range(VILLAGES))
        assert [line[0] for line in pickups if line[2] == "out"] == picked_up

        assert office.ask("STATUS large").startswith("OK sent 1 ")
        send_all([(receipt(id, *messages[id]),) for id in loaded], "bus token-of-the-first-bus")
        assert office.ask("STATUS large").startswith("OK delivered 1 ")
        assert office.ask(f"SEND extra v1 {at(900)} 1", b"x") == "OK"

        server.terminate()
        assert server.wait(20) == 0
    finally:
        stop(server)


def check_long_routes():
    """A full backlog with 50 rides each way makes one call save about 250 MB."""
    server = start_server("long")
    try:
        villages = [f"v{n}".ljust(40, "x") for n in range(50)]
        way = ["depot", *villages, *reversed(villages[:-1]), "depot"]
        trips = [f"t{n}".ljust(40, "x") for n in range(len(way) - 1)]
        send_all([(f"VILLAGE {village} {KEY}",) for village in villages] + [(f"BOX b0 {1 << 30}",)])
        send_all([(f"TRIP {id} b0 {way[n]}@{at(10 * n)} {way[n + 1]}@{at(10 * n + 4)}",) for n, id in enumerate(trips)])
        send_all([(f"SEND m{n} {villages[-1]} {at(9_000)} 1", b"x") for n in range(MESSAGES)])
        assert len(Client("bus token-of-the-first-bus").listing(f"CALL {trips[0]}")) == MESSAGES
    finally:
        stop(server)


def check_late_bus():
    """One bus has the whole timetable, with no layover, so a late call moves every trip. Saying back
    brings them all forward again, and a new trip then takes a canceled one's room."""
    server = start_server("late")
    try:
        send_all([(f"VILLAGE v{n} {KEY}",) for n in range(2)] + [(f"BOX b0 {1 << 30}",)])
        way = ["depot", *(f"v{n % 2}" for n in range(LEGS - 2)), "depot"]
        send_all([(f"TRIP t{n} b0 {way[n]}@{at(n)} {way[n + 1]}@{at(n + 1)}",) for n in range(LEGS - 1)])
        office, bus = Client(), Client("bus token-of-the-first-bus")
        soon = (time.time() + 4 - START) / 60
        assert office.ask(f"TRIP first b0 depot@{at(soon)} v1@{at(0)}") == "OK"
        time.sleep(5)
        assert bus.listing("CALL first") == []
        assert office.ask(f"SEND m v0 {at(1)} 1", b"x") == "OK"
        assert [line[3] for line in office.listing("STRANDED")] == ["late"]

        stop(server)
        server = start_server("late")
        office, bus = Client(), Client("bus token-of-the-first-bus")
        assert bus.ask("CALL t0") == "ERR early"
        assert [slip[3] for slip in bus.listing("CALL t0 back")] == [at(LEGS - 1 + 60)]

        extra = f"TRIP extra b0 depot@{at(LEGS)} v0@{at(LEGS + 1)}"
        assert office.ask(extra) == "ERR quota"
        assert office.ask("CANCEL first") == "OK"
        assert office.ask(extra) == "OK"
    finally:
        stop(server)


def check_visits():
    """A full backlog changes onto a shuttle with as many stops as a line holds, near its last visit."""
    server = start_server("visits")
    try:
        shuttle = ["a", "b"] * 300 + ["a", "far", "a", "depot"]
        stops = " ".join(f"{stop}@{at(10 * n)}" for n, stop in enumerate(shuttle))
        stops = stops.replace(f"far@{at(6010)}", f"far@{at(6005)}/{at(6010)}")
        send_all([(f"VILLAGE {name} {KEY}",) for name in ["a", "b", "far"]] + [(f"BOX b{n} {1 << 30}",) for n in range(2)])
        send_all([(f"TRIP t0 b0 depot@{at(0)} a@{at(5990)}",), (f"TRIP shuttle b1 {stops}",)])
        send_all([(f"SEND m{n} far {at(9_000)} 1", b"x") for n in range(MESSAGES)])
        slips = Client("bus token-of-the-first-bus").listing("CALL t0")
        assert [slip[4] for slip in slips] == [f"t0@{at(0)}>a,shuttle#301@{at(6000)}>far"] * MESSAGES
    finally:
        stop(server)


def check_notices():
    """The backlog is all villages' messages, with the longest ids, and one call takes all their notices."""
    server = start_server("notices")
    try:
        villages = [f"v{n}".ljust(40, "x") for n in range(MESSAGES // POSTS)]
        ids = {village: [f"{village}/{n:020}" for n in range(POSTS)] for village in villages}
        stops = " ".join(f"{stop}@{at(10 * n)}/{at(10 * n + 5)}" for n, stop in enumerate(["depot", *villages, "depot"]))
        send_all([(f"VILLAGE {village} {KEY}",) for village in ["v0", *villages]] + [(f"BOX b0 {1 << 40}",)])
        send_all([(f"ALLOW {village} {PAYLOAD}",) for village in villages] + [(f"TRIP t0 b0 {stops}",)])
        send_all([post(id, "v0", b"x") for village in villages for id in ids[village]])
        assert len(Client("bus token-of-the-first-bus").listing("CALL t0")) == len(villages)

        stop(server)
        server = start_server("notices")
        bus = Client("bus token-of-the-first-bus")
        digest = hashlib.sha256(b"x").hexdigest()
        for village in villages:
            assert bus.listing(f"NOTICES t0 {village}") == [[id, sign(f"KEPT {id} v0 {digest}")] for id in ids[village]]
    finally:
        stop(server)


def check_raises():
    """One call raises a pickup for every village, each by hundreds of legs, until the box is full."""
    server = start_server("raises")
    try:
        villages = [f"v{n}" for n in range(VILLAGES)]
        way = ["depot", *villages, *reversed(villages[:-1]), "depot"]
        send_all([(f"VILLAGE {village} {KEY}",) for village in villages] + [(f"BOX b0 {VILLAGES * PAYLOAD - 1}",)])
        starts = range(0, len(way) - 1, LEGS_PER_TRIP)
        for start in starts:
            stops = enumerate(way[start : start + LEGS_PER_TRIP + 1], start)
            calls = " ".join(f"{name}@{at(10 * n - 5)}/{at(10 * n)}" for n, name in stops)
            assert Client().ask(f"TRIP t{start} b0 {calls}") == "OK"
        send_all([(f"ALLOW {village} 1",) for village in villages])
        given = Client("bus token-of-the-first-bus").listing("CALL t0")
        assert [slip[1] for slip in given] == sorted(villages)

        send_all([(f"ALLOW {village} {PAYLOAD}",) for village in villages])
        raised = [[*slip[:2], str(PAYLOAD), *slip[3:]] for slip in given[:-1]] + given[-1:]
        for _ in range(2):
            assert Client("bus token-of-the-first-bus").listing("CALL t0") == raised
            stop(server)
            server = start_server("raises")
            assert int(Client().listing(f"LOADS t{starts[-1]}")[-1][2]) == (VILLAGES - 1) * PAYLOAD + 1
    finally:
        stop(server)


def set_up_one_trip():
    send_all([(f"VILLAGE v0 {KEY}",), (f"BOX b0 {1 << 30}",)])
    send_all([(f"TRIP t0 b0 depot@{at(0)} v0@{at(10)}/{at(20)} depot@{at(30)}",)])


def flood(line, count):
    """Sends a request on many of b0's connections, and reads no reply."""
    buses = [Client("bus token-of-the-first-bus") for _ in range(count)]
    for bus in buses:
        bus.socket.sendall(f"{line}\n".encode())
    return buses


def check_calls_take_turns():
    """A write doesn't wait behind all of one bus's calls. Those that ran first don't list its message."""
    server = start_server("turns")
    try:
        set_up_one_trip()
        send_all([(f"SEND m{n} v0 {at(900)} 1", b"x") for n in range(MESSAGES // 4)])
        office = Client()
        buses = flood("CALL t0", 20)
        assert office.ask(f"SEND extra v0 {at(900)} 1", b"x") == "OK"

        def count_slips(bus):
            count = int(bus.input.readline().removeprefix(b"OK "))
            return len([bus.input.readline() for _ in range(count)])

        with ThreadPoolExecutor(len(buses)) as pool:
            went_first = list(pool.map(count_slips, buses)).count(MESSAGES // 4)
        assert went_first < 10, f"the write waited for {went_first} calls"
    finally:
        stop(server)


def check_floods():
    """Whichever of its requests a bus floods a small server with, the largest message still gets in."""
    payload = bytes(PAYLOAD)
    for line in ["CALL t0", "FETCH t0 large", receipt("large", "v0", payload)]:
        server = start_server(f"flood-{line.split()[0]}", STET_MEMORY="128M")
        try:
            set_up_one_trip()
            office = Client()
            assert office.ask(f"SEND large v0 {at(900)} {PAYLOAD}", payload) == "OK"
            assert len(Client("bus token-of-the-first-bus").listing("CALL t0")) == 1
            buses = flood(line, 100)
            for n in range(5):
                time.sleep(0.2)
                assert office.ask(f"SEND m{n} v0 {at(900)} {PAYLOAD}", payload) == "OK", line
            assert buses[0].input.readline().startswith(b"OK"), line
        finally:
            stop(server)


def check_flood_of_posts():
    """The same goes for a bus that hands in a village's largest message on many connections at once."""
    payload = bytes(PAYLOAD)
    server = start_server("flood-POST", STET_MEMORY="128M")
    try:
        set_up_one_trip()
        office = Client()
        with ThreadPoolExecutor(1) as pool:
            posts = pool.submit(send_all, [post("v0/large", "v0", payload)] * 50, "bus token-of-the-first-bus")
            for n in range(5):
                time.sleep(0.1)
                assert office.ask(f"SEND m{n} v0 {at(900)} {PAYLOAD}", payload) == "OK"
            posts.result()
        assert office.ask("STATUS v0/large") == "OK waiting"
    finally:
        stop(server)


check_crowded_network()
check_long_routes()
check_late_bus()
check_visits()
check_notices()
check_raises()
check_calls_take_turns()
check_floods()
check_flood_of_posts()
