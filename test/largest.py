#!/usr/bin/env python3
"""Runs the built server at its limits, with real sockets, and checks the board from outside.

The test runner sets PROGRAM and PORT.
"""
import math
import os
import random
import socket
import subprocess
import time
from datetime import datetime, timezone

PORT = int(os.environ["PORT"])
START = int(time.time())
SEATS, KNOTS, SECONDS_LEFT = 200, 20, 3 * 3600


def names(prefix, count):
    return [f"{prefix}{i:0>31}" for i in range(count)]


def stamp(offset):
    return datetime.fromtimestamp(START + offset, timezone.utc).strftime("%Y-%m-%dT%H:%M:%SZ")


def seconds_of(text):
    return datetime.strptime(text, "%Y-%m-%dT%H:%M:%S%z").timestamp()


def token(name):
    return f"token-for-tests-{name}"


rng = random.Random(1)
people, boats = names("p", 2000), names("b", 100)
turbines = {name: (rng.randint(5000, 45000), rng.randint(-20000, 20000)) for name in names("t", 1000)}


class Client:
    def __init__(self, name):
        self.socket = socket.create_connection(("127.0.0.1", PORT), timeout=60)
        self.lines = self.socket.makefile("r")
        self.give([f"HELLO {token(name)}"])

    def ask(self, line):
        self.socket.sendall(f"{line}\n".encode())
        return self.lines.readline().strip()

    def give(self, requests):
        self.socket.sendall("".join(f"{line}\n" for line in requests).encode())
        for request in requests:
            reply = self.lines.readline()
            assert reply.startswith("OK"), (request, reply)

    def next_board(self):
        board = []
        while board[-1:] != ["END\n"]:
            board.append(self.lines.readline())
            assert board[-1], "the server closed the connection"
        return board

    def show(self):
        self.socket.sendall(b"SHOW\n")
        return self.next_board()


def start_server():
    owners = {"COORDINATORS": ["shore"], "LEADERS": ["kim"], "SCREENS": ["wall"], "SKIPPERS": boats}
    tokens = {role: ",".join(f"{n}:{token(n)}" for n in group) for role, group in owners.items()}
    command = [os.environ["PROGRAM"], "--listen", f"127.0.0.1:{PORT}"]
    server = subprocess.Popen(command, env=os.environ | tokens, stdout=subprocess.PIPE)
    assert server.stdout.readline().startswith(b"listening")
    return server


def enter_site(shore):
    shore.give([f"TECH {' '.join(people[i:i + 200])}" for i in range(0, len(people), 200)])
    shore.give([f"TURBINE {name} {east} {north}" for name, (east, north) in turbines.items()])
    shore.give([f"BOAT {name} {SEATS} {KNOTS} 1.5" for name in boats])
    shore.give([f"FORECAST 1 {stamp(SECONDS_LEFT)} 3 {stamp(86400)}"])
    assert shore.ask("TECH one-more") == "ERR too-many technicians"
    assert shore.ask("TURBINE one-more 0 0") == "ERR too-many turbines"
    assert shore.ask("BOAT one-more 12 20 1.5") == "ERR too-many boats"


def drop_everyone(leader):
    """The two sides disagree about every team, so each person may be on two turbines or aboard."""
    sites = list(turbines)
    for number, boat in enumerate(boats):
        skipper = Client(boat)
        for client, shift in [(skipper, 0), (leader, 1)]:
            client.give([
                f"TRANSFER {stamp(-600)} {boat} {sites[(team + shift) % len(sites)]} "
                + " ".join(people[2 * team:2 * team + 2])
                for team in range(10 * number, 10 * number + 10)
            ])
        skipper.give([f"POSITION {stamp(0)} 0 0"])


def land_everyone(leader):
    """Both sides now leave each team on both of its turbines, and land it without collecting it."""
    sites = list(turbines)
    for number, boat in enumerate(boats):
        requests = []
        for team in range(10 * number, 10 * number + 10):
            ends = [(-600, sites[team]), (-500, sites[(team + 1) % len(sites)]), (-60, "port")]
            pair = " ".join(people[2 * team:2 * team + 2])
            requests += [f"TRANSFER {stamp(offset)} {boat} {place} {pair}" for offset, place in ends]
        # The leader goes first, or the report that it corrects would match the skipper's second drop.
        leader.give(requests)
        Client(boat).give(requests)


def check_board(board, seats=SEATS, trips=1, seconds_left=SECONDS_LEFT):
    """Checks the rules in NOTES.md against nothing but the board's text and the site's map."""
    rows = [line.split() for line in board]
    of_kind = lambda kind: [row[1:] for row in rows if row[0] == kind]
    assert board[1] == "COUNT 2000 aboard 0 on-turbines 0 unconfirmed 2000\n"
    assert [row[0] for row in of_kind("PERSON")] == people

    waiting = [(row[0], place) for row in of_kind("PERSON") for place in row[2:] if place in turbines]
    collected = [(person, stop[1]) for stop in of_kind("STOP") for person in stop[2:]]
    at_risk = [tuple(row) for row in of_kind("AT-RISK")]
    assert len(waiting) == 4000 and sorted(collected + at_risk) == sorted(waiting)
    assert collected and at_risk, "this day is meant to be tight"

    for boat in boats:
        aboard = {row[0] for row in of_kind("PERSON") if boat in row[2:]}
        position, clock = (0, 0), seconds_of(rows[0][1])
        calls = [row for row in rows if row[0] in ("STOP", "UNLOAD") and row[1] == boat]
        for kind, _, *words in calls:
            place = turbines[words[0]] if kind == "STOP" else (0, 0)
            clock += math.dist(position, place) * 3600 / (KNOTS * 1852)
            position = place
            if kind == "STOP":
                clock += 300 + 120 * len(words[1:])
                aboard.update(words[1:])
                assert len(aboard) <= seats, boat
            else:
                assert words[2:] == sorted(aboard) and aboard, boat
                clock += 600
                aboard = set()
        assert sum(call[0] == "UNLOAD" for call in calls) < trips, boat
        assert clock <= START + seconds_left and all(call[0] == "STOP" for call in calls[-1:]), boat


def check_trips(shore):
    """Every boat has too few seats, and may make four trips."""
    for in_service, seats, hours in [(100, 4, 300), (100, 12, 6), (5, 200, 60)]:
        shore.give([f"BOAT {name} {seats} {KNOTS} 1.5" for name in boats])
        shore.give([f"SERVICE {name} {'in' if i < in_service else 'out'}" for i, name in enumerate(boats)])
        shore.give([f"FORECAST 1 {stamp(hours * 3600)}"] + [f"TRIPS {name} 1" for name in boats])
        named = count_named(shore.show())
        shore.give([f"TRIPS {name} 4" for name in boats])
        assert count_named(shore.show()) < named

        began = time.time()
        shore.give([f"SERVICE {boats[0]} out"])
        board = shore.show()
        print(f"with {in_service} boats of {seats} seats and four trips, it took {time.time() - began:.2f} s")
        check_board(board, seats, 4, hours * 3600)


def check_withdrawals(shore, leader):
    """A line's worth of people have full histories. Both sides misreport a day, and withdraw it."""
    boat, turbine, team = boats[0], next(iter(turbines)), people[:240]
    sides = [leader, Client(boat)]
    ends = [f"port {boat}", f"{boat} {turbine}", f"{turbine} {boat}", f"{boat} port"]

    def report(offsets):
        for offset, places in zip(offsets, ends):
            for side in sides:
                side.give([f"TRANSFER {stamp(offset)} {places} {' '.join(team)}"])

    for day in range(-12, -3):
        report([day * 86400 + hour * 3600 for hour in range(4)])
    before = accounts(shore.show())
    slips = [-40, -30, -20]
    report(slips)
    assert accounts(shore.show()) != before

    began = time.time()
    for offset in slips:
        for side in sides:
            reply = side.ask(f"WITHDRAW {stamp(offset)} {' '.join(team)}")
            assert reply.split() == ["OK"] + [f"{name}=withdrawn" for name in team]
    print(f"six withdrawals for {len(team)} people took {time.time() - began:.2f} s")
    assert accounts(shore.show()) == before


def accounts(board):
    return [line for line in board if line.startswith(("COUNT ", "PERSON ", "REPORT "))]


def count_named(board):
    return len({line.split()[1] for line in board if line.startswith("AT-RISK ")})


def check_screens(shore):
    screens = [Client("wall") for _ in range(100)]
    began = time.time()
    shore.give([f"SERVICE {boats[0]} out"])
    latest = shore.show()
    print(f"a change took {time.time() - began:.2f} s to reach the board")

    for screen in screens:
        screen.give(["WATCH"])
    boards = {latest[0]: latest}
    for screen in screens:
        board = screen.next_board()
        assert board[0].split()[2] == latest[0].split()[2]
        assert boards.setdefault(board[0], board) == board
        screen.socket.shutdown(socket.SHUT_RDWR)


server = start_server()
try:
    shore = Client("shore")
    enter_site(shore)
    drop_everyone(Client("kim"))
    check_board(shore.show())
    check_screens(shore)
    assert shore.ask("TECH " + "a " * 5000) == "ERR line-too-long"

    server.kill()
    server.wait()
    server = start_server()
    check_board(Client("wall").show())

    land_everyone(Client("kim"))
    server.kill()
    server.wait()
    server = start_server()
    board = Client("wall").show()
    check_board(board)
    assert sum(line.startswith("REPORT ") for line in board) == 6 * len(people)
    check_trips(Client("shore"))
    check_withdrawals(Client("shore"), Client("kim"))
    server.terminate()
    assert server.wait(20) == 0
finally:
    server.kill()
