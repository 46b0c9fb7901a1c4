#!/usr/bin/env python3
"""Runs the built server on real sockets, with the largest site. main() lists the scenes."""
import copy, fcntl, glob, hmac, json, os, socket, subprocess, threading, time
from concurrent.futures import ThreadPoolExecutor
from contextlib import contextmanager
from datetime import datetime, timedelta, timezone
from decimal import Decimal

PORT = int(os.environ["PORT"])
KEYS = {"STATION_KEY": "the stations' secret key", "GATE_KEY": "the gates' secret key"}
OPERATORS = [f"{i:064}" for i in range(50)]
KEYS.update({f"OPERATOR_KEY_{name}": f"the key of {name}" for name in OPERATORS})
STATIONS = [f"{i:064}" for i in range(1000)]
SITE = {
    "gauges": {
        "stations": STATIONS, "lowest_level": -1000, "highest_level": 10000,
        "max_age_seconds": 600, "max_clock_skew_seconds": 30, "quorum": 3, "tolerance": 0.1,
    },
    "rule_curve": [{"month": 1, "day": 1, "level": -1000}],
    "release": {
        "gates": [{"name": f"{i:064}", "capacity": 10000} for i in range(100)],
        "minimum_flow": 5, "normal_flow": 10, "maximum_flow": 1000000, "flow_per_meter": 1000000,
        "ramp_per_hour": 3600, "interval_seconds": 1,
    },
    "operators": OPERATORS,
}
COMMAND = [
    os.environ["PROGRAM"], "--site", "site.json", "--data", "data", "--initial-outflow", "10",
    "--screens", f"127.0.0.1:{PORT}", "--stations", f"127.0.0.1:{PORT}",
    "--gates", f"127.0.0.1:{PORT + 1}",
]


def signed(message, key):
    return f"{message} {hmac.new(KEYS[key].encode(), message.encode(), 'sha256').hexdigest()}".encode()


def write_site(site):
    with open("site.json", "w") as file:
        json.dump(site, file)


@contextmanager
def running_server():
    """Kills the server at the end, unless it has been stopped."""
    server = subprocess.Popen(COMMAND, env=KEYS, stdout=subprocess.PIPE, stderr=open("log", "a"))
    try:
        assert server.stdout.readline() == b"ready\n", open("log").read()
        yield server
    finally:
        server.kill()
        server.wait()


def stop(server):
    server.terminate()
    assert server.wait(30) == 0


def fail_to_start(exit_code, keys=KEYS):
    """Returns what the server logged."""
    outcome = subprocess.run(COMMAND, env=keys, capture_output=True, timeout=30)
    assert outcome.returncode == exit_code, outcome
    return outcome.stderr.decode()


def status():
    with socket.create_connection(("127.0.0.1", PORT), 30) as screen:
        screen.sendall(b"STATUS\n")
        return json.loads(screen.makefile().readline())


def send_commands(lines):
    with socket.create_connection(("127.0.0.1", PORT), 30) as desk:
        desk.sendall(b"".join(line + b"\n" for line in lines))
        replies = desk.makefile()
        return [json.loads(replies.readline())["verdict"] for _ in lines]


def longest_release(operator, signer=None):
    now = datetime.now(timezone.utc)
    until = now + timedelta(hours=72)
    text = f"RELEASE {operator} {2**64 - 1} {now.isoformat()} {until.isoformat()} 1000000 Storm"
    return signed(text.ljust(512 - 65, "!"), f"OPERATOR_KEY_{signer or operator}")


def wait_until(condition):
    deadline = time.monotonic() + 40
    while not condition():
        assert time.monotonic() < deadline, "timed out"
        time.sleep(0.05)


class Gates:
    """Confirms each order that has every setting in `jams`, in a thread of its own."""

    def __init__(self):
        self.moves = {}  # Each order's outflow and when it first came, by its number.
        self.jams = set()
        self.link = socket.socket(type=socket.SOCK_DGRAM)
        self.link.bind(("127.0.0.1", PORT + 1))
        threading.Thread(target=self.play, daemon=True).start()

    def play(self):
        while True:
            datagram, sender = self.link.recvfrom(65535)
            message = datagram.decode().rsplit(" ", 1)[0]
            if datagram == signed(message, "GATE_KEY"):
                _, number, *settings = message.split()
                outflow = sum(Decimal(setting.split("=")[1]) for setting in settings)
                self.moves.setdefault(int(number), (outflow, time.monotonic()))
                if self.jams <= set(settings):
                    reply = signed(message.replace("ORDER", "CONFIRM"), "GATE_KEY")
                    self.link.sendto(reply, sender)


def flood(is_done):
    """Has every station report again and again, beside a stranger's largest datagrams."""
    link = socket.socket(type=socket.SOCK_DGRAM)
    for sequence in range(500):
        now = datetime.now(timezone.utc).isoformat()
        link.sendto(b"\xff" * 65507, ("127.0.0.1", PORT))
        for station in STATIONS:
            report = signed(f"REPORT {station} {sequence} {now} 10000", "STATION_KEY")
            link.sendto(report, ("127.0.0.1", PORT))
        if is_done():
            return
        time.sleep(0.08)
    raise AssertionError("the flood held up the gates")


def filed_entries():
    entries = {}
    for path in glob.glob("data/trail/*.jsonl"):
        for line in open(path):
            if line.endswith("}\n") and line.count("{") == line.count("}"):  # A kill may cut one.
                entry = json.loads(line)
                assert entries.setdefault(entry["number"], entry) == entry
    return entries


def filed_reasons():
    """Each order's reason, by its number."""
    orders = [each for each in filed_entries().values() if each["event"] == "order"]
    return {each["order"]["number"]: each["decision"]["reason"] for each in orders}


def has_filed_every_move(gates):
    return set(gates.moves) <= set(filed_reasons())


def bad_keys_are_refused():
    assert "GATE_KEY" in fail_to_start(2, {**KEYS, "GATE_KEY": "short"})
    first, last = f"OPERATOR_KEY_{OPERATORS[0]}", f"OPERATOR_KEY_{OPERATORS[-1]}"
    for key in ["", "short", KEYS["GATE_KEY"], KEYS["STATION_KEY"], KEYS[first]]:
        assert last in fail_to_start(2, {**KEYS, last: key})


def a_flood_of_datagrams_does_not_hold_up_the_gates(gates):
    flood(lambda: len(gates.moves) >= 4)
    assert status()["decision"]["level"] == 10000


def a_second_server_is_refused():
    fail_to_start(3)


def a_refused_start_files_what_a_lock_and_a_kill_kept_back(server, gates):
    renamed = copy.deepcopy(SITE)
    renamed["release"]["gates"][0]["name"] = "renamed"
    with open(max(glob.glob("data/trail/*.jsonl"))) as reader:
        fcntl.flock(reader, fcntl.LOCK_SH)
        moves_before_lock = len(gates.moves)
        flood(lambda: len(gates.moves) >= moves_before_lock + 2)
        server.kill()
        server.wait()

        write_site(renamed)
        log = fail_to_start(2)
        assert "leaves out a gate" in log, log
        assert "the trail can't be filed" in log or has_filed_every_move(gates), log

    fail_to_start(2)
    assert has_filed_every_move(gates)
    write_site(SITE)


def the_ramp_goes_on_after_the_kill(gates):
    moves_before = len(gates.moves)
    with running_server() as server:
        wait_until(lambda: len(gates.moves) >= moves_before + 2)
        stop(server)


def jam_all_but_one_gate(gates):
    """They slip open, by just under one step in all. Returns the number of the jammed order."""
    site = copy.deepcopy(SITE)
    for gate in site["release"]["gates"][1:]:
        gate["stuck_at"] = 0.01
        gates.jams.add(f"{gate['name']}=0.010")
    write_site(site)
    return max(filed_reasons())


def send_the_largest_garbled_report():
    garbled = f"REPORT {STATIONS[0]} 500 ".ljust(65507 - 65, "?")
    with socket.socket(type=socket.SOCK_DGRAM) as link:
        link.sendto(signed(garbled, "STATION_KEY"), ("127.0.0.1", PORT))
    return garbled


def the_sound_gate_carries_on(gates, jammed):
    wait_until(lambda: jammed + 2 in gates.moves)
    assert status()["summary"].count("is stuck at 0.010") == 99


def every_operator_commands_at_once():
    """Each repeats the longest command, beside 200 forgeries. Returns the release in force."""
    forged = [[longest_release(OPERATORS[0], signer=OPERATORS[1])]] * 200
    releases = [[longest_release(name)] * 10 for name in OPERATORS]
    with ThreadPoolExecutor(100) as pool:
        verdicts = list(pool.map(send_commands, releases + forged))
    assert verdicts == [["accepted"] + ["old_number"] * 9] * 50 + [["unsigned"]] * 200, verdicts
    return status()["manual"]


def the_release_survives_a_restart(gates, manual):
    moves_before = len(gates.moves)
    with running_server() as server:
        wait_until(lambda: len(gates.moves) >= moves_before + 2)
        assert status()["manual"] == manual == status()["decision"]["command"]
        stop(server)


def check_the_ramp(moves, jammed):
    """Each order is a step of 1 m3/s, a second or more after the last. A replacement is no step."""
    for number in range(2, len(moves) + 1):
        (before, then), (after, now) = moves[number - 1], moves[number]
        assert after == before + (0 if number == jammed + 1 else 1) and now - then >= 1, moves


def check_the_filed_orders(gates, jammed):
    assert has_filed_every_move(gates)
    reasons = filed_reasons()
    assert [number for number in reasons if reasons[number] == "gate_stuck"] == [jammed + 1]
    assert reasons[len(gates.moves)] == "manual"


def check_the_filed_messages(garbled):
    by_number = filed_entries()
    assert sorted(by_number) == list(range(1, len(by_number) + 1))
    entries = by_number.values()
    assert [each["begins"] for each in entries if each.get("verdict") == "bad_time"] == [garbled[:200]]
    assert sum(each["event"] == "command" for each in entries) == 500
    assert sum(each.get("begins", "").startswith("RELEASE") for each in entries) == 60
    assert 140 in [each["count"] for each in entries if each["event"] == "flood"]
    accepted = sum(each["event"] == "report" and each["verdict"] == "accepted" for each in entries)
    assert accepted >= open("log").read().count("report accepted") > 0
    print(f"{accepted} reports accepted")


def main():
    """The scenes share one data folder, so each goes on from where the last one left it."""
    write_site(SITE)
    bad_keys_are_refused()

    gates = Gates()
    with running_server() as server:
        a_flood_of_datagrams_does_not_hold_up_the_gates(gates)
        a_second_server_is_refused()
        a_refused_start_files_what_a_lock_and_a_kill_kept_back(server, gates)
    the_ramp_goes_on_after_the_kill(gates)

    jammed = jam_all_but_one_gate(gates)
    with running_server() as server:
        garbled = send_the_largest_garbled_report()
        the_sound_gate_carries_on(gates, jammed)
        manual = every_operator_commands_at_once()
        stop(server)
    the_release_survives_a_restart(gates, manual)

    check_the_ramp(gates.moves, jammed)
    check_the_filed_orders(gates, jammed)
    check_the_filed_messages(garbled)


main()
