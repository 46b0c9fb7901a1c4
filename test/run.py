#!/usr/bin/env python3
"""Runs the built server on real sockets, with the largest site, a flood, a kill, a jam and commands."""
import fcntl, glob, hmac, json, os, socket, subprocess, threading, time
from concurrent.futures import ThreadPoolExecutor
from datetime import datetime, timedelta, timezone
from decimal import Decimal

PORT = int(os.environ["PORT"])
KEYS = {"STATION_KEY": "the stations' secret key", "GATE_KEY": "the gates' secret key"}
OPERATORS = [f"{i:064}" for i in range(50)]
KEYS.update({f"OPERATOR_KEY_{name}": f"the key of {name}" for name in OPERATORS})
STATIONS = [f"{i:064}" for i in range(1000)]
SITE = {
    "gauges": {
        "stations": STATIONS, "lowest_level": -1000, "highest_level": 10000,
        "max_age_seconds": 600, "max_clock_skew_seconds": 30, "quorum": 3, "tolerance": 0.1,
    },
    "rule_curve": [{"month": 1, "day": 1, "level": -1000}],
    "release": {
        "gates": [{"name": f"{i:064}", "capacity": 10000} for i in range(100)],
        "minimum_flow": 5, "normal_flow": 10, "maximum_flow": 1000000, "flow_per_meter": 1000000,
        "ramp_per_hour": 3600, "interval_seconds": 1,
    },
    "operators": OPERATORS,
}
COMMAND = [
    os.environ["PROGRAM"], "--site", "site.json", "--data", "data", "--initial-outflow", "10",
    "--screens", f"127.0.0.1:{PORT}", "--stations", f"127.0.0.1:{PORT}",
    "--gates", f"127.0.0.1:{PORT + 1}",
]


def signed(message, key):
    return f"{message} {hmac.new(KEYS[key].encode(), message.encode(), 'sha256').hexdigest()}".encode()


def start():
    server = subprocess.Popen(COMMAND, env=KEYS, stdout=subprocess.PIPE, stderr=open("log", "a"))
    assert server.stdout.readline() == b"ready\n", open("log").read()
    return server


def status():
    with socket.create_connection(("127.0.0.1", PORT), 30) as screen:
        screen.sendall(b"STATUS\n")
        return json.loads(screen.makefile().readline())


def send_commands(lines):
    with socket.create_connection(("127.0.0.1", PORT), 30) as desk:
        desk.sendall(b"".join(line + b"\n" for line in lines))
        replies = desk.makefile()
        return [json.loads(replies.readline())["verdict"] for _ in lines]


def longest_release(operator, signer=None):
    now = datetime.now(timezone.utc)
    until = now + timedelta(hours=72)
    text = f"RELEASE {operator} {2**64 - 1} {now.isoformat()} {until.isoformat()} 1000000 Storm"
    return signed(text.ljust(512 - 65, "!"), f"OPERATOR_KEY_{signer or operator}")


def wait_until(condition):
    deadline = time.monotonic() + 40
    while not condition():
        assert time.monotonic() < deadline, "timed out"
        time.sleep(0.05)


def play_gates(link, moves, jams):
    while True:
        datagram, sender = link.recvfrom(65535)
        message = datagram.decode().rsplit(" ", 1)[0]
        if datagram == signed(message, "GATE_KEY"):
            _, number, *settings = message.split()
            outflow = sum(Decimal(setting.split("=")[1]) for setting in settings)
            moves.setdefault(int(number), (outflow, time.monotonic()))
            if jams <= set(settings):
                link.sendto(signed(message.replace("ORDER", "CONFIRM"), "GATE_KEY"), sender)


def flood(is_done):
    """Has every station report again and again, beside a stranger's largest datagrams."""
    link = socket.socket(type=socket.SOCK_DGRAM)
    for sequence in range(500):
        now = datetime.now(timezone.utc).isoformat()
        link.sendto(b"\xff" * 65507, ("127.0.0.1", PORT))
        for station in STATIONS:
            report = signed(f"REPORT {station} {sequence} {now} 10000", "STATION_KEY")
            link.sendto(report, ("127.0.0.1", PORT))
        if is_done():
            return
        time.sleep(0.08)
    raise AssertionError("the flood held up the gates")


def filed_entries():
    entries = {}
    for path in glob.glob("data/trail/*.jsonl"):
        for line in open(path):
            if line.endswith("}\n") and line.count("{") == line.count("}"):  # A kill may cut one.
                entry = json.loads(line)
                assert entries.setdefault(entry["number"], entry) == entry
    return entries


def filed_orders():
    return {each["order"]["number"] for each in filed_entries().values() if "order" in each}


with open("site.json", "w") as file:
    json.dump(SITE, file)

short_key = subprocess.run(COMMAND, env={**KEYS, "GATE_KEY": "short"}, capture_output=True, timeout=30)
assert short_key.returncode == 2 and b"GATE_KEY" in short_key.stderr, short_key

last_key = f"OPERATOR_KEY_{OPERATORS[-1]}"
for key in ["", "short", KEYS["GATE_KEY"], KEYS["STATION_KEY"], KEYS[f"OPERATOR_KEY_{OPERATORS[0]}"]]:
    refused = subprocess.run(COMMAND, env={**KEYS, last_key: key}, capture_output=True, timeout=30)
    assert refused.returncode == 2 and last_key.encode() in refused.stderr, refused

gates = socket.socket(type=socket.SOCK_DGRAM)
gates.bind(("127.0.0.1", PORT + 1))
moves, jams = {}, set()
threading.Thread(target=play_gates, args=(gates, moves, jams), daemon=True).start()

server = start()
try:
    flood(lambda: len(moves) >= 4)
    assert status()["decision"]["level"] == 10000
    second = subprocess.run(COMMAND, env=KEYS, capture_output=True, timeout=30)
    assert second.returncode == 3, second

    # A reader's lock keeps the latest orders from the files, until a refused start can file them.
    reader = open(max(glob.glob("data/trail/*.jsonl")))
    fcntl.flock(reader, fcntl.LOCK_SH)
    moves_before_lock = len(moves)
    flood(lambda: len(moves) >= moves_before_lock + 2)
    server.kill()
    server.wait()
    with open("site.json", "w") as file:
        file.write(json.dumps(SITE).replace(f'"name": "{0:064}"', '"name": "renamed"'))

    locked = subprocess.run(COMMAND, env=KEYS, capture_output=True, timeout=30)
    assert locked.returncode == 2 and b"leaves out a gate" in locked.stderr, locked
    assert b"the trail can't be filed" in locked.stderr or set(moves) <= filed_orders(), locked
    reader.close()
    refused = subprocess.run(COMMAND, env=KEYS, capture_output=True, timeout=30)
    assert refused.returncode == 2 and set(moves) <= filed_orders(), refused
    with open("site.json", "w") as file:
        json.dump(SITE, file)

    moves_before_kill = len(moves)
    server = start()
    wait_until(lambda: len(moves) >= moves_before_kill + 2)
    server.terminate()
    assert server.wait(30) == 0

    # All but the first gate slip open, by just under one step in all.
    for gate in SITE["release"]["gates"][1:]:
        gate["stuck_at"] = 0.01
        jams.add(f"{gate['name']}=0.010")
    with open("site.json", "w") as file:
        json.dump(SITE, file)

    jammed = max(filed_orders())
    server = start()
    garbled = f"REPORT {STATIONS[0]} 500 ".ljust(65507 - 65, "?")
    gates.sendto(signed(garbled, "STATION_KEY"), ("127.0.0.1", PORT))
    wait_until(lambda: jammed + 2 in moves)
    assert status()["summary"].count("is stuck at 0.010") == 99

    # Every operator sends the longest command at once, and repeats it, beside 200 forgeries.
    forged = [[longest_release(OPERATORS[0], signer=OPERATORS[1])]] * 200
    releases = [[longest_release(name)] * 10 for name in OPERATORS]
    with ThreadPoolExecutor(100) as pool:
        verdicts = list(pool.map(send_commands, releases + forged))
    assert verdicts == [["accepted"] + ["old_number"] * 9] * 50 + [["unsigned"]] * 200, verdicts
    manual = status()["manual"]
    server.terminate()
    assert server.wait(30) == 0

    moves_by_then = len(moves)
    server = start()
    wait_until(lambda: len(moves) >= moves_by_then + 2)
    assert status()["manual"] == manual == status()["decision"]["command"]
    server.terminate()
    assert server.wait(30) == 0
finally:
    server.kill()

# Each order is one step of 1 m3/s, at least a second after the one before. The replacement of the
# jammed one has the same total.
for number in range(2, len(moves) + 1):
    (before, then), (after, now) = moves[number - 1], moves[number]
    assert after == before + (0 if number == jammed + 1 else 1) and now - then >= 1, moves

entries = filed_entries()
assert sorted(entries) == list(range(1, len(entries) + 1))
assert set(moves) <= filed_orders()
reasons = {each["order"]["number"]: each["decision"]["reason"] for each in entries.values() if "order" in each}
assert [number for number in reasons if reasons[number] == "gate_stuck"] == [jammed + 1]
assert [each["begins"] for each in entries.values() if each.get("verdict") == "bad_time"] == [garbled[:200]]
assert reasons[len(moves)] == "manual"
events = [each["event"] for each in entries.values()]
assert events.count("command") == 500
assert sum(each.get("begins", "").startswith("RELEASE") for each in entries.values()) == 60
assert 140 in [each["count"] for each in entries.values() if each["event"] == "flood"]
accepted = sum(each["event"] == "report" and each["verdict"] == "accepted" for each in entries.values())
assert accepted >= open("log").read().count("report accepted") > 0
print(f"{accepted} reports accepted, {len(moves)} orders")
