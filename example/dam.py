#!/usr/bin/env python3
"""Plays the example site's three gauges and its gates, for two minutes: dam.py LEVEL"""
import hmac, os, socket, sys, time
from datetime import datetime, timezone


def signed(message, key_name):
    signature = hmac.new(os.environ[key_name].encode(), message.encode(), "sha256").hexdigest()
    return f"{message} {signature}".encode()


level = sys.argv[1]
link = socket.socket(type=socket.SOCK_DGRAM)
link.bind(("127.0.0.1", 7002))
link.settimeout(5)
last_number = 0
end = time.monotonic() + 120

while time.monotonic() < end:
    sequence = time.time_ns() // 1000  # It keeps rising from one run to the next.
    now = datetime.now(timezone.utc).isoformat()
    for station in ["north", "south", "east"]:
        report = signed(f"REPORT {station} {sequence} {now} {level}", "STATION_KEY")
        link.sendto(report, ("127.0.0.1", 7001))

    try:
        datagram, sender = link.recvfrom(65535)
    except socket.timeout:
        continue

    message = datagram.decode(errors="replace").rsplit(" ", 1)[0]
    if not message.startswith("ORDER ") or not hmac.compare_digest(datagram, signed(message, "GATE_KEY")):
        continue

    number = int(message.split()[1])
    if number > last_number:
        print(message, flush=True)
        last_number = number
    if number == last_number:
        link.sendto(signed(message.replace("ORDER", "CONFIRM", 1), "GATE_KEY"), sender)
