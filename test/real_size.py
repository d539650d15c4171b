#!/usr/bin/env python3
"""Kills the built program again and again on a large log that's being appended to."""
import os
import random
import re
import subprocess
import threading
import time

COMMAND = [os.environ["PROGRAM"], "--state", "state", "app.log"]
CARDS = [
    (b"4111111111111111", b"************1111"),
    (b"5555 5555 5555 4444", b"**** **** **** 4444"),
    (b"3782-822463-10005", b"****-******-*0005"),
    (b"%224111111111111111%22", b"%22************1111%22"),
    (rb"\u00225555+5555+5555+4444", rb"\u0022****+****+****+4444"),
    (b"3782%20822463%2010005", b"****%20******%20*0005"),
]
LINE = b"2027-01-07 10:14:00.123 INFO request=%d took 35 ms note=%s end\n"
rng = random.Random(1)


def make_lines(count):
    """Returns lines as they're written and as they should end up. One in ten has a card."""
    notes = [rng.choice(CARDS) if i % 10 == 0 else (b"none", b"none") for i in range(count)]
    return [b"".join(LINE % (i, note[side]) for i, note in enumerate(notes)) for side in (0, 1)]


def journal_version():
    try:
        stat = os.stat("state/journal")
        return stat.st_ino, stat.st_mtime_ns
    except FileNotFoundError:
        return None


def kill_a_pass(command=COMMAND):
    """Kills a pass soon after it saves its journal, which is when it's writing masks."""
    before = journal_version()
    process = subprocess.Popen(command, stdout=subprocess.DEVNULL)
    while process.poll() is None and journal_version() == before:
        time.sleep(0.001)
    time.sleep(rng.uniform(0, 0.03))
    process.kill()
    assert process.wait() in (0, -9)
    return process.returncode == -9


def append_in_fragments(text):
    with open("app.log", "ab", buffering=0) as log:
        for at in range(0, len(text), 37):
            log.write(text[at : at + 37])
            time.sleep(0.0002)


block, masked_block = make_lines(100_000)
added, masked_added = make_lines(1_000)
with open("app.log", "wb") as log:
    log.write(block * 20)

service = threading.Thread(target=append_in_fragments, args=(added,))
service.start()
kills = sum(kill_a_pass() for _ in range(12))
service.join()
assert kills > 0

report = subprocess.run(COMMAND, check=True, capture_output=True, text=True).stdout
assert report.endswith(" 200100 in all, 0 bytes waiting\n"), report
with open("app.log", "rb") as log:
    assert log.read() == masked_block * 20 + masked_added


def run(command):
    return subprocess.run(command, check=True, capture_output=True, text=True).stdout


# A policy spares all but the Visa cards, and then a wider one's rescan is killed again and again.
with open("app.log", "wb") as log:
    log.write(block * 20)
with open("visa.policy", "w") as policy:
    policy.write("issuer 4 16\n")
with open("wider.policy", "w") as policy:
    policy.write("issuer 4 16\nissuer 37 15\nissuer 51-55\n")

visas = 20 * block.count(b"4111111111111111")
visa = COMMAND + ["--policy", "visa.policy", "--rescan"]
*shown, tried = run(visa + ["--dry-run", "--show", "1000"]).splitlines()
report = run(visa)
assert tried == report.replace("\n", " (dry run)"), (tried, report)
assert report.endswith(f" {visas} in all, 0 bytes waiting, {200000 - visas} spared\n"), report

# That dry run showed the first thousand of each kind.
expected, left = [], {"masked": 1000, "spared": 1000}
for match in re.finditer(rb"note=(?:%22|\\u0022)?([0-9])", block):
    at, verdict = match.start(1), "masked" if match[1] == b"4" else "spared"
    left[verdict] -= 1
    if left[verdict] >= 0:
        expected.append(f"app.log:{at}: {verdict}: {block[at - 40 : at].decode()}<number>")
assert len(shown) == 2000 and shown == expected

wider = COMMAND + ["--policy", "wider.policy"]
assert sum(kill_a_pass(wider + ["--rescan"]) for _ in range(6)) > 0
tried = run(wider + ["--dry-run"])
report = run(wider)
assert tried == report.replace("\n", " (dry run)\n"), (tried, report)
assert report.endswith(" 200000 in all, 0 bytes waiting, 0 spared\n"), report
with open("app.log", "rb") as log:
    assert log.read() == masked_block * 20
