#!/usr/bin/env python3
"""Opens a far larger table than a team would type, exports it, changes it, and checks the export's
scores, winner and closest value against exact fractions."""
import fcntl
import json
import os
import pty
import random
import re
import select
import struct
import termios
import time
from fractions import Fraction

OPTIONS, CONCERNS = 1000, 30


def large_decision():
    rng = random.Random(1)
    concerns = [
        {
            "name": f"Concern {column}",
            "weight": rng.randint(1, 100),
            "useful": {"worst": rng.randint(0, 999), "best": rng.randint(9000, 9999)},
        }
        for column in range(CONCERNS)
    ]
    options = [
        {"name": f"Option {row}", "values": [rng.randint(0, 10000) for _ in concerns]}
        for row in range(OPTIONS)
    ]
    return {"concerns": concerns, "options": options}


def score(concerns, values):
    total = 0
    for concern, value in zip(concerns, values):
        worst, best = concern["useful"]["worst"], concern["useful"]["best"]
        total += concern["weight"] * min(max(Fraction(value - worst, best - worst), 0), 1)
    return 100 * total / sum(concern["weight"] for concern in concerns)


def press(terminal, keys, expected):
    started, seen = time.monotonic(), b""
    os.write(terminal, keys)
    while expected not in seen:
        assert select.select([terminal], [], [], 30)[0], f"{expected} never came: {seen[-500:]}"
        seen += os.read(terminal, 65536)
    print(f"{keys} took {time.monotonic() - started:.2f} s")


decision = large_decision()
with open("large.json", "w") as file:
    json.dump(decision, file)

child, terminal = pty.fork()
if child == 0:
    fcntl.ioctl(0, termios.TIOCSWINSZ, struct.pack("HHHH", 50, 200, 0, 0))
    os.execve(os.environ["PROGRAM"], ["howclose", "large.json"], {"TERM": "xterm"})

press(terminal, b"", b"quit")
press(terminal, b"e", b"Export to")
press(terminal, b"\r", b"large.md.")
press(terminal, b"x", b"undo.")
with open("large.md", encoding="utf-8") as file:
    report = file.read()

press(terminal, b"j" * 100 + b"-", b"Scored")
press(terminal, b"2 to -1\r", "-2–-1".encode())
press(terminal, b"q", b"\x1b[?1049l")
assert os.waitpid(child, 0)[1] == 0

with open("large.json") as file:
    saved = json.load(file)["options"]
assert saved[100]["values"][0] == {"least": -2, "most": -1}
saved[100]["values"][0] = decision["options"][101]["values"][0]
assert saved == decision["options"][1:]
with open("large.md", encoding="utf-8") as file:
    assert "-2–-1" in file.read()

scores = {o["name"]: score(decision["concerns"], o["values"]) for o in decision["options"][1:]}
rows = [[cell.strip() for cell in line.split("|")] for line in report.splitlines()]
ranked = [(row[1], Fraction(row[3])) for row in rows if len(row) > 3 and row[1] in scores]
assert [name for name, _ in ranked] == sorted(scores, key=scores.get, reverse=True)
assert all(abs(shown - scores[name]) <= Fraction(1, 20) for name, shown in ranked)
assert f"**{ranked[0][0]} wins" in report

# Every step here is 1. The closest value loses the win, and the step before it doesn't.
column, name, value, move = re.search(
    r"Closest value: .* if Concern (\d+) for (.*) is (\S+), not \S+ \((.)", report
).groups()
values = next(o["values"] for o in decision["options"] if o["name"] == name)
winner = ranked[0][0]
for back, is_won in [(0, False), (1 if move == "-" else -1, True)]:
    values[int(column)] = int(value.replace(",", "")) + back
    scores[name] = score(decision["concerns"], values)
    assert all(scores[winner] > scores[other] for other in scores if other != winner) == is_won
