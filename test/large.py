#!/usr/bin/env python3
"""Opens a far larger table than a team would type, exports it, changes it, and checks the export's
scores, winner and closest value against exact fractions."""
import json
import random
import re
from fractions import Fraction

from driver import Run, text_of, until

OPTIONS, CONCERNS = 1000, 30


def large_decision():
    rng = random.Random(1)
    concerns = [
        {
            "name": f"Concern {column}",
            "weight": rng.randint(1, 100),
            "useful": {"worst": rng.randint(0, 999), "best": rng.randint(9000, 9999)},
        }
        for column in range(CONCERNS)
    ]
    options = [
        {"name": f"Option {row}", "values": [rng.randint(0, 10000) for _ in concerns]}
        for row in range(OPTIONS)
    ]
    return {"concerns": concerns, "options": options}


def score(concerns, values):
    total = 0
    for concern, value in zip(concerns, values):
        worst, best = concern["useful"]["worst"], concern["useful"]["best"]
        total += concern["weight"] * min(max(Fraction(value - worst, best - worst), 0), 1)
    return 100 * total / sum(concern["weight"] for concern in concerns)


decision = large_decision()
with open("large.json", "w") as file:
    json.dump(decision, file)

with Run("large.json", columns=200, rows=50) as run:
    run.press("e", "Export to")
    run.press("\r", "Exported to large.md.")
    run.press("x", "Press u to undo.")
    report = text_of("large.md")

    run.press("j" * 100 + "-", "Scored")
    run.press("2 to -1\r", "-2–-1")
    run.press("q")
    until(lambda: "\x1b[?1049l" in run.output(), "the terminal to be put back")
    assert run.exit_code() == 0

saved = json.loads(text_of("large.json"))["options"]
assert saved[100]["values"][0] == {"least": -2, "most": -1}
saved[100]["values"][0] = decision["options"][101]["values"][0]
assert saved == decision["options"][1:]
assert "-2–-1" in text_of("large.md")

scores = {o["name"]: score(decision["concerns"], o["values"]) for o in decision["options"][1:]}
rows = [[cell.strip() for cell in line.split("|")] for line in report.splitlines()]
ranked = [(row[1], Fraction(row[3])) for row in rows if len(row) > 3 and row[1] in scores]
assert [name for name, _ in ranked] == sorted(scores, key=scores.get, reverse=True)
assert all(abs(shown - scores[name]) <= Fraction(1, 20) for name, shown in ranked)
assert f"**{ranked[0][0]} wins" in report

# Every step here is 1. The closest value loses the win, and the step before it doesn't.
column, name, value, move = re.search(
    r"Closest value: .* if Concern (\d+) for (.*) is (\S+), not \S+ \((.)", report
).groups()
values = next(o["values"] for o in decision["options"] if o["name"] == name)
winner = ranked[0][0]
for back, is_won in [(0, False), (1 if move == "-" else -1, True)]:
    values[int(column)] = int(value.replace(",", "")) + back
    scores[name] = score(decision["concerns"], values)
    assert all(scores[winner] > scores[other] for other in scores if other != winner) == is_won
