#!/usr/bin/env python3
"""Compares long innings in which the old count of the overs never gets back in step with the new."""
from pathlib import Path

from harness import DELIVERIES_HEADING, STANDARD_TABLE, file_text, run

OVERS = 20_000
CELLS = {"w": "wide,0", "0": "fair,0", "4": "fair,4"}


def compare(spells, *options):
    rows = [f"1,{bowler},Ann,{CELLS[ball]},," for bowler, balls in [("X", "w44444"), *spells] for ball in balls]
    Path("balls.csv").write_text(file_text(DELIVERIES_HEADING, rows))
    return run("compare", "balls.csv", "--table", STANDARD_TABLE, *options, timeout=60)


# One wide costs each of many bowlers a maiden.
report = compare((f"Z{number}", "000000") for number in range(OVERS))
assert report.count(": 1 -> 0\n    line 2, innings 1, ball 0.1, X to Ann, wide 0: no longer advances the over\n") == OVERS

# Many wides cost one bowler many maidens, and the award. Each is listed once in both traces.
report = compare([("Z", "000000"), ("X", "wwwwww")] * OVERS + [("Z", "000000")])
maidens, award = report.split("\n\n")[0].split("  Best player: Z -> Ann\n")
assert maidens.count("no longer advances the over") == award.count("no longer advances the over") == 6 * OVERS + 1

# Here the traces would have over a billion lines, which a summary mustn't work out.
spells = [spell for number in range(OVERS) for spell in [(f"Z{number}", "000000"), ("X", "wwwwww")]]
assert compare(spells, "--summary").splitlines()[1].split() == ["Maidens", str(OVERS)]
