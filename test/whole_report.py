#!/usr/bin/env python3
"""Checks all that `compare` prints against the model in report_model.py."""
import random
from pathlib import Path

from harness import DELIVERIES_HEADING, STANDARD_TABLE, expect_lines, file_text, run
from random_tables import DISMISSALS, KINDS, any_table
from report_model import report


def check(label, deliveries, table):
    Path("deliveries.csv").write_text(deliveries)
    Path("table.csv").write_text(table)
    traces, summary = report(deliveries, table)
    for options, expected in ([], traces + summary), (["--summary"], summary):
        expect_lines(label, run("compare", "deliveries.csv", "--table", "table.csv", *options).splitlines(), expected)
    return "\n".join(traces)


def any_deliveries(rng, by_old_count=False):
    """It's mostly dot balls, so that there are maidens, and the bowler can change at any time.

    With `by_old_count`, the bowler also changes whenever the old game would end an over.
    """
    rows = []
    teams = [[f"{side}{number}" for number in range(11)] for side in "AB"]
    for innings in rng.sample(range(100), rng.choice([1, 2, 12])):
        batting, bowling = (list(team) for team in rng.sample(teams, 2))
        bowler, counted = bowling[0], 0
        for _ in range(rng.randint(1, 60)):
            if rng.random() < 0.06:
                bowler = rng.choice(bowling[:3])
            batter, other = rng.sample(batting[:2], 2)
            kind = "fair" if rng.random() < 0.8 else rng.choice(KINDS)
            runs = 0 if rng.random() < (0.9 if kind == "fair" else 0.5) else rng.choice([1, 2, 4, 255])
            how = out = ""
            if len(batting) > 2 and rng.random() < 0.04:
                how = rng.choice(DISMISSALS)
                out = rng.choice([batter, other]) if how == "run_out" else batter
                batting.remove(out)
            rows.append(f"no{innings},{bowler},{batter},{kind},{runs},{how},{out}")
            if by_old_count and not kind.startswith("no_ball"):
                counted += 1
                if counted % 6 == 0:
                    bowler = rng.choice([other for other in bowling[:3] if other != bowler])
    return file_text(DELIVERIES_HEADING, rows)


made_up = run("generate", "--table", STANDARD_TABLE, "--seed", "5", "--innings", "200")
seen = check("a made-up season", made_up, STANDARD_TABLE.read_text())
for seed in range(300):
    rng = random.Random(seed)
    seen += check(f"seed {seed}", any_deliveries(rng, by_old_count=seed >= 150), any_table(rng))

# The old scorer counts every ball as faced and every wicket as the bowler's, so those only go one way.
for wording in [
    "batter's runs", "runs conceded", "no longer a ball faced", "no longer the bowler's wicket",
    "now advances", "no longer advances", "now ends", "no longer ends", "a tenth", "bowlers shared",
]:
    assert wording in seen, f"no trace said {wording!r}"
