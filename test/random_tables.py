"""Random tables. Each allows all of DISMISSALS on every kind of delivery."""
from harness import STANDARD_TABLE, file_text

KINDS = ["fair", "wide", "no_ball", "no_ball_bye", "bye", "leg_bye"]
DISMISSALS = ["bowled", "caught", "stumped", "run_out", "obstructing"]


def any_table(rng):
    rows = []
    for kind in KINDS:
        credited = rng.sample(DISMISSALS, rng.randrange(len(DISMISSALS)))
        rows.append([
            kind,
            "yes" if kind != "fair" and rng.random() < 0.5 else "no",
            rng.choice(["yes", "yes", "no"]),
            rng.choice("000012"),
            rng.choice(["batter", "extras"]),
            rng.choice(["all", "penalty", "nothing"]),
            " ".join(credited),
            " ".join(how for how in DISMISSALS if how not in credited),
        ])
    rng.shuffle(rows)
    return file_text(STANDARD_TABLE.read_text().splitlines()[0], map(",".join, rows))
