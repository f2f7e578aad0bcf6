#!/usr/bin/env python3
"""Runs a long season through the built program, and checks what it prints against a plain scorer.

The scorer is written from the laws of cricket, and doesn't read the table. It shares nothing with
report_model.py, so that one slip can't be in both.
"""
import csv
from collections import Counter, defaultdict
from itertools import groupby
from pathlib import Path

from harness import STANDARD_TABLE, expect_lines, run

TABLE = ["--table", STANDARD_TABLE]
SEASON = ["--seed", "11", "--innings", "2000", "--overs", "50"]
BOWLED_AGAIN = {"wide", "no_ball", "no_ball_bye"}
BOWLERS_WICKETS = {"bowled", "caught", "lbw", "stumped", "hit_wicket"}
SCOREBOOK = {
    "bowled": "b {bowler}",
    "caught": "caught b {bowler}",
    "lbw": "lbw b {bowler}",
    "stumped": "stumped b {bowler}",
    "hit_wicket": "hit wicket b {bowler}",
    "hit_twice": "hit the ball twice",
    "run_out": "run out",
    "obstructing": "obstructing the field",
}


def overs(balls):
    return "%d.%d" % divmod(balls, 6)


def ratio(amount, divisor):
    return "%d.%02d" % divmod(100 * amount // divisor, 100) if divisor else "-"


def score(balls):
    team, batters, bowlers = Counter(), defaultdict(Counter), defaultdict(Counter)
    this_over = 0
    for ball in balls:
        kind, runs = ball["delivery"], int(ball["runs"])
        penalty = 1 if kind in BOWLED_AGAIN else 0
        off_the_bat = runs if kind in ("fair", "no_ball") else 0
        conceded = penalty + (0 if kind.endswith("bye") else runs)
        team.update(total=runs + penalty, extras=runs + penalty - off_the_bat)
        batters[ball["batter"]].update(runs=off_the_bat, balls=int(kind != "wide"))
        bowler = bowlers[ball["bowler"]]
        bowler.update(conceded=conceded, wickets=int(ball["dismissal"] in BOWLERS_WICKETS))
        this_over += conceded
        if ball["dismissal"]:
            team["wickets"] += 1
            batters[ball["out"]]["outs"] += 1
        if kind not in BOWLED_AGAIN:
            team["balls"] += 1
            bowler["balls"] += 1
            if team["balls"] % 6 == 0:
                bowler["maidens"] += this_over == 0
                this_over = 0
    return team, batters, bowlers


def bowling_line(name, b):
    return f"{name} {overs(b['balls'])} {b['maidens']} {b['conceded']} {b['wickets']}"


def expected_lines(rows):
    all_batters, all_bowlers = defaultdict(Counter), defaultdict(Counter)
    for innings, balls in groupby(rows, key=lambda row: row["innings"]):
        balls = list(balls)
        team, batters, bowlers = score(balls)
        how_out = {ball["out"]: SCOREBOOK[ball["dismissal"]].format(**ball) for ball in balls if ball["dismissal"]}
        points = {}
        yield f"Innings {innings}: {team['total']} for {team['wickets']} in {overs(team['balls'])} overs"
        yield "Batter Runs Balls"
        for name, b in batters.items():
            yield f"{name} {b['runs']} {b['balls']} {how_out.get(name, 'not out')}"
            all_batters[name].update(b)
            points[name] = b["runs"]
        yield f"Extras {team['extras']}"
        yield f"Total {team['total']}"
        yield "Bowler Overs Maidens Runs Wickets"
        for name, b in bowlers.items():
            yield bowling_line(name, b)
            all_bowlers[name].update(b)
            points[name] = 10 * b["maidens"] + 20 * b["wickets"]
        best = max(points, key=points.get)
        yield f"Best player: {best}, with {points[best]} points"

    yield "All innings"
    yield "Batter Runs Balls Outs Average Strike rate"
    for name, b in all_batters.items():
        averages = f"{ratio(b['runs'], b['outs'])} {ratio(100 * b['runs'], b['balls'])}"
        yield f"{name} {b['runs']} {b['balls']} {b['outs']} {averages}"
    yield "Bowler Overs Maidens Runs Wickets Average Economy"
    for name, b in all_bowlers.items():
        averages = f"{ratio(b['conceded'], b['wickets'])} {ratio(6 * b['conceded'], b['balls'])}"
        yield f"{bowling_line(name, b)} {averages}"


deliveries = run("generate", *TABLE, *SEASON)
Path("season.csv").write_text(deliveries)

printed = [" ".join(line.split()) for line in run("figures", "season.csv", *TABLE).splitlines() if line]
expect_lines("figures", printed, list(expected_lines(csv.DictReader(deliveries.splitlines()))))

report = run("compare", *TABLE, *SEASON)
assert report == run("compare", "season.csv", *TABLE)
lines = report.splitlines()
assert all(int(line.split()[-1]) > 0 for line in lines[-6:]), "every kind of figure should change"
for line, following in zip(lines, lines[1:]):
    if " -> " in line and not line.startswith("    "):
        assert following.startswith("    line "), f"no ball is given for {line!r}"
