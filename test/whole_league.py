#!/usr/bin/env python3
"""Checks all that `results` and `compare --matches` print, and what they refuse, against a plain model.

The model is written from the rules in README.md and NOTES.md, and works in exact fractions of an
over. It takes each ball's effect, and the traces, from the model in report_model.py.
"""
import csv
import random
from collections import Counter, defaultdict
from fractions import Fraction
from pathlib import Path

from harness import DELIVERIES_HEADING, MATCHES_HEADING, STANDARD_TABLE, attempt, expect_lines, file_text, run
from random_tables import DISMISSALS, KINDS, any_table
from report_model import best_player, grouped, mark_overs, read_balls, report, sides, total

FILES = ["deliveries.csv", "--table", "table.csv", "--matches", "matches.csv"]


def runs(balls):
    return total(balls, "new", "total")


def overs(balls):
    return Fraction(total(balls, "new", "counted"), 6)


def wickets(balls):
    return sum(bool(ball.dismissal) for ball in balls)


def is_finished(match, balls, first=None):
    return (
        overs(balls) >= int(match["overs"])
        or wickets(balls) >= int(match["wickets"])
        or (first is not None and runs(balls) > runs(first))
    )


def counted(number, noun):
    return f"{number:,} {noun}" + "s" * (number != 1)


def match_lines(match, innings, records):
    names = match["first_side"], match["second_side"]
    first, second = (records[name] for name in names)
    has_result = len(innings) == 2 and is_finished(match, innings[1], innings[0])
    if not has_result:
        result, columns = "no result", ["No result", "No result"]
    else:
        lead = runs(innings[0]) - runs(innings[1])
        fallen = wickets(innings[0]), wickets(innings[1][:-1] if lead < 0 else innings[1])
        if lead > 0:
            result, columns = f"{names[0]} won by {counted(lead, 'run')}", ["Won", "Lost"]
        elif lead < 0:
            left = int(match["wickets"]) - fallen[1]
            result, columns = f"{names[1]} won by {counted(left, 'wicket')}", ["Lost", "Won"]
        else:
            result, columns = "tied", ["Tied", "Tied"]
        for balls, lost, batting, bowling in zip(innings, fallen, (first, second), (second, first)):
            taken = Fraction(match["overs"]) if lost == int(match["wickets"]) else overs(balls)
            batting.update(scored=runs(balls), faced=taken)
            bowling.update(conceded=runs(balls), bowled=taken)
    for record, column in zip((first, second), columns):
        record.update({"Played": 1, column: 1, "Points": {"Won": 2, "Lost": 0}.get(column, 1)})

    yield f"Match {match['match']}: {result}"
    for name, balls in zip(names, innings):
        bowled = "%d.%d" % divmod(6 * overs(balls), 6)
        yield f"  {name} {runs(balls)} for {wickets(balls)} in {bowled} overs"
    if has_result:
        player, points = best_player(map(sides, innings), "new")
        yield f"  Player of the match: {player}, with {counted(points, 'point')}"
    yield ""


def net_rate(record):
    if record["faced"] and record["bowled"]:
        return record["scored"] / record["faced"] - record["conceded"] / record["bowled"]


def rate_text(rate):
    if rate is None:
        return "-"
    thousandths = int(1000 * abs(rate) + Fraction(1, 2))
    return ("+" if rate > 0 else "-") * (thousandths > 0) + "%d.%03d" % divmod(thousandths, 1000)


def standings_lines(records):
    columns = ["Played", "Won", "Lost", "Tied", "No result", "Points"]
    rows = [["Side", *columns, "Net run rate"]]
    for side in sorted(records, key=lambda side: (-records[side]["Points"], -(net_rate(records[side]) or 0))):
        rows.append([side, *(str(records[side][column]) for column in columns), rate_text(net_rate(records[side]))])
    widths = [max(map(len, column)) for column in zip(*rows)]
    yield from ["Standings", ""]
    for row in rows:
        yield "  ".join([row[0].ljust(widths[0]), *map(str.rjust, row[1:], widths[1:])])


def expect_refusal(label, message):
    for command in ("results", "compare"):
        done = attempt(command, *FILES)
        assert done == (1, "", message), f"{label}: {done}"
    return message


def check(label, deliveries, table, matches):
    for name, text in ("deliveries", deliveries), ("table", table), ("matches", matches):
        Path(f"{name}.csv").write_text(text)
    by_name = grouped(read_balls(deliveries, table), lambda ball: ball.innings)
    records, lines, decided = defaultdict(Counter), [], {}
    for match in csv.DictReader(matches.splitlines()):
        names = [name for name in (match["first_innings"], match["second_innings"]) if name]
        innings = [by_name[name] for name in names]
        for balls, first in zip(innings, [None, *innings]):
            mark_overs(balls)
            # `any_innings` only ever adds one ball too many.
            if is_finished(match, balls[:-1], first):
                mistake = f"innings {balls[-1].innings} is already finished, on line {balls[-1].line}"
                return expect_refusal(label, f"cricket: deliveries.csv: {mistake}\n")
        printed = list(match_lines(match, innings, records))
        if not printed[0].endswith(": no result"):
            decided[match["match"]] = names
        lines += printed

    lines += standings_lines(records)
    expect_lines(label, run("results", *FILES).splitlines(), lines)
    traces, summary = report(deliveries, table, decided)
    expect_lines(label, run("compare", *FILES).splitlines(), traces + summary)
    expect_lines(label, run("compare", *FILES, "--summary").splitlines(), summary)
    return "\n".join(lines + traces)


def any_innings(rng, table, match, name, batting, bowling, first):
    """Scores are low, so that there are ties. A few innings stop early, or go on for a ball too many."""
    rows, balls, bowler = [], [], bowling[0]
    while not is_finished(match, balls, first) or (
        not is_finished(match, balls[:-1], first) and rng.random() < 0.01
    ):
        if rng.random() < 0.1:
            bowler = rng.choice(bowling[:3])
        batter, other = rng.sample(batting[:2], 2)
        kind = "fair" if rng.random() < 0.7 else rng.choice(KINDS)
        scored = rng.choices([0, 1, 4, 255], [70, 25, 4, 0.3])[0]
        how = out = ""
        if rng.random() < 0.12:
            how = rng.choice(DISMISSALS)
            out = rng.choice([batter, other]) if how == "run_out" else batter
            batting = [player for player in batting if player != out]
        rows.append(f"{name},{bowler},{batter},{kind},{scored},{how},{out}")
        balls += read_balls(file_text(DELIVERIES_HEADING, rows[-1:]), table)
        if rng.random() < 0.03:
            break
    return rows, balls


def any_league(rng, table):
    matches, all_innings = [], []
    for number in rng.sample(range(100), rng.choice([1, 3, 12])):
        match = {"overs": rng.randint(1, 3), "wickets": rng.randint(1, 3)}
        names = rng.sample(["Reds", "Blues", "Greens", "Whites", "Golds"], 2)
        teams = [[f"{name}{place}" for place in range(6)] for name in names]
        played, first = ["", ""], None
        for at in range(rng.choices([0, 1, 2], [1, 1, 15])[0]):
            played[at] = f"{number}{'ab'[at]}"
            rows, first = any_innings(rng, table, match, played[at], teams[at], teams[1 - at], first)
            all_innings.append(rows)
        matches.append(f"m{number},{match['overs']},{match['wickets']},{names[0]},{played[0]},{names[1]},{played[1]}")
    rng.shuffle(all_innings)
    return file_text(DELIVERIES_HEADING, sum(all_innings, [])), table, file_text(MATCHES_HEADING, matches)


def longest_match():
    """Both sides bat for 999 overs, and lose their 999th wicket on the last ball."""
    rows = []
    for batting, bowling, scored in ("A", "B", 255), ("B", "A", 1):
        for ball in range(6 * 999):
            how, out = ("run_out", f"{batting}{ball // 6}") if ball % 6 == 5 else ("", "")
            rows.append(f"{batting},{bowling}{ball // 6},{batting}{ball // 6},fair,{scored},{how},{out}")
    matches = file_text(MATCHES_HEADING, ["long,999,999,Reds,A,Blues,B"])
    return file_text(DELIVERIES_HEADING, rows), STANDARD_TABLE.read_text(), matches


assert "Reds won by 1,522,476 runs" in check("the longest match", *longest_match())

made_up = run("generate", "--table", STANDARD_TABLE, "--seed", "5", "--innings", "200")
rows = [f"m{at},20,10,Home{at % 3},{2 * at + 1},Away{at % 5},{2 * at + 2}" for at in range(100)]
seen = check("a made-up season", made_up, STANDARD_TABLE.read_text(), file_text(MATCHES_HEADING, rows))
for seed in range(200):
    rng = random.Random(seed)
    seen += check(f"seed {seed}", *any_league(rng, any_table(rng)))

for wording in [": tied", ": no result", " runs\n", " wickets\n", " 0.000", " -\n", "already finished"]:
    assert wording in seen, f"nothing said {wording!r}"
assert sum(line.startswith("  Player of the match") and "->" in line for line in seen.splitlines()) > 100
