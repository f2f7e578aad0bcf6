"""A plain model of both scorers and of all that `compare` prints.

It's written from README.md and NOTES.md. It reads the table itself, and works a whole over at a
time where the program works a ball at a time.
"""
import csv
from collections import Counter, defaultdict
from itertools import groupby
from types import SimpleNamespace

# Each average's amount, divisor and scale, and the reasons that can change it. Old overs are in
# tenths, and new ones in balls.
BATTING = [
    ("Batting average", "runs", "outs", 1, ["runs"]),
    ("Strike rate", "runs", "faced", 100, ["runs", "faced"]),
]
BOWLING = [
    ("Bowling average", "conceded", "credited", 1, ["conceded", "credited"]),
    ("Economy", "conceded", "sixtieths", 60, ["conceded", "counted", "tenth"]),
]


def grouped(items, key):
    groups = defaultdict(list)
    for item in items:
        groups[key(item)].append(item)
    return groups


def old_effect(ball):
    is_no_ball = ball.delivery.startswith("no_ball")
    total = ball.runs + (is_no_ball or ball.delivery == "wide")
    return Counter(
        total=total,
        runs={"fair": total, "wide": total, "no_ball": ball.runs}.get(ball.delivery, 0),
        extras={"fair": 0, "no_ball": 1}.get(ball.delivery, total),
        faced=1,
        counted=int(not is_no_ball),
        conceded=total,
        credited=int(bool(ball.dismissal)),
    )


def new_effect(ball, row):
    penalty = int(row["penalty"])
    total = ball.runs + penalty
    runs = ball.runs if row["runs_to"] == "batter" else 0
    return Counter(
        total=total,
        runs=runs,
        extras=total - runs,
        faced=int(row["faced"] == "yes"),
        counted=int(row["bowled_again"] == "no"),
        conceded={"all": total, "penalty": penalty, "nothing": 0}[row["bowler_concedes"]],
        credited=int(ball.dismissal in row["bowler_wickets"].split()),
    )


def cut_into_overs(balls, scorer):
    """Marks the ends of overs and the maidens, and returns the overs. The last is unfinished."""
    overs = [[]]
    for ball in balls:
        overs[-1].append(ball)
        if sum(each.by[scorer]["counted"] for each in overs[-1]) == 6:
            ball.by[scorer]["ends_over"] = 1
            if all(each.bowler == ball.bowler and not each.by[scorer]["conceded"] for each in overs[-1]):
                ball.by[scorer]["maiden"] = 1
                for each in overs[-1]:
                    each.is_in_maiden = True
            overs.append([])
    return overs


def read_balls(deliveries, table):
    rows = {row["delivery"]: row for row in csv.DictReader(table.splitlines())}
    for line, cells in enumerate(csv.DictReader(deliveries.splitlines()), start=2):
        ball = SimpleNamespace(**cells, line=line, is_in_maiden=False, tenth=False)
        ball.runs = int(ball.runs)
        ball.by = {"old": old_effect(ball), "new": new_effect(ball, rows[ball.delivery])}
        yield ball


def mark_overs(balls):
    for number, over in enumerate(cut_into_overs(balls, "new")):
        counted = 0
        for ball in over:
            ball.over = number
            ball.number = f"{number}.{counted + 1}"
            ball.shared = len({each.bowler for each in over}) > 1
            counted += ball.by["new"]["counted"]
            ball.by["new"]["sixtieths"] = 10 * ball.by["new"]["counted"]
    mark_takeovers(balls)
    for bowled in grouped(balls, lambda ball: ball.bowler).values():
        for ball in cut_into_overs(bowled, "old")[-1]:
            ball.tenth = ball.by["old"]["counted"]
        for ball in bowled:
            ball.by["old"]["sixtieths"] = (6 if ball.tenth else 10) * ball.by["old"]["counted"]


def mark_takeovers(balls):
    """Gives each ball the miscounted deliveries behind any takeover by the old count in its over."""
    old_ends = {ball.line for ball in [each for each in balls if each.by["old"]["counted"]][5::6]}
    for over in grouped(balls, lambda ball: ball.over).values():
        behind = []
        for last, following in zip(over, over[1:]):
            if last.line in old_ends and last.bowler != following.bowler:
                for ball in reversed([each for each in balls if each.line < following.line]):
                    if ball.line in old_ends and ball.by["new"]["ends_over"]:
                        break
                    if reason_text(ball, "counted"):
                        behind.append(ball)
        for ball in over:
            ball.behind_takeovers = behind


def total(balls, scorer, figure):
    return sum(ball.by[scorer][figure] for ball in balls)


def reason_text(ball, reason):
    """Returns None if the reason doesn't apply to the ball."""
    if reason == "tenth":
        return "was taken for a tenth of an over" if ball.tenth else None
    if reason == "shared":
        return "in an over that bowlers shared" if ball.shared else None
    old, new = ball.by["old"][reason], ball.by["new"][reason]
    if old == new:
        return None
    change = "now" if new else "no longer"
    return {
        "runs": f"batter's runs {old} -> {new}",
        "conceded": f"runs conceded {old} -> {new}",
        "faced": f"{change} a ball faced",
        "counted": f"{change} advances the over",
        "credited": f"{change} the bowler's wicket",
        "maiden": f"{change} ends a maiden",
    }[reason]


def cause_lines(suspects):
    """Takes pairs of a ball and the reasons that it might be listed for."""
    for _, pairs in sorted(grouped(suspects, lambda pair: pair[0].line).items()):
        ball = pairs[0][0]
        texts = filter(None, (reason_text(ball, each) for _, reasons in pairs for each in reasons))
        if text := "; ".join(dict.fromkeys(texts)):
            wicket = f", {ball.out} {ball.dismissal}" if ball.dismissal else ""
            yield (
                f"    line {ball.line}, innings {ball.innings}, ball {ball.number}, "
                f"{ball.bowler} to {ball.batter}, {ball.delivery} {ball.runs}{wicket}: {text}"
            )


def maiden_suspects(bowled):
    suspects, since_in_step = [], []
    if total(bowled, "old", "maiden") != total(bowled, "new", "maiden"):
        last_in_over = {ball.over: ball for ball in bowled}
        for ball in bowled:
            reasons = ["conceded"] * ball.is_in_maiden + ["counted", "shared", "maiden"]
            since_in_step.append((ball, reasons))
            if reason_text(ball, "maiden"):
                suspects += since_in_step
                since_in_step = []
            if ball.by["old"]["ends_over"] and ball is last_in_over[ball.over]:
                since_in_step = []
    return suspects + [(each, ["counted"]) for ball, _ in suspects for each in ball.behind_takeovers]


def sides(balls):
    """Returns the balls that each batter received and each bowler bowled, in the card's order."""
    batters = {}
    for ball in balls:
        batters.setdefault(ball.batter, []).append(ball)
        if ball.out:
            batters.setdefault(ball.out, [])
    return batters, grouped(balls, lambda ball: ball.bowler)


def best_player(cards, scorer):
    """Returns the player with the most points on these cards together, and those points."""
    points = Counter()
    for batters, bowlers in cards:
        for name, faced in batters.items():
            points[name] += total(faced, scorer, "runs")
        for name, bowled in bowlers.items():
            points[name] += 10 * total(bowled, scorer, "maiden") + 20 * total(bowled, scorer, "credited")
    return max(points.items(), key=lambda entry: entry[1])


def award_lines(title, cards, changes):
    (old, _), (new, _) = best_player(cards, "old"), best_player(cards, "new")
    if old != new:
        changes[title] += 1
        yield f"  {title}: {old} -> {new}"
        suspects = []
        for player in (old, new):
            for batters, bowlers in cards:
                suspects += [(ball, ["runs"]) for ball in batters.get(player, [])]
                suspects += [(ball, ["credited"]) for ball in bowlers.get(player, [])]
                suspects += maiden_suspects(bowlers.get(player, []))
        yield from cause_lines(suspects)


def innings_lines(name, balls, changes):
    yield f"Innings {name}"
    for scorer in ("old", "new"):
        overs = "%d.%d" % divmod(total(balls, scorer, "counted"), 6)
        team, runs, extras = (total(balls, scorer, figure) for figure in ("total", "runs", "extras"))
        yield f"  {scorer.title()}: {team} in {overs} overs (batters {runs}, extras {extras})"

    batters, bowlers = sides(balls)
    for player, bowled in bowlers.items():
        old, new = total(bowled, "old", "maiden"), total(bowled, "new", "maiden")
        if old != new:
            changes["Maidens"] += 1
            yield f"  Maidens by {player}: {old} -> {new}"
            yield from cause_lines(maiden_suspects(bowled))

    yield from award_lines("Best player", [(batters, bowlers)], changes)
    yield ""


def average_lines(balls, changes):
    outs = Counter(ball.out for ball in balls)
    for players, measures in zip(sides(balls), (BATTING, BOWLING)):
        for player, own in players.items():
            for title, amount, divisor, scale, reasons in measures:
                values = []
                for scorer in ("old", "new"):
                    under = outs[player] if divisor == "outs" else total(own, scorer, divisor)
                    over = 100 * scale * total(own, scorer, amount)
                    values.append("%d.%02d" % divmod(over // under, 100) if under else "none")
                if values[0] != values[1]:
                    changes[title] += 1
                    yield f"  {title} of {player}: {values[0]} -> {values[1]}"
                    yield from cause_lines((ball, reasons) for ball in own)


def report(deliveries, table, decided=None):
    """Returns the lines of the traces, and those of the summary.

    With --matches, `decided` has the names of the two innings of each match that had a result.
    """
    balls, changes, traces = list(read_balls(deliveries, table)), Counter(), []
    all_innings = [(name, list(its)) for name, its in groupby(balls, lambda ball: ball.innings)]
    for name, its_balls in all_innings:
        mark_overs(its_balls)
        traces += innings_lines(name, its_balls, changes)
    by_name = dict(all_innings)
    for match, names in (decided or {}).items():
        cards = [sides(by_name[name]) for name in names]
        if lines := list(award_lines("Player of the match", cards, changes)):
            traces += [f"Match {match}", *lines, ""]
    if averages := list(average_lines(balls, changes)):
        traces += ["All innings", *averages, ""]

    noun = "delivery" if len(balls) == 1 else "deliveries"
    summary = [f"Figures that changed in {len(all_innings)} innings, of {len(balls):,} {noun}"]
    width = len(str(max(changes.values(), default=0)))
    titles = ["Maidens", "Best player"] + ["Player of the match"] * (decided is not None)
    titles += [measure[0] for measure in BATTING + BOWLING]
    for title in titles:
        summary.append(f"  {title:<{max(map(len, titles))}}  {changes[title]:>{width}}")
    return traces, summary
