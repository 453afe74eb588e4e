#!/usr/bin/env python3
"""Reads the built program's pictures as a person would, by where things are drawn, and compares
them with a model in exact fractions that shares no code with the program."""
import os
import random
import subprocess
import xml.etree.ElementTree as ElementTree
from collections import Counter
from fractions import Fraction
from itertools import combinations
from math import ceil

ALPHA = Fraction(1, 20)
seen = Counter()  # The cases that the trials reached.


def draw(columns, *options):
    """`columns` has each method's scores in tenths, with None for a missing one."""
    lines = ["query," + ",".join(columns)]
    for query, row in enumerate(zip(*columns.values())):
        lines.append(f"q{query}," + ",".join("" if s is None else str(s / 10) for s in row))
    run = subprocess.run([os.environ["PROGRAM"], *options], input="\n".join(lines).encode(),
                         capture_output=True)
    assert run.returncode == 0, run.stderr
    return ElementTree.fromstring(run.stdout)


def of_class(svg, name):
    return svg.findall(f".//*[@class='{name}']")


def texts(element):
    return [text.text for text in element.findall("{*}text")]


def exact_p_value(first, second):
    ways = Counter({0: 1})
    for a, b in zip(first, second):
        ways = (Counter({total + a - b: n for total, n in ways.items()})
                + Counter({total + b - a: n for total, n in ways.items()}))
    real = abs(sum(first) - sum(second))
    return Fraction(sum(n for total, n in ways.items() if abs(total) >= real), 2 ** len(first))


def corrected_p_values(scores):
    tests = sorted((exact_p_value(scores[a], scores[b]), a, b) for a, b in combinations(scores, 2))
    corrected, highest = {}, 0
    for done, (p, a, b) in enumerate(tests):
        highest = max(highest, min(1, p * (len(tests) - done)))
        corrected[a, b] = corrected[b, a] = highest
    return corrected


def check_line(svg, scores):
    """Returns the x of each method's stem, from left to right."""
    rows = [sorted(row, reverse=True) for row in zip(*scores.values())]
    ticks = [(float(tick.text), int(tick.get("x"))) for tick in of_class(svg, "tick")]
    (low, low_x), (high, high_x) = ticks[0], ticks[-1]
    stems, ranks = {}, []
    for method in of_class(svg, "method"):
        name, label = texts(method)
        rank = sum(row.index(s) + (row.count(s) + 1) / 2 for row, s in zip(rows, scores[name]))
        rank /= len(rows)
        points = method.find("{*}polyline").get("points").split()
        mark, stems[name] = (int(point.split(",")[0]) for point in points[:2])
        assert abs(float(label) - rank) < 0.00501 and low <= rank <= high
        assert abs(mark - low_x - (rank - low) / (high - low) * (high_x - low_x)) < 0.501
        ranks.append(rank)
    assert ranks == sorted(ranks) and sorted(stems) == sorted(scores)
    assert list(stems.values()) == sorted(set(stems.values()))
    seen["equal ranks"] += len(set(ranks)) < len(ranks)
    return stems


def check_grid(svg, scores, order, p_values):
    """Returns the verdict that's shown for each pair."""
    verdicts = {}
    rows = of_class(svg, "row")
    assert [texts(row)[0] for row in rows] == order
    for a, row in zip(order, rows):
        assert abs(float(texts(row)[1]) - sum(scores[a]) / len(scores[a]) / 10) < 0.0000501
        cells = row.findall("{*}g")
        assert len(cells) == len(order) - 1
        for b, cell in zip([name for name in order if name != a], cells):
            record, p_text = texts(cell)
            signs = Counter((x > y) - (x < y) for x, y in zip(scores[a], scores[b]))
            assert record == f"{signs[1]}–{signs[0]}–{signs[-1]}"
            verdicts[a, b] = cell.get("class")
            if verdicts[a, b] != "not_shown_to_differ":
                assert verdicts[a, b] == ("better" if sum(scores[a]) > sum(scores[b]) else "worse")
            if p_values:
                assert (verdicts[a, b] == "not_shown_to_differ") == (p_values[a, b] > ALPHA)
                p = p_values[a, b] * 1000
                assert p_text.endswith("p < 0.001" if p < 1 else f"p = {ceil(p) / 1000:.3f}")
    return verdicts


def check_bars(svg, stems, verdicts):
    joined = set()
    for bar in of_class(svg, "bar"):
        left = int(bar.get("x"))
        right = left + int(bar.get("width"))
        joined |= set(combinations([name for name, x in stems.items() if left <= x <= right], 2))
    pairs = list(combinations(stems, 2))
    ties = {pair for pair in pairs if verdicts[pair] == "not_shown_to_differ"}
    assert joined <= ties

    listed = [tuple(item.text.split(" ≈ ")) for item in of_class(svg, "hidden-tie")]
    assert sorted(listed) == sorted(ties - joined)
    reversals = [item.text for item in of_class(svg, "reversal")]
    assert reversals == [f"{b} > {a}" for a, b in pairs if verdicts[a, b] == "worse"]
    seen.update({"bars": len(joined), "hidden ties": len(listed), "reversals": len(reversals)})


def check(columns, *options, is_exact=False):
    complete = [row for row in zip(*columns.values()) if None not in row]
    scores = dict(zip(columns, zip(*complete)))
    svg = draw(columns, *options)
    stems = check_line(svg, scores)
    p_values = corrected_p_values(scores) if is_exact else None
    check_bars(svg, stems, check_grid(svg, scores, list(stems), p_values))


def random_columns(rng, methods, queries):
    columns = {}
    for method in range(methods):
        level, noise, luck = rng.randrange(6), rng.choice([1, 2, 8]), rng.choice([0, 0, 0.4])
        columns[f"m{method}&co"] = [level + rng.randrange(noise) + 30 * (rng.random() < luck)
                                    for _ in range(queries)]
    columns["m0&co"].append(None)
    for name in list(columns)[1:]:
        columns[name].append(99)
    return columns


rng = random.Random(1)

# With 12 queries the tests are exact, and a p-value needs no rounding.
for _ in range(150):
    check(random_columns(rng, rng.randint(2, 7), rng.choice([1, 8, 12, 12])), is_exact=True)

# The size that the spec speaks of, and then far more queries and far more methods.
for _ in range(5):
    check(random_columns(rng, 12, 500))
check(random_columns(rng, 12, 10_000))
check(random_columns(rng, 60, 200))

assert all(seen[case] for case in ["bars", "hidden ties", "reversals", "equal ranks"]), seen
