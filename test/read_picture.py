#!/usr/bin/env python3
"""Reads the built program's pictures as a person would, by where things are drawn, and compares
them with a model in exact fractions that shares no code with the program."""
import os
import random
import subprocess
import xml.etree.ElementTree as ElementTree
from collections import Counter
from fractions import Fraction
from itertools import combinations
from math import ceil

from shapes import Box, Page

ALPHA = Fraction(1, 20)
seen = Counter()  # The cases that the trials reached.


def draw(columns, *options):
    """`columns` has each method's scores in tenths, with None for a missing one."""
    lines = ["query," + ",".join(columns)]
    for query, row in enumerate(zip(*columns.values())):
        lines.append(f"q{query}," + ",".join("" if s is None else str(s / 10) for s in row))
    run = subprocess.run([os.environ["PROGRAM"], *options], input="\n".join(lines).encode(),
                         capture_output=True)
    assert run.returncode == 0, run.stderr
    return run.stdout


def of_class(svg, name):
    return svg.findall(f".//*[@class='{name}']")


def texts(element):
    return [text.text for text in element.findall("{*}text")]


def only(items):
    assert len(items) == 1, items
    return items[0]


def exact_p_value(first, second):
    ways = Counter({0: 1})
    for a, b in zip(first, second):
        ways = (Counter({total + a - b: n for total, n in ways.items()})
                + Counter({total + b - a: n for total, n in ways.items()}))
    real = abs(sum(first) - sum(second))
    return Fraction(sum(n for total, n in ways.items() if abs(total) >= real), 2 ** len(first))


def corrected_p_values(scores):
    tests = sorted((exact_p_value(scores[a], scores[b]), a, b) for a, b in combinations(scores, 2))
    corrected, highest = {}, 0
    for done, (p, a, b) in enumerate(tests):
        highest = max(highest, min(1, p * (len(tests) - done)))
        corrected[a, b] = corrected[b, a] = highest
    return corrected


def average_ranks(scores):
    rows = [sorted(row, reverse=True) for row in zip(*scores.values())]
    return {name: sum(row.index(s) + (row.count(s) + 1) / 2 for row, s in zip(rows, own)) / len(rows)
            for name, own in scores.items()}


def segments(lead):
    """A lead slants from the line to its stem, drops, and runs out to its name."""
    mark, top, bottom, end = lead.points
    assert mark[1] < top[1] < bottom[1] == end[1] and top[0] == bottom[0]
    return Box.around([top, bottom]), Box.around([bottom, end])


def read_lead(page, lead):
    """Returns the name that the lead points at, and the average rank that's written on it."""
    (stem_x, _), (x, y) = lead.points[2:]
    outward = 1 if x > stem_x else -1
    name = only(page.texts_touching(Box.around([(x, y), (x + outward * 12, y)])))
    label = only(page.texts_touching(Box.around([(x, y), (x - outward * 12, y - 8)])))
    return name.text, float(label.text)


def check_line(page, scores):
    """Returns each method's stem, from left to right."""
    ticks = [(float(tick.text), tick.anchor[0]) for tick in page.all("text", "tick")]
    (low, low_x), (high, high_x) = ticks[0], ticks[-1]
    line = only([line.box for line in page.all("line") if line.box.top == line.box.bottom])
    assert low < high and (line.left, line.right) == (low_x, high_x)

    def is_at(x, rank):
        return abs(x - low_x - (rank - low) / (high - low) * (high_x - low_x)) < 0.501

    tick_marks = [mark.box.left for mark in page.all("line") if mark.box.left == mark.box.right]
    assert all(is_at(x, rank) and x in tick_marks for rank, x in ticks)

    ranks, stems = average_ranks(scores), {}
    leads = sorted(page.all("polyline"), key=lambda lead: lead.points[1])
    for lead in leads:
        name, label = read_lead(page, lead)
        assert abs(label - ranks[name]) < 0.00501 and low <= ranks[name] <= high
        assert is_at(lead.points[0][0], ranks[name]) and lead.points[0][1] == line.top
        stems[name] = segments(lead)[0]
    assert len(leads) == len(scores)
    assert list(stems) == sorted(scores, key=lambda name: (ranks[name], name))

    dots = [dot.anchor for dot in page.all("circle") if dot.box.touches(line)]
    assert sorted(dots) == [lead.points[0] for lead in leads]
    for first, second in combinations(leads, 2):
        assert not any(a.touches(b) for a in segments(first) for b in segments(second))
    seen["equal ranks"] += len(set(ranks.values())) < len(ranks)
    return stems


def check_grid(svg, scores, order, p_values):
    """Returns the verdict that's shown for each pair."""
    verdicts = {}
    rows = of_class(svg, "row")
    assert [texts(row)[0] for row in rows] == order
    for a, row in zip(order, rows):
        assert abs(float(texts(row)[1]) - sum(scores[a]) / len(scores[a]) / 10) < 0.0000501
        cells = row.findall("{*}g")
        assert len(cells) == len(order) - 1
        for b, cell in zip([name for name in order if name != a], cells):
            record, p_text = texts(cell)
            signs = Counter((x > y) - (x < y) for x, y in zip(scores[a], scores[b]))
            assert record == f"{signs[1]}–{signs[0]}–{signs[-1]}"
            verdicts[a, b] = cell.get("class")
            if verdicts[a, b] != "not_shown_to_differ":
                assert verdicts[a, b] == ("better" if sum(scores[a]) > sum(scores[b]) else "worse")
            if p_values:
                assert (verdicts[a, b] == "not_shown_to_differ") == (p_values[a, b] > ALPHA)
                p = p_values[a, b] * 1000
                assert p_text.endswith("p < 0.001" if p < 1 else f"p = {ceil(p) / 1000:.3f}")
    return verdicts


def check_bars(page, stems, verdicts):
    pairs = list(combinations(stems, 2))
    ties = {pair for pair in pairs if verdicts[pair] == "not_shown_to_differ"}
    bars = page.all("rect", "bar")
    runs = [[name for name, stem in stems.items() if bar.box.touches(stem)] for bar in bars]
    joined = {pair for run in runs for pair in combinations(run, 2)}
    assert joined <= ties

    # Two bars that touched would read as one, which joins the methods of both.
    for first, second in combinations(bars, 2):
        assert not first.box.touches(second.box)
        seen["overlapping bars"] += second.box.left < first.box.right

    # Nor may a bar lie along a lead, or anywhere that some stem doesn't reach.
    for bar, run in zip(bars, runs):
        assert bar.fill not in (page.paper.fill, "none")
        assert all(stem.top < bar.box.top and bar.box.bottom < stem.bottom for stem in stems.values())
        rivets = [dot.anchor[0] for dot in page.all("circle") if bar.box.touches(dot.box)]
        assert len(run) >= 2 and sorted(rivets) == [stems[name].left for name in run]

    listed = [tuple(item.text.split(" ≈ ")) for item in page.all("text", "hidden-tie")]
    assert sorted(listed) == sorted(ties - joined)
    reversals = [item.text for item in page.all("text", "reversal")]
    assert reversals == [f"{b} > {a}" for a, b in pairs if verdicts[a, b] == "worse"]
    seen.update({"bars": len(joined), "hidden ties": len(listed), "reversals": len(reversals)})


def check(columns, *options, is_exact=False):
    complete = [row for row in zip(*columns.values()) if None not in row]
    scores = dict(zip(columns, zip(*complete)))
    svg = draw(columns, *options)
    page = Page(svg)
    stems = check_line(page, scores)
    p_values = corrected_p_values(scores) if is_exact else None
    check_bars(page, stems, check_grid(ElementTree.fromstring(svg), scores, list(stems), p_values))


def random_columns(rng, methods, queries):
    columns = {}
    for method in range(methods):
        level, noise, luck = rng.randrange(6), rng.choice([1, 2, 8]), rng.choice([0, 0, 0.4])
        columns[f"m{method}&co"] = [level + rng.randrange(noise) + 30 * (rng.random() < luck)
                                    for _ in range(queries)]
    columns["m0&co"].append(None)
    for name in list(columns)[1:]:
        columns[name].append(99)
    return columns


rng = random.Random(1)

# With 12 queries the tests are exact, and a p-value needs no rounding.
for _ in range(150):
    check(random_columns(rng, rng.randint(2, 7), rng.choice([1, 8, 12, 12])), is_exact=True)

# The size that the spec speaks of, and then far more queries and far more methods.
for _ in range(5):
    check(random_columns(rng, 12, 500))
check(random_columns(rng, 12, 10_000))
check(random_columns(rng, 60, 200))

for case in ["bars", "overlapping bars", "hidden ties", "reversals", "equal ranks"]:
    assert seen[case], case
