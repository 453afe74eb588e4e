#!/usr/bin/env python3
"""Reads the built program's pictures as a person would, by where things are drawn, and compares
them with a model in exact fractions that shares no code with the program."""
import colorsys
import os
import random
import re
import subprocess
from collections import Counter, namedtuple
from fractions import Fraction
from itertools import combinations, pairwise
from math import ceil, floor, sqrt

from shapes import Box, Page

SHUFFLES = 100_000  # the default
TIES = "Ties that the bars can't show"
REVERSALS = "Tested as better on scores, though not ahead on average rank"
GRID = "Wins, ties and losses"
OUTSIDE = ", outside the top"
seen = Counter()  # The cases that the trials reached.
Cell = namedtuple("Cell", "record p verdict")


def draw(columns, *options):
    """`columns` has each method's scores in tenths, with None for a missing one."""
    lines = ["query," + ",".join(columns)]
    for query, row in enumerate(zip(*columns.values())):
        lines.append(f"q{query}," + ",".join("" if s is None else str(s / 10) for s in row))
    run = subprocess.run([os.environ["PROGRAM"], *options], input="\n".join(lines).encode(),
                         capture_output=True)
    assert run.returncode == 0, run.stderr
    return run.stdout


def only(items):
    assert len(items) == 1, items
    return items[0]


def exact_p_value(first, second):
    ways = Counter({0: 1})
    for a, b in zip(first, second):
        ways = (Counter({total + a - b: n for total, n in ways.items()})
                + Counter({total + b - a: n for total, n in ways.items()}))
    real = abs(sum(first) - sum(second))
    return Fraction(sum(n for total, n in ways.items() if abs(total) >= real), 2 ** len(first))


def holm(p_values):
    tests = sorted((p, a, b) for (a, b), p in p_values.items())
    corrected, highest = {}, 0
    for done, (p, a, b) in enumerate(tests):
        highest = max(highest, min(1, p * (len(tests) - done)))
        corrected[a, b] = corrected[b, a] = highest
    return corrected


def corrected_p_ranges(scores):
    """Returns the least and the most that each pair's corrected p-value may be. They're the same
    where the tests are exact. Random shuffles are allowed five standard errors."""
    least, most = {}, {}
    for a, b in combinations(scores, 2):
        p = exact_p_value(scores[a], scores[b])
        is_exact = 2 ** sum(x != y for x, y in zip(scores[a], scores[b])) <= SHUFFLES
        error = 0 if is_exact else 5 * sqrt(p * (1 - p) / SHUFFLES) + 5 / SHUFFLES
        least[a, b], most[a, b] = max(p - error, 0), p + error
        seen["sampled p-values"] += not is_exact and 0.001 < p < 0.1
    least, most = holm(least), holm(most)
    return {pair: (least[pair], most[pair]) for pair in least}


def average_ranks(scores):
    rows = [sorted(row, reverse=True) for row in zip(*scores.values())]
    return {name: sum(row.index(s) + (row.count(s) + 1) / 2 for row, s in zip(rows, own)) / len(rows)
            for name, own in scores.items()}


def segments(lead):
    """A lead slants from the line to its stem, drops, and runs out to its name."""
    mark, top, bottom, end = lead.points
    assert mark[1] < top[1] < bottom[1] == end[1] and top[0] == bottom[0]
    return Box.around([top, bottom]), Box.around([bottom, end])


def read_lead(page, lead):
    """Returns the name that the lead points at, and the average rank that's written on it."""
    (stem_x, _), (x, y) = lead.points[2:]
    outward = 1 if x > stem_x else -1
    name = only(page.texts_touching(Box.around([(x, y), (x + outward * 12, y)])))
    label = only(page.texts_touching(Box.around([(x, y), (x - outward * 12, y - 8)])))
    return name.text, float(label.text)


def check_line(page, ranks):
    """`ranks` has the methods that should be drawn. Returns each one's stem, from left to right."""
    ticks = [(float(tick.text), tick.anchor[0]) for tick in page.all("text", "tick")]
    (low, low_x), (high, high_x) = ticks[0], ticks[-1]
    line = only([line.box for line in page.all("line") if line.box.top == line.box.bottom])
    assert low < high and (line.left, line.right) == (low_x, high_x)

    def is_at(x, rank):
        return abs(x - low_x - (rank - low) / (high - low) * (high_x - low_x)) < 0.501

    tick_marks = [mark.box.left for mark in page.all("line") if mark.box.left == mark.box.right]
    assert all(is_at(x, rank) and x in tick_marks for rank, x in ticks)

    stems = {}
    leads = sorted(page.all("polyline"), key=lambda lead: lead.points[1])
    for lead in leads:
        name, label = read_lead(page, lead)
        assert abs(label - ranks[name]) < 0.00501 and low <= ranks[name] <= high
        assert is_at(lead.points[0][0], ranks[name]) and lead.points[0][1] == line.top
        stems[name] = segments(lead)[0]
    assert len(leads) == len(ranks)
    assert list(stems) == sorted(ranks, key=lambda name: (ranks[name], name))

    # The line covers just the whole ranks around the methods.
    around = floor(min(ranks.values())), ceil(max(ranks.values()))
    assert (low, high) == (around if around[0] < around[1] else (around[0] - 1, around[1] + 1))

    dots = [dot.anchor for dot in page.all("circle") if dot.box.touches(line)]
    assert sorted(dots) == [lead.points[0] for lead in leads]
    for first, second in combinations(leads, 2):
        assert not any(a.touches(b) for a in segments(first) for b in segments(second))
    seen["equal ranks"] += len(set(ranks.values())) < len(ranks)
    return stems


def color_name(fill):
    hue, saturation, _ = colorsys.rgb_to_hsv(*bytes.fromhex(fill[1:]))
    if saturation < 0.05:
        return "gray"
    return "blue" if 190 <= hue * 360 <= 250 else "orange" if 15 <= hue * 360 <= 45 else fill


def read_key(page):
    """Returns the verdict that the picture's own key gives to each arrow and color."""
    key = re.search(r"row's method won–tied–lost against the column's\. It tested as better "
                    r"\((. )(\w+)\), as worse \((. )(\w+)\), or wasn't shown to differ \((\w+)\)",
                    page.words())
    assert len({key[2], key[4], key[5]}) == 3 and key[1] != key[3]
    return {(key[1], key[2]): "better", (key[3], key[4]): "worse", ("", key[5]): "tie"}


def read_grid(page, order):
    """Returns each row's mean, and the Cell where each row meets each other method's column."""
    corner = only([text for text in page.texts if text.text == "Mean"])
    corner_x, corner_y = corner.anchor
    names = sorted((text for text in page.texts if text.text in order), key=lambda text: text.anchor)
    columns = [name for name in names if name.anchor[1] == corner_y]
    rows = [name for name in names if name.anchor[1] > corner_y]
    assert [name.text for name in columns] == [name.text for name in rows] == order
    seen["slanted headings" if columns[0].angle else "level headings"] += 1

    key, means, cells = read_key(page), {}, {}
    rects = [rect for rect in page.all("rect") if rect.box.top > corner_y]
    assert len(rects) == len(order) * (len(order) - 1)
    for row in rows:
        y = row.anchor[1]
        means[row.text] = float(only(page.texts_touching(Box(corner_x - 1, y, corner_x, y))).text)
        row_rects = [rect for rect in rects if rect.box.top < y < rect.box.bottom]
        row_texts = page.texts_touching(Box.around([p for rect in row_rects for p in rect.points]))
        for column in columns:
            found = [rect for rect in row_rects if rect.box.left < column.anchor[0] < rect.box.right]
            assert len(found) == (row.text != column.text)
            for rect in found:
                record, p_text = (text.text for text in row_texts if rect.box.holds(text.box))
                arrow, p = p_text.split("p ")
                cells[row.text, column.text] = Cell(record, p, key[arrow, color_name(rect.fill)])
    return means, cells


def check_p_value(cell, alpha, p_range):
    places = max(len(alpha) - len("0."), 3)
    step = Fraction(1, 10 ** places)
    sign, digits = cell.p.split()
    assert len(digits) == len("0.") + places and (sign == "=" or (sign, Fraction(digits)) == ("<", step))
    assert (cell.verdict == "tie") == (Fraction(digits) > Fraction(alpha))
    if p_range:
        # Counted in steps and rounded up, with 0 for less than one step.
        least, most = (0 if p < step else ceil(p / step) for p in p_range)
        assert least <= (0 if sign == "<" else Fraction(digits) / step) <= most


def check_grid(page, scores, order, alpha, p_ranges):
    """Returns the Cell that's shown for each pair."""
    means, cells = read_grid(page, order)
    for name in order:
        assert abs(means[name] - sum(scores[name]) / len(scores[name]) / 10) < 0.0000501
    for (a, b), cell in cells.items():
        signs = Counter((x > y) - (x < y) for x, y in zip(scores[a], scores[b]))
        assert cell.record == f"{signs[1]}–{signs[0]}–{signs[-1]}"
        assert cell.p == cells[b, a].p and (cell.verdict == "tie") == (cells[b, a].verdict == "tie")
        if cell.verdict != "tie":
            assert cell.verdict == ("better" if sum(scores[a]) > sum(scores[b]) else "worse")
        check_p_value(cell, alpha, p_ranges and p_ranges[a, b])
    return cells


def read_list(page, heading):
    """Returns the items between this heading and the next, or else the foot of the page."""
    headings = [text for text in page.texts if text.text.startswith((TIES, REVERSALS, GRID))]
    headings.sort(key=lambda text: text.box.top)
    for this, end in zip(headings, [text.box.top for text in headings[1:]] + [page.box.bottom]):
        if this.text == heading:
            return sorted(text.text for text in page.texts if this.box.bottom < text.box.top < end)
    return []


def check_bars(page, stems, ranks, verdicts):
    """`ranks` and `verdicts` have every method, drawn or not, and `ranks` has the best first."""
    pairs = list(combinations(ranks, 2))
    ties = {pair for pair in pairs if verdicts[pair] == "tie"}
    bars = page.all("rect", "bar")
    runs = [[name for name, stem in stems.items() if bar.box.touches(stem)] for bar in bars]
    joined = {pair for run in runs for pair in combinations(run, 2)}
    assert joined <= ties

    # The bars are the longest runs of neighbors that are allowed, and no others.
    order = list(stems)
    allowed = [set(order[a:b + 1]) for a, b in combinations(range(len(order)), 2)
               if ties.issuperset(combinations(order[a:b + 1], 2))]
    assert sorted(map(sorted, runs)) == sorted(
        sorted(run) for run in allowed if not any(run < other for other in allowed))

    # Two bars that touched would read as one, which joins the methods of both.
    for first, second in combinations(bars, 2):
        assert not first.box.touches(second.box)
        seen["overlapping bars"] += second.box.left < first.box.right

    # Nor may a bar lie along a lead, or anywhere that some stem doesn't reach.
    for bar, run in zip(bars, runs):
        assert bar.fill not in (page.paper.fill, "none")
        assert all(stem.top < bar.box.top and bar.box.bottom < stem.bottom for stem in stems.values())
        rivets = [dot.anchor[0] for dot in page.all("circle") if bar.box.touches(dot.box)]
        assert len(run) >= 2 and sorted(rivets) == [stems[name].left for name in run]

    # Every other tie is listed, and every reversal, apart from the rest if neither method is drawn.
    seen["bars"] += len(joined)
    reversals = [(a, b) for (a, b), verdict in verdicts.items()
                 if verdict == "better" and ranks[a] >= ranks[b]]
    for case, heading, sign, due in [("hidden ties", TIES, "≈", ties - joined),
                                     ("reversals", REVERSALS, ">", reversals)]:
        both, one, neither = ([f"{a} {sign} {b}" for a, b in due if (a in stems) + (b in stems) == n]
                              for n in (2, 1, 0))
        assert read_list(page, heading) == sorted(both + one)
        assert read_list(page, f"{heading}{OUTSIDE} {len(stems)}") == sorted(neither)
        seen.update({case: len(both), f"{case} across the cut": len(one),
                     f"{case} outside the top": len(neither)})


def check_legible(page):
    """Nothing is off the page, and no text is crossed, covered or lost in its background."""
    assert page.paper.box == page.box and all(page.box.holds(shape.box) for shape in page.shapes)
    assert all(text.fill not in (page.paper.fill, "none") for text in page.texts)
    for under, over in page.overlapping():
        if "polyline" in (under.tag, over.tag):
            lead, other = (under, over) if under.tag == "polyline" else (over, under)
            assert other.tag != "text" or not any(part.touches(other.box) for part in segments(lead))
        elif "text" in (under.tag, over.tag):
            assert under.tag == "rect" and under.box.holds(over.box), (under, over)
            assert under.fill != over.fill
        else:
            assert not under.tag == over.tag == "rect", (under, over)


def check_captions(page, scores, drawn, left_out, filled, alpha, seed):
    methods, queries, words = len(scores), len(next(iter(scores.values()))), page.words()
    pairs = methods * (methods - 1) // 2
    top = f"The top {drawn} of " if drawn < methods else ""
    assert f"{top}{methods} methods, ranked on the same {queries:,} quer" in words
    assert ("The top" in words) == (drawn < methods)
    assert re.findall(r"(\d+) other quer", words) == ([str(left_out)] if left_out else [])
    were = "score was" if filled == 1 else "scores were"
    assert re.findall(r"\S+ missing \w+ \w+ counted as 0\.", words) == (
        [f"{filled:,} missing {were} counted as 0."] if filled else [])
    seen.update({"one filled score": filled == 1, "filled and left out": filled > 1 and left_out > 0})
    assert ("too few queries" in words) == (Fraction(2, 2 ** queries) * pairs > Fraction(alpha))
    assert f"{SHUFFLES:,} shuffles and seed {seed}." in words
    above_foot = re.split(f" (?:{TIES}|{REVERSALS}){OUTSIDE}", words)[0] if top else words
    assert f"correction for {pairs:,} pair" in words and above_foot.endswith(f"if p ≤ {alpha}.")


def check(columns, *options, alpha="0.05", seed=1, missing="drop", has_p_model=True, tops=()):
    """Checks the full picture, and then the one for each N of `--top` in `tops`."""
    rows = list(zip(*columns.values()))
    kept = [row for row in rows if row.count(None) < (len(row) if missing == "zero" else 1)]
    filled = sum(row.count(None) for row in kept)
    scores = {name: [s or 0 for s in own] for name, own in zip(columns, zip(*kept))}
    ranks = dict(sorted(average_ranks(scores).items(), key=lambda item: item[::-1]))
    p_ranges = corrected_p_ranges(scores) if has_p_model else None

    def check_picture(drawn, *top):
        page = Page(draw(columns, f"--alpha={alpha}", f"--seed={seed}", f"--missing={missing}",
                         *options, *top))
        check_legible(page)
        check_captions(page, scores, drawn, len(rows) - len(kept), filled, alpha, seed)
        stems = check_line(page, dict(list(ranks.items())[:drawn]))
        return page, stems, check_grid(page, scores, list(stems), alpha, p_ranges)

    page, stems, all_cells = check_picture(len(scores))
    verdicts = {pair: cell.verdict for pair, cell in all_cells.items()}
    check_bars(page, stems, ranks, verdicts)
    for top in tops:
        page, stems, cells = check_picture(top, f"--top={top}")
        assert cells.items() <= all_cells.items()
        check_bars(page, stems, ranks, verdicts)


def random_columns(rng, methods, queries):
    columns, prefix = {}, rng.choice(["m", "m", "A cross-encoder with a long name "])
    for method in range(methods):
        level, noise, luck = rng.randrange(6), rng.choice([1, 2, 8]), rng.choice([0, 0, 0.4])
        columns[f"{prefix}{method}&co"] = [level + rng.randrange(noise) + 30 * (rng.random() < luck)
                                           for _ in range(queries)]
    columns[f"{prefix}0&co"].append(None)
    for name in list(columns)[1:]:
        columns[name].append(99)
    return columns


rng = random.Random(1)

# With 12 queries the tests are exact, and a p-value needs no rounding.
for _ in range(150):
    check(random_columns(rng, rng.randint(2, 7), rng.choice([1, 8, 12, 12])))

# Other settings, with exact tests and with random shuffles.
for seed in range(60):
    check(random_columns(rng, rng.randint(2, 5), rng.choice([6, 12, 30, 70])),
          alpha=rng.choice(["0.001", "0.01", "0.03125", "0.2", "0.9"]), seed=seed)

# The size that the spec speaks of, and then far more queries and far more methods. The model's
# p-values would take too long here.
for _ in range(5):
    check(random_columns(rng, 12, 500), has_p_model=False)
check(random_columns(rng, 12, 10_000), has_p_model=False)
check(random_columns(rng, 60, 200), has_p_model=False)

# Two methods that differ and have the same average rank, with either name first.
for name in "az":
    check({name: [6] * 15 + [1] * 15, "m": [5] * 15 + [9] * 15})

# Names and a title that are very wide, or that XML can't hold as they are.
for name in ["W" * 200, "検索" * 40, "</text>]]>'", "مرحبا"]:
    check({"a": [1, 2, 3], name: [2, 2, 1]}, "--title", name * 3)
check_legible(Page(draw({"a\x01": [1], "b\uffff": [2]}, "--title", "\x1b\ufffe")))

# Methods that fail on some queries, though never the first, and score 0 there.
for _ in range(60):
    columns = random_columns(rng, rng.randint(2, 5), rng.choice([1, 6, 12, 30]))
    rate = rng.choice([0, 0.1, 0.6])
    check({name: own[:1] + [None if rng.random() < rate else s for s in own[1:]]
           for name, own in columns.items()}, missing="zero")

# Only the leaders, cut at every place, and then those of a whole sweep.
for seed in range(60):
    methods = rng.randint(3, 7)
    check(random_columns(rng, methods, rng.choice([1, 8, 12, 30])), alpha=rng.choice(["0.05", "0.9"]),
          seed=seed, missing=rng.choice(["drop", "zero"]), tops=range(2, methods))
check(random_columns(rng, 30, 200), has_p_model=False, tops=[2, 5, 29])

# The leaders share a whole rank, and so does the first method that's left out.
check({"c": [2], "b": [2], "a": [2], "d": [1]}, tops=[2, 3])

for case in ["bars", "overlapping bars", "hidden ties", "reversals", "equal ranks",
             "level headings", "slanted headings", "sampled p-values", "one filled score",
             "filled and left out", "hidden ties across the cut", "hidden ties outside the top",
             "reversals across the cut", "reversals outside the top"]:
    assert seen[case], case
