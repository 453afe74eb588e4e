#!/usr/bin/env python3
"""Has Chromium lay out the built program's pictures, to check what only real text can show."""
import html
import json
import os
import re
import shutil
import subprocess
import sys
from itertools import permutations

# For each picture, this gives its texts, with how far they stick out and where each character is.
MEASURE = """
document.body.textContent = JSON.stringify([...document.querySelectorAll("svg")].map(svg => {
  const page = svg.getBoundingClientRect();
  return [...svg.querySelectorAll("text")].map(text => {
    const box = text.getBoundingClientRect(), is_listed = text.matches(".reversal, .hidden-tie");
    return {
      text: text.textContent,
      overflow: Math.max(page.left - box.left, box.right - page.right, page.top - box.top),
      xs: is_listed ? [...text.textContent].map((_, at) => text.getExtentOfChar(at).x) : null,
    };
  });
}));
"""


def skip(reason):
    with open(os.environ["SKIP_FILE"], "w") as file:
        file.write(reason)
    sys.exit(0)


def run_page(body, script):
    with open("page.html", "w", encoding="utf-8") as file:
        file.write(f"<meta charset='utf-8'><body>{body}<script>{script}</script>")
    command = ["chromium", "--headless", "--no-sandbox", "--user-data-dir=profile", "--dump-dom"]
    run = subprocess.run([*command, "page.html"], capture_output=True, check=True, timeout=120)
    return json.loads(html.unescape(re.search(r"<body>(.*)</body>", run.stdout.decode(), re.S)[1]))


def draw(names, groups, *options):
    """Each group is a number of queries, and the scores that they all have."""
    rows = [scores for count, scores in groups for _ in range(count)]
    table = "\n".join(["query," + ",".join(names), *(f"{at},{row}" for at, row in enumerate(rows))])
    return subprocess.run([os.environ["PROGRAM"], *options], input=table.encode(),
                          capture_output=True, check=True).stdout.decode()


def reversal(first, second):
    return draw([second, first], [(20, "0.51,0.5"), (15, "0.1,0.9")])


def hidden_tie(first, second):
    return draw([first, "other", second], [(9, "0.51,0.5,0.4"), (3, "0.51,0.5,0.8")])


def check_lists(pictures):
    """Each picture lists one pair. All of its first name is left of the sign, and the rest right."""
    for texts in run_page("".join(pictures), MEASURE):
        [item] = [text for text in texts if text["xs"]]
        sign = re.search("[>≈]", item["text"]).start()
        for at, (char, x) in enumerate(zip(item["text"], item["xs"])):
            assert not char.isalnum() or (at < sign) == (x < item["xs"][sign]), item


def check_on_page(pictures):
    cut_off = {text["text"][:3] for texts in run_page("".join(pictures), MEASURE)
               for text in texts if text["overflow"] > 0}
    assert not cut_off, sorted(cut_off)


def has_arial():
    """In Arial Bold, and in fonts that stand in for it, an O is 778 thousandths of the size."""
    return run_page("", """
        const context = document.createElement("canvas").getContext("2d");
        context.font = "bold 1000px Helvetica, Arial, sans-serif";
        document.body.textContent = Math.round(context.measureText("O").width) == 778;""")


if not shutil.which("chromium"):
    skip("there's no chromium")

check_lists([reversal("BM25 שלום", "مرحبا v2")])

# Names that begin and end with each direction of text, with digits, or with a stray direction mark.
NAMES = ["BM25", "שלום", "مرحبا", "v2 טוב", "טוב v2", "25 טוב", "(טוב) 3", "a\u202e", "b\u2067"]
check_lists([listing(*pair) for pair in permutations(NAMES, 2) for listing in (reversal, hidden_tie)])

if not has_arial():
    skip("there's no font with Arial's widths, so only the lists were checked")

check_on_page([hidden_tie("Ш" * 40, "—" * 30)])

# Every character of Arial's Latin, Greek and Cyrillic, and its common signs, in a very long title.
RANGES = ["!~", "¡ſ", "Άώ", "Ѐџ", "–…", "‰‰", "€€", "™™", "←↕", "≈≈", "≤≥"]
CHARS = [chr(code) for first, last in RANGES for code in range(ord(first), ord(last) + 1)]
check_on_page([draw("ab", [(1, "1,2")], "--title=" + char * 200) for char in CHARS if char.isprintable()])
