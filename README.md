# tiebars

tiebars shows which of several search methods really differ. You give it each method's score on each
test query, and it draws an SVG picture that places the methods on a number line by average rank. A
bar joins those that the queries can't tell apart, so that you don't crown a method that only had
the highest mean by luck. Below the line, the picture lists any ties that the bars can't show, and
has a grid of wins, ties and losses for every pair.

## Running it
From the top of this project, build the program and draw the example table:

    stet build
    tmp/main examples/ndcg.csv --out /tmp/ndcg.svg

Then open /tmp/ndcg.svg in a browser. The table has made-up scores for 12 methods on 200 queries. Its
"LLM reranker" has the highest mean, but comes fourth by rank.

With no file, the program reads standard input, and with no `--out`, it prints the picture:

    tmp/main --alpha 0.01 --seed 7 --title "nDCG@10" < examples/ndcg.csv > /tmp/strict.svg

You can also draw only the leaders:

    tmp/main --top 5 examples/ndcg.csv > /tmp/top5.svg

That has the top 5 of the 12 methods. Standard error names the other seven, best first, beginning
with `tiebars: docT5query is outside the top 5`.

In place of a table, it can read each method's own evaluation file, as `trec_eval -q` writes it:

    tmp/main --measure map examples/runs/bm25.eval examples/runs/dense.eval > /tmp/dropped.svg
    tmp/main --measure map --missing zero examples/runs/bm25.eval examples/runs/dense.eval > /tmp/map.svg

These are made up too. `dense` returned nothing for 3 of the 20 queries. It tests as better if those
are left out, and isn't shown to differ once they count as 0.

## The input
### A table
A table is a CSV or TSV file, with a row for each query and a column for each method. Higher scores
are better. The first row is always the header, and the first column always holds the queries' ids.
**A table with no header loses a query, and one with no ids loses a method,** without any warning.

    query,BM25,SPLADE,ColBERT
    q1,0.41,0.55,0.52
    q2,0.30,0.30,0.47

A score is missing if it's blank, NA, N/A or NaN.

Cells may be quoted as in CSV. If any quote in a TSV doesn't fit that, as in `27" monitor`, all its
quotes are plain text, wherever that one is. Then `"new york"` and `new york` are two queries, where
otherwise they're one that appears twice. The id of a row of averages never decides this. Any other
table with a quote that doesn't fit is refused.

A row of averages is left out, and is named on standard error but not in the picture. It's any
row whose id is blank, or is `all`, `mean`, `amean`, `average` or `avg` in any capitals, with or
without one pair of double quotes around it. That includes `""`. So a real query with such an id,
even `"all"` in quotes, needs another, and any other row of totals must be removed.

### Evaluation files
`--measure NAME` takes two or more files, one for each method, and not `-`. Each line is blank, or
has a measure, a query's id and a value, separated by spaces or tabs.

    map     301   0.4100
    P_10    301   0.6000
    map     all   0.3183

Only the lines whose measure is exactly NAME count. Their ids and values follow a table's rules,
except that averages are left out in silence. The queries are those that any file lists for NAME,
and where a file doesn't list one, that score is missing. A file with no query's score for NAME is
refused, with a list of the measures that it has per query.

A method's name is its file's, without folders or last extension, so `runs/bm25.v2.eval` gives
`bm25.v2`. What follows the last dot isn't an extension if it begins with a digit, 0 to 9. So
`bm25_k0.9` and `bm25_k0.9_rm3` are kept whole, and `bm25_k0.9.eval` gives `bm25_k0.9`, but a file
`bm25.rm3` still loses `.rm3`. If that leaves any name blank or any two the same, each is named by
its path as typed.

### Joined files
A byte-order mark is ignored at the start of any row of a table, and of any line of an evaluation
file, so parts that each begin with one can be joined.

A table is refused if a row repeats its header: its id is the header's first cell, and its other
cells are the methods' names, in any order. **A joined table's header is only caught if it's the
same.** Under `query,10,100`, the row `qid,10,100` or `query,10,1000` counts as a query. A row of
averages never repeats the header, so a second `,10,100` is left out as one, and the rows below it
are read by the first header, even if it has its names in another order.

### Missing scores
With `--missing drop`, a query that lacks a score is left out for every method, and is named on
standard error. **That rewards a method for failing,** since `trec_eval -q` omits the queries that
it returned nothing for.

With `--missing zero`, each missing score counts as 0. The picture says how many did, and standard
error has each method's count. A query with no score at all is still left out, and a method with no
score at all is refused. If a score needs filling in and any query's score is negative, the scores
are refused, since a 0 would beat it.

### Mistakes that go unnoticed
Each of these gives a wrong picture, and nothing says what's wrong:
- **A table with a row for each method.** `run,301,302,303` over rows for `bm25` and `dense` ranks
  the queries as if they were methods. Turn it so that each method has a column.
- **A column of row numbers before the ids,** as pandas writes by default. In `,qid,a,b` over
  `0,301,0.5,0.4`, the row numbers are read as the ids, and `qid` as a method, which comes first.
- **A file that's cut short inside its last score.** What's left still reads as a number, so `0.5123`
  cut to `0.` counts as 0.
- **A huge stand-in score,** such as -1e15 for a failed query, which can hide a difference. The test
  allows for rounding, and beside such a score the other differences are no more than that. So 50
  wins in 50 can give p = 1.000. Leave such a score missing instead.

## Options
| Option | Default | Meaning |
|-|-|-|
| `--measure` | none | Read this measure from evaluation files, in place of a table |
| `--missing` | drop | `drop` a query that lacks a score, or count the score as `zero` |
| `--top` | all | Draw only this many of the leading methods. It's a whole number, at least 2 |
| `-o`, `--out` | standard output | Where to save the SVG |
| `--title` | Methods by average rank | The heading. With `--measure`, the default ends with "on NAME" |
| `--alpha` | 0.05 | The accepted chance of even one false difference among all the pairs |
| `--shuffles` | 100000 | How many permutations each test draws |
| `--seed` | 1 | Chooses the permutations |

`--out` only replaces a file that's empty or begins with `<svg` or `<?xml`, and never an input file.

It exits with 1 for a bad table or evaluation file, 2 for a bad command, a file that it can't read or
an `--out` that it won't replace, and 3 if it can't write the picture. On four cores, a dozen methods
take a few hundredths of a second on 200 queries, and about 20 seconds on 200,000. Evaluation files
add about 6 seconds for each gigabyte.

## How it decides
- Within each query, the highest score has rank 1, and equal scores share the average of their ranks.
  Methods are placed by their average rank, and then by name.
- Each pair gets a two-sided paired permutation test on its differences in score. If there are no
  more ways to flip their signs than `--shuffles`, each is tried once and the test is exact.
- Holm's method corrects the p-values, and a pair differs if its corrected one is at most `--alpha`.
- A bar covers each longest run of neighbors in which no two differ. Where methods are close, their
  stems fan out, so a bar joins just the stems that it crosses.
- The picture lists each tie that no bar shows. It also lists each pair in which one method tested as
  better but isn't ahead on average rank, which can happen since the tests are on scores.
- `--top N` puts the first N methods on the line and in the grid. Every method is still ranked and
  tested, so it takes as long, and the leaders keep their average ranks, means, records and corrected
  p-values.
- With `--top`, the lists still cover every pair, so a leader's tie with a method that isn't drawn
  is listed. Pairs with neither method drawn go at the foot of the picture, where they can be cropped.

## What's proved, and what's only tested
The proofs cover the steps from the scores to the results. **Reading the input, the permutation test
itself, and showing the results in the SVG and on standard error are only tested.** So a rule about
bars or lists is proved of what's worked out, and tests check that the picture shows it.

`stet prove` proves these things, for every input and every setting:
- **All methods are compared on the same queries.** No query or method counts twice, a row that's
  recognized as averages never counts, and joining evaluation files loses or misplaces no score.
- **Missing scores follow the rules above.** Just the right queries are kept, real scores are
  unchanged, and the zeros that are filled in are counted exactly and never beat another score. Gaps
  have the input refused only if a method is left with no score, or a 0 would be filled in while some
  score is negative.
- **The places and records are right.** The methods are in order of average rank and then name, and
  `--top` takes the first of them. Each pair's wins, ties and losses are counted exactly, and add up
  to the number of queries.
- **Each verdict follows from that pair's test,** with exactly Holm's correction for all the pairs,
  drawn or not. So if n pairs are truly alike, none is called different unless one has an uncorrected
  p-value of at most alpha / n. If the test is right, the chance of that is at most alpha.
- **A bar never joins two methods that tested as different,** and crosses only its own methods'
  stems. Any other two that are drawn share a bar, unless it would also join two that differ. The
  lists have exactly the pairs that are described above.
- **The comparison uses the settings as they were read,** and only refuses to run if there are too
  few shuffles for any pair to differ.
- **No file is written but the one that `--out` names.** An ordinary file is only replaced if it's
  empty or begins with `<svg` or `<?xml`, so long as no other program changes it meanwhile.
  **Any XML file that begins with `<?xml` can be replaced,** even if it isn't a picture.

`stet test --scripts` tests the rest:
- **Reading is only tested.** That covers the command line, quotes, byte-order marks, the methods'
  names, and recognizing averages, repeated headers and missing scores. Tests also check that the
  order of rows, columns, files and lines doesn't change the picture.
- **The permutation test is compared with a model.** Exact tests have to match it, and sampled ones
  have to come within five standard errors. The model only goes up to 7 methods and 70 queries in a
  picture, and 500 queries in a single test. Over 200 random tables, methods that are alike seldom
  test as different.
- **The picture is read back.** test/read_picture.py goes by where things are on the page, and
  compares them with a model that shares no code with the program. It only estimates the size of
  text, so test/render.py lays pictures out in Chromium, but is skipped if that's missing. The means,
  the division that gives an average rank, and the warnings are only tested too.
- **The other safeguards on `--out` are only tested.** It refuses an input file, tells an ordinary file
  from a new name, a stream or a device, and leaves the old picture whole if a save fails. Scores that
  are saved there during a run are safe, except in the instant between the last look and the save.

It isn't proved that the command never panics. Indexes, overflow and what each function requires of
its arguments are checked at run time, where the compiler doesn't rule them out. Text widths are
estimated for Helvetica or Arial, and checked for Latin, Greek and Cyrillic, so a much wider font or
script may crowd long names.
