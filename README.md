# tiebars

Draws competing search methods on a number line by average rank, and joins with bars those that the
test queries can't tell apart. Below that, the SVG lists any ties that the bars can't show, and has
a grid of wins, ties and losses for every pair.

    stet build
    tmp/main examples/ndcg.csv --out /tmp/ndcg.svg
    tmp/main --alpha 0.01 --seed 7 --title "nDCG@10" < examples/ndcg.csv > /tmp/strict.svg

The example's scores are made up. Its "LLM reranker" has the highest mean, but comes fourth by rank.

## The input
A CSV or TSV file, with a header, a row for each query and a column for each method. The first
column is always the query's id. Higher scores are better.

    query,BM25,SPLADE,ColBERT
    q1,0.41,0.55,0.52
    q2,0.30,0.30,0.47

If a score is blank, NA, N/A or NaN, that query is left out for every method, and is named on
standard error. Every other row counts as a query, so remove any row of averages first.

| Option | Default | Meaning |
|-|-|-|
| `-o`, `--out` | standard output | Where to save the SVG |
| `--title` | Methods by average rank | The heading |
| `--alpha` | 0.05 | The accepted chance of even one false difference among all the pairs |
| `--shuffles` | 100000 | How many permutations each test draws |
| `--seed` | 1 | Chooses the permutations |

It exits with 1 for a bad table, 2 for a bad command or a file that it can't read, and 3 if it can't
write the picture. On four cores, a dozen methods take a few hundredths of a second on 200 queries,
and about 20 seconds on 200,000.

## How it decides
- Within each query, the highest score has rank 1, and equal scores share the average of their ranks.
- Each pair gets a two-sided paired permutation test on its differences in score. If there are no
  more ways to flip their signs than `--shuffles`, each is tried once and the test is exact.
- Holm's method corrects the p-values, and a pair differs if its corrected one is at most `--alpha`.
- A bar covers each longest run of neighbors in which no two differ. Where methods are close, their
  stems fan out, so a bar joins just the stems that it crosses.

## What's proved, and what's only tested
Proved, for every table, of the results that the picture is drawn from:
- A bar never joins two methods that tested as different.
- Any two methods that didn't test as different share a bar or are listed as a tie, and no other
  pair is listed.
- Every query that's kept has as many scores as there are methods.
- For every pair, wins, ties and losses add up to the number of those queries.
- The correction never lowers a p-value.
- The ends that are worked out for a bar take in its own methods' stems, and are at least 10 pixels
  from all the others.

Only tested:
- That the SVG shows those results. A script reads pictures back by where things are drawn, and
  compares them with a model that shares no code with the program.
- Reading the table, the average ranks, the p-values, the rest of Holm's correction, and that each
  pair is given its own corrected p-value.
- That the bars are as long as they can be.
- That the order of the rows and columns doesn't change the picture.
- That a failed save leaves the old picture whole.

Indexes and overflow are checked at run time where the compiler doesn't rule them out. Text widths
are estimated for Helvetica or Arial, so a much wider font may crowd long names.
