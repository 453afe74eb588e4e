# Reviews

## 2027-01-09, second review, of 160e093
**Two bugs found,** both in TSVs whose query ids have quotes. This looked where the review below didn't.

### Bugs, worst first
1. **A quoted row of averages can count as a query, in silence, and crown a method.** This table is
   quoted in the style of R's `write.table(sep = "\t", row.names = FALSE)`, which writes a quote
   inside an id as `\"`. It was typed by hand.

       printf '"query"\t"a"\t"b"\n"27\\" monitor"\t0.5\t0.4\n' > r.tsv
       printf '"%s"\t0.5\t0.4\n' q2 q3 q4 q5 mean >> r.tsv
       tiebars r.tsv

   - Right answer: the picture that it has without its last row, with 5 queries, p = 0.063 and a bar,
     and that row named on standard error. Rule 7 of NOTES.md says that adding a row of averages
     never changes the picture. With no `\"` in the first id, the same row is left out.
   - What it did: 6 queries, `6–0–0`, and `a` better at p = 0.032. It exited with 0, with nothing on
     standard error. The methods were drawn as `"a"` and `"b"`.
   - NOTES.md does say that such a TSV's quotes are all plain text, so two of its rules meet here.
     But rule 7 must always hold, and README.md tells the user only that a `mean` row is left out.
2. **The order of a TSV's rows decides whether it's refused.** A query log can have the same words
   with and without quotes, as two queries.

       printf 'query\ta\tb\n' > log.tsv
       printf '%s\t0.5\t0.4\n' '"new york"' 'new york' '27" monitor' >> log.tsv
       tiebars log.tsv

   - Right answer: a picture on 3 queries, which is what it draws if `27" monitor` comes first. That
     id's quote doesn't fit CSV, so by NOTES.md all the quotes are plain text, and the ids differ.
     Rule 6 says that the order of the rows changes nothing.
   - What it did: exited with 1, saying `line 3: query "new york" appears twice`.

### What else was tried
- Sampled p-values against exact ones, for 362 pairs with coarse scores on 17 to 50,000 queries, with
  the least and greatest seeds. All were within 3 standard errors. Of 2,000 tables of 12 methods that
  were alike, 4.1% showed a difference. In 150 more, shuffling the rows and columns, adding a row of
  averages and running on one core changed no byte.
- 2,500 TSVs with stray quotes in their ids, each in three orders. None lost a row in silence, and 73
  showed bug 2.
- Control characters and markup in names, ids and titles: the SVG was always well-formed. Two
  pictures, with long and right-to-left names and a nine-way tie, were looked at in Chromium.
- Standard input that's partly read, non-blocking or a terminal. Named pipes, hard links, file names
  that are very long or not UTF-8, a limit on file size, and more files than may be open at once.
- A million rows with a stray quote, a bad last line or a gap in each, and a table of 7,000 columns.

### For the owner to decide, worst first
1. **Should a table with a row for each method get a warning?** `run,301,302,303` over rows for
   `bm25` and `dense` ranks the queries as methods. The only warning is of too few queries.
2. **Should a byte-order mark inside an evaluation file be refused?** Joining files that have one
   puts it at the start of a line. A line `map 400 0.1` after it is skipped in silence, so if every
   method's file was joined that way, the query is lost with no warning.
3. **Should one huge score get a warning?** `a` has 0.5 and `b` 0.4 on 50 queries, except that one of
   `b`'s is -3.4028235e38, as a stand-in for failure. That gives `50–0–0` with p = 1.000, though the
   exact p-value is under 0.001. So does -1e15, but -1e13 is right. NOTES.md allows for rounding.
4. **Should "too few queries … whatever the scores" hold for every seed?** This adds to question 4
   below. With 100 methods, 17 queries and `--seed 18`, a table of zeros gets that warning. But give
   method j the score j, and all 4,950 pairs differ. The exact test has none differ.
5. **Should a sweep of 1,000 methods be quick?** On 10 queries, with `--top 5 --shuffles 10000000`,
   it took 228 s, nearly all on one core, and 500 methods took 10 s. A small C program did the same
   tests and correction in 0.2 s. It isn't listed as a bug, since the spec has a dozen methods, and
   no pair can differ on so few queries. The picture was 32 MB, and 863,545 pixels high.
6. **Should `-nan` be a missing score?** C's `printf` can write NaN that way. It has a table or an
   evaluation file refused, with its line number, where `nan` is only a gap.

## 2027-01-09, of 7a73bcf
**No bug found.** The cases below do what the documents allow, but could hurt a user.

### What was tried
- 1,500 drawn tables against a new model in exact fractions, with gaps, many ties, scores from
  1e-200 to 1e200, all four separators, odd names, both `--missing` and any `--top`. Ranks, records,
  exact p-values, verdicts, bars, both lists and the methods named as outside the top all agreed.
  The same scores as shuffled evaluation files gave the same bytes, and so did a large N.
- Byte-order marks, line endings, stray quotes, decimal commas, odd numbers, files cut short or
  given twice, the program piped into itself, and the edges of each option.
- `--out` through chains of links, dangling and looping ones, a full disk, closed streams, and six
  runs saving to one file at once.
- Size, on four cores: 12 methods by 200,000 queries took 25 s, 100 by 1,000 took 10 s, and 300 by
  50, with 900,000 shuffles, took 50 s. Two `--top 5` pictures were looked at in Chromium.

### For the owner to decide, worst first
1. **Should a repeated header be refused?** It counts as a query, without a warning, if the methods
   are named by numbers, as in a sweep. Take two files headed `query,10,100`, each with six queries
   of its own scored `0.5,0.4`, and run `cat fold1.csv fold2.csv | tiebars`. The picture has 13
   queries, means of 1.2308 and 8.0615, and a bar at p = 1.000. The 12 real queries give 0.5000,
   0.4000 and p < 0.001. It can make a false difference too: five such queries and a second
   `query,1.2,0.9` give p = 0.032, not 0.063. With other names, the table is refused.
2. **Should a row or a column that looks wrong get a warning?** README.md names the first two gaps,
   and all three give a wrong picture in silence:
   - A last row `Overall,0.5,0.4` under five queries scored `0.5,0.4` gives p = 0.032, not 0.063.
   - Six such queries with no header give methods named `0.5` and `0.4`, on five queries.
   - By default, pandas writes an index before the ids, as in `,qid,a,b` and
     `0,301,0.5,0.4`. Then `qid` is a method, and comes first.
3. **Should `--out` replace XML that isn't a picture?** `--out topics.xml` replaced a file of TREC
   topics, and exited with 0, since it began with `<?xml`. That's the rule as it was asked for.
4. **Should there be a warning when the shuffles are only just enough?** NOTES.md says that the
   default is enough for 100 methods, but there the seed can decide every verdict at once. Give
   method j the score j on every query, with 100 methods and 18 queries. The exact test
   (`--shuffles 262144`) has all 4,950 pairs differ, and so does `--seed 3`. The default has none
   differ, and one bar over all. So it goes with 60 methods and 17 queries, where the default finds
   none of 1,770. With 50 or 30 methods and 17 queries, six seeds all agreed with the exact test.
5. **Should `--top` list ties outside the top?** This is the open question in NOTES.md. With
   `--top 5`, a close sweep of 30 was 986 x 1659, against 2685 x 2071 in full, so it still doesn't
   fit a slide. One of 100 was 6238 high, which is taller than its full picture's 6046.
6. **Should a file whose last line has no line ending get a warning?** One that's cut short inside
   its last score is read as whole. `a` has 0.5123 and `b` 0.4000 on six queries, and `a`'s file is
   cut to end in `map 306 0.`. That gives `5–0–1` and p = 0.844, not `6–0–0` and p = 0.032.
7. **Should digits after a file's last dot count as an extension?** Evaluation files named
   `bm25_k0.9` and `bm25_k1.2` are drawn as `bm25_k0` and `bm25_k1`, which read as other settings.
