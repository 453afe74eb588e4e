# Reviews

## 2027-01-09, of 7a73bcf
**No bug found.** The cases below do what the documents allow, but could hurt a user.

### What was tried
- 1,500 drawn tables against a new model in exact fractions, with gaps, many ties, scores from
  1e-200 to 1e200, all four separators, odd names, both `--missing` and any `--top`. Ranks, records,
  exact p-values, verdicts, bars, both lists and the methods named as outside the top all agreed.
  The same scores as shuffled evaluation files gave the same bytes, and so did a large N.
- Byte-order marks, line endings, stray quotes, decimal commas, odd numbers, files cut short or
  given twice, the program piped into itself, and the edges of each option.
- `--out` through chains of links, dangling and looping ones, a full disk, closed streams, and six
  runs saving to one file at once.
- Size, on four cores: 12 methods by 200,000 queries took 25 s, 100 by 1,000 took 10 s, and 300 by
  50, with 900,000 shuffles, took 50 s. Two `--top 5` pictures were looked at in Chromium.

### For the owner to decide, worst first
1. **Should a repeated header be refused?** It counts as a query, without a warning, if the methods
   are named by numbers, as in a sweep. Take two files headed `query,10,100`, each with six queries
   of its own scored `0.5,0.4`, and run `cat fold1.csv fold2.csv | tiebars`. The picture has 13
   queries, means of 1.2308 and 8.0615, and a bar at p = 1.000. The 12 real queries give 0.5000,
   0.4000 and p < 0.001. It can make a false difference too: five such queries and a second
   `query,1.2,0.9` give p = 0.032, not 0.063. With other names, the table is refused.
2. **Should a row or a column that looks wrong get a warning?** README.md names the first two gaps,
   and all three give a wrong picture in silence:
   - A last row `Overall,0.5,0.4` under five queries scored `0.5,0.4` gives p = 0.032, not 0.063.
   - Six such queries with no header give methods named `0.5` and `0.4`, on five queries.
   - By default, pandas writes an index before the ids, as in `,qid,a,b` and
     `0,301,0.5,0.4`. Then `qid` is a method, and comes first.
3. **Should `--out` replace XML that isn't a picture?** `--out topics.xml` replaced a file of TREC
   topics, and exited with 0, since it began with `<?xml`. That's the rule as it was asked for.
4. **Should there be a warning when the shuffles are only just enough?** NOTES.md says that the
   default is enough for 100 methods, but there the seed can decide every verdict at once. Give
   method j the score j on every query, with 100 methods and 18 queries. The exact test
   (`--shuffles 262144`) has all 4,950 pairs differ, and so does `--seed 3`. The default has none
   differ, and one bar over all. So it goes with 60 methods and 17 queries, where the default finds
   none of 1,770. With 50 or 30 methods and 17 queries, six seeds all agreed with the exact test.
5. **Should `--top` list ties outside the top?** This is the open question in NOTES.md. With
   `--top 5`, a close sweep of 30 was 986 x 1659, against 2685 x 2071 in full, so it still doesn't
   fit a slide. One of 100 was 6238 high, which is taller than its full picture's 6046.
6. **Should a file whose last line has no line ending get a warning?** One that's cut short inside
   its last score is read as whole. `a` has 0.5123 and `b` 0.4000 on six queries, and `a`'s file is
   cut to end in `map 306 0.`. That gives `5–0–1` and p = 0.844, not `6–0–0` and p = 0.032.
7. **Should digits after a file's last dot count as an extension?** Evaluation files named
   `bm25_k0.9` and `bm25_k1.2` are drawn as `bm25_k0` and `bm25_k1`, which read as other settings.
