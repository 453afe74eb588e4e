# Notes

## Rules that must always hold
1. A bar never joins two methods that tested as different, even when they have the same average rank.
2. Any two methods that didn't test as different share a bar, or else are listed as a tie, even
   if `--top` doesn't draw them.
3. All methods are ranked on the same queries, and for every pair, wins, ties and losses add up to
   that number of queries.
4. Making many comparisons doesn't crown a method by luck: a pair is only called different after
   the correction for all the pairs, including those that `--top` doesn't draw.
5. The same scores and seed give the same picture, whatever the order of the rows and columns. Nor
   does the order of a table's rows change whether it's refused.
6. Adding a row of averages to a table, quoted or not, never changes its picture.
7. A byte-order mark at the start of a table's row, or of an evaluation file's line, changes no
   answer.
8. Evaluation files give byte for byte the picture of the table with the same names, scores and
   options, under the same title, whatever the order of the files and their lines.
9. A score that's filled in never wins a query against a real one, and the picture says how many
   were filled in.
10. The methods that `--top N` draws are the first N of the full picture, in the same order and at
    the same average ranks. If that's all of them, it changes no byte of the picture or of standard
    error, however large N is.
11. `--out` never changes a file that has content and doesn't begin as a picture does, unless the
    shell sent standard output or standard error there and `--out` names that stream.

## Other rules
### Reading
- **Rows.** Semicolons and bars also work as separators. A row of blank cells is skipped in silence.
  A repeated query id or method name, a row of the wrong length and an infinite score are refused.
- **Names and ids** are compared exactly, apart from the spaces around them, and never as numbers.
  So "café" with its accent typed in two ways is two methods, or two queries, and under `query,1,2`,
  neither `query,1.0,2` nor `Query,1,2` repeats the header. A run of spaces in a method's name is one
  space, whether it comes from a header or from a file's name or path.
- **Quotes.** A quoted id, or the header's first cell, doesn't fit CSV if it spans lines and has a
  whole row's worth of separators. If a TSV can't be read as CSV and its lines all have as many tabs,
  no cell that spans lines fits. A space outside a cell's quotes doesn't fit either, except around
  the id of a TSV's row of averages, as in ` "mean"`.
- **Byte-order marks.** Several at the start of a row or line are all ignored. One anywhere else is
  kept, even at the start of a line inside a quoted cell.
- **A row of averages** may be anywhere below the header, and may lack a score, which is never filled
  in. Its scores count neither as negative nor as a method's only ones, and a table of only such rows
  has no queries. It's checked as any other row is, so the table or the evaluation file is refused if
  it's damaged, repeats an id, or has a quoted score where a TSV's quotes are plain text.
- **Evaluation files** are read in the order given, and the first fault is the one that's told. Each
  has to be UTF-8 throughout, and a line of any measure has to have three fields. One with no measures
  per query gets advice to use `trec_eval -q`. One whose values for NAME are all missing is refused
  too, and NAME is among the measures that are listed.
- **Paths** are compared as typed, so `a.eval` and `./a.eval` are two methods. The command exits with
  2 for several files without `--measure`, for the same path twice, and where the methods would be
  named by paths that are blank or differ only in their spaces.

### Comparing
- **Ties.** Two scores tie only if they're the same as 64-bit floats. So a filled-in 0 ties with a
  real one, and with -0, which isn't negative. In a test, totals that differ by no more than rounding
  count as equal.
- **P-values.** A pair's uncorrected p-value doesn't depend on which other methods were entered. A
  sampled one counts the real scores as one more shuffle, so it's never 0. P-values are rounded up,
  to 12 places for a decision and to at least 3 in the grid.
- **Too few shuffles** for any pair to test as different are refused, with the number that's needed.
  The default `--shuffles` and `--alpha` are accepted for up to 100 methods, but near that limit the
  seed can decide every verdict. If method j of 100 scores j on each of 18 queries, no pair differs
  with seed 1, and all 4,950 do with seed 3.
- **Too few queries** for any pair to test as different get a picture with a warning. With `--top`,
  the warnings and the least `--shuffles` go by all the methods.

### Showing and saving
- **The line** covers just the whole ranks around the methods that are drawn, so it needn't start
  at 1. If they're all at one whole rank, it runs from the one before to the one after.
- **A mean** is shown as 0.0000 if it's under a trillionth of that method's largest score on the
  queries that are kept, signs aside. Any other tiny mean keeps its digits, as in 2.000e-20.
- **Messages.** The picture says how many queries were left out, and then how many scores were filled
  in. Standard error has the same order, with the methods' counts in order of name. It names the
  methods outside the top once the picture is written, so not if the command fails. If the reader of
  the picture goes away, as after `| head`, the command ends quietly with 141.
- **`--out`** refuses an input file even through a link, or when standard input is redirected from
  it. It refuses a file that can't be read, even an empty one, and one with anything before its `<svg`
  or `<?xml`, even a byte-order mark. It looks before comparing, and again just before saving. A link
  to where standard output or standard error goes, such as /dev/stdout, is that stream. Another
  descriptor, such as /dev/fd/3, exits with 3 if its file has content.
