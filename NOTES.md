# Notes

## Open questions about the spec
- **Should a second header with a blank first cell be refused?** pandas writes such headers. A row
  with a blank id is one of averages, so it's left out and named, as was asked. But if `,10,100` is
  joined to `,100,10`, the second part's scores then go to the wrong methods.

## Rules that must always hold
1. A bar never joins two methods that tested as different, even when they have the same average rank.
2. Any two methods that didn't test as different share a bar, or else are listed as a tie, even
   if `--top` doesn't draw them.
3. All methods are ranked on the same queries.
4. Wins, ties and losses add up to that number of queries, for every pair.
5. Making many comparisons doesn't crown a method by luck: a pair is only called different after
   the correction for all the pairs, including those that `--top` doesn't draw.
6. The same scores and seed give the same picture, whatever the order of the rows and columns. Nor
   does the order of a table's rows change whether it's refused.
7. Adding a row of averages to a table, quoted or not, never changes its picture.
8. `--out` never changes a file that has content and doesn't begin as a picture does. Standard output
   and standard error are written wherever the shell sent them.
9. Evaluation files give byte for byte the picture of the table with the same names, scores and
   options, under the same title, whatever the order of the files and their lines.
10. A score that's filled in never wins a query against a real one, and the picture says how many
    were filled in.
11. The methods that `--top N` draws are the first N of the full picture, in the same order and at
    the same average ranks.
12. With N at least the number of methods, the picture and standard error are byte for byte those
    without `--top`.
13. A byte-order mark at the start of a table's row, or of an evaluation file's line, changes no
    answer.

## Other rules
- Tests are on the differences in score, so a pair's uncorrected p-value doesn't depend on which
  other methods were entered. A test can then favor a method whose average rank is worse, or the
  same, and the picture lists each pair where that happens.
- The picture says how many queries were left out, and then how many scores were filled in. Standard
  error has the same order, with the methods' counts in order of name.
- With `--missing zero`, -0 isn't negative, and a filled-in 0 ties with a real one. A row of averages
  is never filled in, and its scores count neither as negative nor as a method's only ones.
- The same path twice exits with 2, and so do several files without `--measure`. Paths are compared
  as typed, so `a.eval` and `./a.eval` are two methods.
- Where the methods would be named by paths that are blank, or differ only in their spaces, the
  command exits with 2.
- Evaluation files are read in the order given, and the first fault is the one that's told. Each has
  to be UTF-8 throughout, and a line of any measure has to have three fields.
- An evaluation file with no measures per query gets advice to use `trec_eval -q`. If all its values
  for NAME are missing, as NaN is, it's refused too, and NAME is among the measures that are listed.
- A run of spaces in a file's name or path is one space in its method's name, as in a header.
- The first row is always the header, and the first column always holds the ids, even if they look
  like scores.
- Names and ids that only look alike are different. They're compared exactly, apart from spaces, so
  "café" with its accent typed in two ways is two methods, or two queries.
- Too few `--shuffles` for any pair to test as different are refused, with the number that's needed.
  At the default alpha, the default is enough for 100 methods.
- With too few queries for any pair to test as different, the picture is drawn, with a warning.
- A sampled p-value counts the real scores as one more shuffle, so it's never 0. P-values are
  rounded up, to 12 places for a decision and to at least 3 in the grid.
- Two scores tie only if they're the same as 64-bit floats. In a test, totals that differ by no more
  than rounding count as equal.
- A mean is shown as 0.0000 if it's under a trillionth of that method's largest score on the queries
  that are kept, signs aside. Any other tiny mean keeps its digits, as in 2.000e-20.
- Methods with the same average rank are placed in the order of their names.
- The line covers just the whole ranks around the methods that are drawn, so it needn't start at 1.
  If they're all at one whole rank, it runs from the one before to the one after.
- `--top` may cut between methods with the same average rank, by their names. N has no upper limit.
- With `--top`, the warnings and the least `--shuffles` go by all the methods. Those that aren't drawn
  are named on standard error once the picture is written, so not if the command fails.
- A repeated query id or method name, a row of the wrong length and an infinite score are refused.
  A row of blank cells is skipped in silence. Semicolons and bars also work as separators.
- A row's cells are compared with the header's as ids and names, and not as numbers. So under
  `query,1,2`, the row `query,1.0,2` is a query, and so is `Query,1,2`.
- A row of averages may be anywhere below the header, and may lack a score. It's checked as any
  other row is, so a damaged one, or a second with the same id, has the table or the evaluation file
  refused. So does a quoted score in it, where a TSV's quotes are plain text. A table of only such
  rows has no queries.
- A space outside the quotes of a TSV's row of averages, as in ` "mean"`, doesn't fit CSV. By rule 7,
  it still doesn't make the table's other quotes plain text. In any other table it's refused.
- A quoted id, or the header's first cell, doesn't fit CSV if it spans lines and has a whole row's
  worth of separators, since that's what two stray quotes make of the rows between them. In a TSV
  whose lines all have as many tabs, no cell that spans lines fits.
- Several byte-order marks at the start of a row or line are all ignored. One anywhere else is kept,
  even at the start of a line inside a quoted cell.
- `--out` may not name an input file, even through a link or when standard input is redirected
  from it.
- `--out` refuses a file that can't be read, even an empty one, and one with anything before its
  `<svg` or `<?xml`, even a byte-order mark. It looks before comparing, and again just before saving.
- An `--out` such as /dev/stdout, or any other link to where standard output or standard error
  goes, is that stream. Another descriptor, such as /dev/fd/3, exits with 3 if its file has content.
- If the reader of the picture goes away, as after `| head`, the command ends quietly with 141.
