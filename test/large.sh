#!/bin/sh
# Tests the largest inputs.
. "$(dirname "$0")/helpers.sh"

# Saves a dozen methods' scores on 200,000 queries, both as runs/m01.eval to runs/m12.eval and as
# table.csv. Method n lacks 100 (n - 1) of them, which makes 6,600 in all.
write_dozen_methods() {
  mkdir runs
  seq 200000 > column00
  for method in $(seq -w 12); do
    awk -v method="$method" 'BEGIN { srand(method + 0) } {
      score = NR <= 100 * (method - 1) ? "" : sprintf("%.4f", rand())
      print score > ("column" method)
      if (score != "") printf "map\t%s\t%s\n", $1, score > ("runs/m" method ".eval")
    }' column00
  done
  { echo "query,$(seq -s , -f m%02g 12)"; paste -d , column??; } > table.csv
}

# To be quick, this takes the fewest shuffles that are accepted for a dozen methods. That's their 66
# pairs divided by the default alpha, 0.05.
compare_dozen() { "$PROGRAM" --missing zero --shuffles 1320 "$@"; }

evaluation_files_match_their_table() {
  write_dozen_methods
  expect_exit 0 compare_dozen --title T table.csv --out table.svg
  expect_exit 0 compare_dozen --title T --measure map runs/m*.eval
  diff table.svg out
  expect_text out 'the same 200,000 queries.'
  expect_text out '>6,600 missing scores were counted as 0.<'

  expect_exit 0 compare_dozen --top 5 --measure map runs/m*.eval
  expect_text out '>The top 5 of 12 methods, ranked on the same 200,000 queries.'
  expect_text out '>6,600 missing scores were counted as 0.<'
}
check evaluation_files_match_their_table

# Byte-order marks and quoted averages change nothing where the last id makes a TSV's quotes plain
# text, and a second copy's header is refused.
tsv_with_plain_quotes() {
  write_dozen_methods
  sed '$s/^/27" monitor /' table.csv | tr , '\t' > plain.tsv
  { cat plain.tsv; echo "\"mean\",$(seq -s , 12)" | tr , '\t'; } |
    sed "s/^/$(printf '\357\273\277')/" > marked.tsv
  expect_exit 0 compare_dozen plain.tsv --out plain.svg
  expect_exit 0 compare_dozen marked.tsv
  diff plain.svg out
  expect_text out 'the same 200,000 queries.'

  cat marked.tsv marked.tsv | expect_exit 1 "$PROGRAM"
  expect_text err 'line 200003 repeats the header'
}
check tsv_with_plain_quotes

# These scores cancel, but adding so many in order leaves more than a trillionth of the largest.
mean_of_zero() {
  { echo query,a,b; seq -f 'gain%g,0.6,0.6' 120000; seq -f 'loss%g,-0.9,-0.9' 80000; } > table
  expect_exit 0 "$PROGRAM" table
  expect_text out '>0.0000<'
}
check mean_of_zero

# A table that's the wrong way round has a method for each query. It's refused at once.
sideways_table() {
  for id in query BM25 Dense; do echo "$id,$(seq -s , 300000)"; done > table
  expect_exit 2 timeout 20 "$PROGRAM" table
  expect_text err 'among 44,999,850,000 pairs of methods'
}
check sideways_table
