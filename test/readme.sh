#!/bin/sh
# Tests what README.md says of its examples.
. "$(dirname "$0")/helpers.sh"

examples=$(dirname "$0")/../examples

highest_mean_comes_fourth() {
  expect_exit 0 "$PROGRAM" "$examples/ndcg.csv" --out ndcg.svg
  expect_text ndcg.svg '>12 methods, ranked on the same 200 queries.'

  # Each of the grid's rows begins with its method's name and mean, and they're in order of rank.
  grep -A 2 "class='row'" ndcg.svg | sed -n 's/.*>\(.*\)<\/text>/\1/p' | paste - - > means
  sed -n 4p means > fourth
  expect_text fourth 'LLM reranker'
  sort -t "$(printf '\t')" -k 2 means | tail -n 1 | diff fourth -
}
check highest_mean_comes_fourth

top_five() {
  expect_exit 0 "$PROGRAM" --top 5 "$examples/ndcg.csv"
  expect_text out '>The top 5 of 12 methods, ranked on the same 200 queries.'
  [ "$(grep -c "class='method'" out)" = 5 ]
  printf 'tiebars: %s is outside the top 5\n' \
    docT5query ANCE DPR 'BM25 + RM3' BM25 'Query likelihood' TF-IDF | diff - err
}
check top_five

# Leaving out the queries that dense failed on makes it look better.
evaluation_files() {
  bm25=$examples/runs/bm25.eval
  dense=$examples/runs/dense.eval
  expect_exit 0 "$PROGRAM" --measure map "$bm25" "$dense"
  expect_text out 'the same 17 queries.'
  grep -B 2 "class='better'" out > winner
  expect_text winner '>dense<'

  expect_exit 0 "$PROGRAM" --measure map --missing zero "$bm25" "$dense"
  expect_text out '>3 missing scores were counted as 0.<'
  expect_text out "class='bar'"
}
check evaluation_files
