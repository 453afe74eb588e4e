#!/bin/sh
# Tests the output and exit codes of the built program, $PROGRAM. It runs in an empty folder.
set -eu

# Runs a command, saves what it prints in the files out and err, and checks its exit code.
expect_exit() {
  expected_code=$1
  shift
  code=0
  "$@" > out 2> err || code=$?
  if [ "$code" != "$expected_code" ]; then
    echo "$*: expected exit code $expected_code, but got $code: $(cat err)"
    exit 1
  fi
}

expect_text() {
  grep -qF -- "$2" "$1" || { echo "expected '$2' in $1, but got: $(cat "$1")"; exit 1; }
}

printf 'query,BM25,Dense\nq1,0.4,0.6\nq2,0.5,0.3\n' > in
expect_exit 0 "$PROGRAM" in --out picture.svg
expect_text picture.svg '>BM25<'
expect_exit 0 "$PROGRAM" < in
diff picture.svg out

# The scores are never overwritten, however they're reached.
cp in kept
ln -s in link
expect_exit 2 "$PROGRAM" in --out link
expect_exit 2 "$PROGRAM" --out in < in
expect_text err '--out is the input file'
expect_exit 2 "$PROGRAM" - --out link < in
diff kept in
cat in | expect_exit 2 "$PROGRAM" --out in
diff kept in
expect_exit 0 "$PROGRAM" --out again.svg < in
diff picture.svg again.svg

# Each way that the shell has to feed a file in, with each way to name it as the output.
by_name() { "$PROGRAM" table "$@"; }
redirected() { "$PROGRAM" "$@" < table; }
open_for_writing() { "$PROGRAM" "$@" <> table; }
piped() { cat table | "$PROGRAM" "$@"; }
after_a_line() { { read -r _; "$PROGRAM" "$@"; } < table; }
by_tail() { tail -n +2 table | "$PROGRAM" "$@"; }
filtered() { sed s/q1/first/ table | "$PROGRAM" "$@"; }
from_another() { "$PROGRAM" in "$@"; }

{ echo; cat in; } > table
cp table kept
ln -s table soft
ln table hard
for feed in by_name redirected open_for_writing piped after_a_line by_tail filtered from_another; do
  for output in table "$PWD/table" soft hard; do
    expect_exit 2 $feed --out "$output"
    diff kept "$output"
  done

  # A picture may be replaced, and a stream is written without being read.
  expect_exit 0 $feed --out again.svg
  diff picture.svg again.svg
  $feed --out /dev/stdout >> again.svg
  cat picture.svg picture.svg | diff - again.svg
  $feed --out /dev/stdout | diff picture.svg -
done

# A standard stream is written by any of its names, whatever it's being added to.
ln -s /dev/stdout to_stdout
for stream in - /dev/stdout /dev/fd/1 to_stdout /dev/stderr /dev/fd/2; do
  echo earlier > log
  "$PROGRAM" in --out $stream >> log 2>&1
  echo earlier | cat - picture.svg | diff - log
done

# But a file that's named as a file isn't replaced, even if it's open as a stream or a descriptor.
if "$PROGRAM" in --out table >> table 2> err; then exit 1; fi
expect_text err "isn't an SVG picture"
for descriptor in /dev/stdin /dev/fd/3; do
  if "$PROGRAM" in --out $descriptor <> table 3<> table 2> err; then exit 1; fi
done
diff kept table

# A device or a named pipe is written without being read.
expect_exit 0 "$PROGRAM" in --out /dev/null
mkfifo pipe
timeout 20 "$PROGRAM" in --out pipe &
timeout 20 cat pipe | diff picture.svg -
wait $!

# Scores that are saved during a run are safe too. Its warnings fill the pipe, which holds it up.
{ cat in; seq -f 'gap%g,1,' 50000; } > gaps
"$PROGRAM" gaps --out late 2>&1 | { read -r _; cp in late; tail -n 1 > err; }
expect_text err "isn't an SVG picture"
diff in late

printf 'query,\377,b\nq1,1,2\n' > latin1
expect_exit 1 "$PROGRAM" latin1
expect_text err "isn't UTF-8"

# Evaluation files may be anywhere, or be pipes, and --out may not name one by any link.
mkdir runs
printf 'map q1 0.4\nmap q2 0.5\n' > runs/BM25.eval
printf 'map q2 0.3\nmap q1 0.6\n' > dense
mkfifo Dense.eval
timeout 20 cp dense Dense.eval &
expect_exit 0 timeout 20 "$PROGRAM" --measure map --title 'Methods by average rank' \
  "$PWD/runs/BM25.eval" Dense.eval
wait $!
diff picture.svg out
ln -s dense soft.eval
ln dense hard.eval
for output in dense soft.eval hard.eval; do
  expect_exit 2 "$PROGRAM" --measure map runs/BM25.eval dense --out $output
  expect_text err '--out is the input file'
done

# The README's example: leaving out the queries that dense failed on makes it look better.
runs=$(dirname "$0")/../examples/runs
expect_exit 0 "$PROGRAM" --measure map "$runs/bm25.eval" "$runs/dense.eval"
expect_text out 'the same 17 queries.'
grep -B 2 "class='better'" out > winner
expect_text winner '>dense<'
expect_exit 0 "$PROGRAM" --measure map --missing zero "$runs/bm25.eval" "$runs/dense.eval"
expect_text out '>3 missing scores were counted as 0.<'
expect_text out "class='bar'"

# The README's example of --top.
expect_exit 0 "$PROGRAM" --top 5 "$runs/../ndcg.csv"
expect_text out '>The top 5 of 12 methods, ranked on the same 200 queries.'
[ "$(grep -c "class='method'" out)" = 5 ]
printf 'tiebars: %s is outside the top 5\n' \
  docT5query ANCE DPR 'BM25 + RM3' BM25 'Query likelihood' TF-IDF | diff - err

printf 'map \377 0.5\n' > latin1.eval
expect_exit 1 "$PROGRAM" --measure map dense latin1.eval
expect_text err "latin1.eval isn't UTF-8"

# A dozen files of 200,000 queries give their table's picture. Method n lacks 100 (n - 1).
seq 200000 > column00
for method in $(seq -w 12); do
  awk -v method="$method" 'BEGIN { srand(method + 0) } {
    score = NR <= 100 * (method - 1) ? "" : sprintf("%.4f", rand())
    print score > ("column" method)
    if (score != "") printf "map\t%s\t%s\n", $1, score > ("runs/m" method ".eval")
  }' column00
done
{ echo "query,$(seq -s , -f m%02g 12)"; paste -d , column??; } > joined
expect_exit 0 "$PROGRAM" --missing zero --shuffles 1320 --title T joined --out joined.svg
expect_exit 0 "$PROGRAM" --missing zero --shuffles 1320 --title T --measure map runs/m*.eval
diff joined.svg out
expect_text out 'the same 200,000 queries.'
expect_text out '>6,600 missing scores were counted as 0.<'
expect_exit 0 "$PROGRAM" --missing zero --shuffles 1320 --top 5 --measure map runs/m*.eval
expect_text out '>The top 5 of 12 methods, ranked on the same 200,000 queries.'
expect_text out '>6,600 missing scores were counted as 0.<'

# At that size too, byte-order marks and quoted averages change nothing where the last id makes a
# TSV's quotes plain text, and a second copy's header is refused.
sed '$s/^/27" monitor /' joined | tr , '\t' > plain.tsv
{ cat plain.tsv; echo "\"mean\",$(seq -s , 12)" | tr , '\t'; } |
  sed "s/^/$(printf '\357\273\277')/" > marked.tsv
expect_exit 0 "$PROGRAM" --missing zero --shuffles 1320 plain.tsv --out plain.svg
expect_exit 0 "$PROGRAM" --missing zero --shuffles 1320 marked.tsv
diff plain.svg out
expect_text out 'the same 200,000 queries.'
cat marked.tsv marked.tsv | expect_exit 1 "$PROGRAM"
expect_text err 'line 200003 repeats the header'

expect_exit 2 "$PROGRAM" missing
expect_text err 'no such file or folder'

expect_exit 0 "$PROGRAM" --help
expect_text out usage

# These scores cancel, but adding so many in order leaves more than a trillionth of the largest.
{ echo query,a,b; seq -f 'gain%g,0.6,0.6' 120000; seq -f 'loss%g,-0.9,-0.9' 80000; } > cancelling
expect_exit 0 "$PROGRAM" cancelling
expect_text out '>0.0000<'

# A table that's the wrong way round has a method for each query. It's refused at once.
for id in query BM25 Dense; do echo "$id,$(seq -s , 300000)"; done > sideways
expect_exit 2 timeout 20 "$PROGRAM" sideways
expect_text err 'among 44,999,850,000 pairs of methods'
