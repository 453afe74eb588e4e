#!/bin/sh
# Tests what the program reads from real files and pipes.
. "$(dirname "$0")/helpers.sh"

table_by_name_or_redirected() {
  small_table > table
  expect_exit 0 "$PROGRAM" table --out picture.svg
  expect_text picture.svg '>BM25<'
  expect_exit 0 "$PROGRAM" < table
  diff picture.svg out
}
check table_by_name_or_redirected

evaluation_files_anywhere_or_piped() {
  mkdir runs
  printf 'map q1 0.4\nmap q2 0.5\n' > runs/BM25.eval
  printf 'map q2 0.3\nmap q1 0.6\n' > dense
  mkfifo Dense.eval
  timeout 20 cp dense Dense.eval &
  expect_exit 0 timeout 20 "$PROGRAM" --measure map --title 'Methods by average rank' \
    "$PWD/runs/BM25.eval" Dense.eval
  wait $!
  small_picture | diff - out
}
check evaluation_files_anywhere_or_piped

not_utf8() {
  printf 'query,\377,b\nq1,1,2\n' > latin1
  expect_exit 1 "$PROGRAM" latin1
  expect_text err "isn't UTF-8"

  printf 'map q1 0.6\n' > dense
  printf 'map \377 0.5\n' > latin1.eval
  expect_exit 1 "$PROGRAM" --measure map dense latin1.eval
  expect_text err "latin1.eval isn't UTF-8"
}
check not_utf8

missing_file() {
  expect_exit 2 "$PROGRAM" missing
  expect_text err 'no such file or folder'
}
check missing_file

usage() {
  expect_exit 0 "$PROGRAM" --help
  expect_text out usage
}
check usage
