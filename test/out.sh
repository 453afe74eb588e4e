#!/bin/sh
# Tests what --out writes and what it leaves alone, with real links, streams and pipes.
. "$(dirname "$0")/helpers.sh"

input_table_is_kept() {
  small_table > table
  ln -s table link
  expect_exit 2 "$PROGRAM" table --out link
  expect_exit 2 "$PROGRAM" --out table < table
  expect_text err '--out is the input file'
  expect_exit 2 "$PROGRAM" - --out link < table
  small_table | diff - table
  cat table | expect_exit 2 "$PROGRAM" --out table
  small_table | diff - table

  expect_exit 0 "$PROGRAM" --out new.svg < table
  small_picture | diff - new.svg
}
check input_table_is_kept

evaluation_file_is_kept() {
  printf 'map q1 0.4\n' > bm25
  printf 'map q1 0.6\n' > dense
  ln -s dense soft
  ln dense hard
  for output in dense soft hard; do
    expect_exit 2 "$PROGRAM" --measure map bm25 dense --out $output
    expect_text err '--out is the input file'
  done
}
check evaluation_file_is_kept

# Each way that the shell has to feed a file in, with each way to name it as the output.
every_feed() {
  by_name() { "$PROGRAM" table "$@"; }
  redirected() { "$PROGRAM" "$@" < table; }
  open_for_writing() { "$PROGRAM" "$@" <> table; }
  piped() { cat table | "$PROGRAM" "$@"; }
  after_a_line() { { read -r _; "$PROGRAM" "$@"; } < table; }
  by_tail() { tail -n +2 table | "$PROGRAM" "$@"; }
  filtered() { sed s/q1/first/ table | "$PROGRAM" "$@"; }
  from_another() { "$PROGRAM" another "$@"; }

  # Two of those skip the first line, so it's blank.
  { echo; small_table; } > table
  cp table original
  ln -s table soft
  ln table hard
  small_table > another
  small_picture > picture.svg
  cp picture.svg saved.svg

  for feed in by_name redirected open_for_writing piped after_a_line by_tail filtered from_another; do
    for output in table "$PWD/table" soft hard; do
      expect_exit 2 $feed --out "$output"
      diff original "$output"
    done

    # A picture may be replaced, and a stream is written without being read.
    expect_exit 0 $feed --out saved.svg
    diff picture.svg saved.svg
    $feed --out /dev/stdout >> saved.svg
    cat picture.svg picture.svg | diff - saved.svg
    $feed --out /dev/stdout | diff picture.svg -
  done
}
check every_feed

# A standard stream is written by any of its names, whatever it's being added to.
standard_streams() {
  small_table > table
  ln -s /dev/stdout to_stdout
  for stream in - /dev/stdout /dev/fd/1 to_stdout /dev/stderr /dev/fd/2; do
    echo earlier > log
    "$PROGRAM" table --out $stream >> log 2>&1
    { echo earlier; small_picture; } | diff - log
  done
}
check standard_streams

# A file that's named as a file isn't replaced, even if it's open as a stream or a descriptor.
open_file_is_kept() {
  small_table > table
  small_table > other
  if "$PROGRAM" table --out other >> other 2> err; then exit 1; fi
  expect_text err "isn't an SVG picture"
  for descriptor in /dev/stdin /dev/fd/3; do
    if "$PROGRAM" table --out $descriptor <> other 3<> other 2> err; then exit 1; fi
  done
  small_table | diff - other
}
check open_file_is_kept

# These are written without being read.
device_and_named_pipe() {
  small_table > table
  expect_exit 0 "$PROGRAM" table --out /dev/null

  small_picture > picture.svg
  mkfifo pipe
  timeout 20 "$PROGRAM" table --out pipe &
  timeout 20 cat pipe | diff picture.svg -
  wait $!
}
check device_and_named_pipe

# The warnings about gaps fill the pipe, which holds the run up while the scores are saved.
scores_saved_during_a_run_are_kept() {
  { small_table; seq -f 'gap%g,1,' 50000; } > gaps
  "$PROGRAM" gaps --out late 2>&1 | { read -r _; small_table > late; tail -n 1 > err; }
  expect_text err "isn't an SVG picture"
  small_table | diff - late
}
check scores_saved_during_a_run_are_kept
