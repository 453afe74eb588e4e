# What the shell scripts share. Each tests the built program, $PROGRAM, and starts in an empty folder.
set -eu

# Runs a function in a new folder, so that it can't lean on another check's files.
check() {
  echo "checking $1"
  mkdir "$1"
  (cd "$1"; "$1")
}

# Runs a command, saves what it prints in the files out and err, and checks its exit code.
expect_exit() {
  expected_code=$1
  shift
  code=0
  "$@" > out 2> err || code=$?
  if [ "$code" != "$expected_code" ]; then
    echo "$*: expected exit code $expected_code, but got $code: $(cat err)"
    exit 1
  fi
}

expect_text() {
  grep -qF -- "$2" "$1" || { echo "expected '$2' in $1, but got: $(cat "$1")"; exit 1; }
}

small_table() { printf 'query,BM25,Dense\nq1,0.4,0.6\nq2,0.5,0.3\n'; }
small_picture() { small_table | "$PROGRAM"; }
