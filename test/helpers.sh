# What the scripts share. Each starts in an empty folder, with the built program in $PROGRAM.
set -eu

offers_header=promotion,product,from,to,deal,locked

# Fails the script once it ends. That goes by a file, so that it also works from inside a pipeline.
fail() { echo "$*" | tee -a failures >&2; }
trap '[ ! -e failures ] || exit 1' EXIT

# Takes an exit code, and a command that has to give it. Its standard error goes to the file err.
expect_exit() {
  expected_code=$1
  shift
  code=0
  "$@" 2> err || code=$?
  [ "$code" = "$expected_code" ] ||
    fail "$*: expected exit code $expected_code, but got $code: $(cat err)"
}

# Takes a file, and some text that it has to have.
expect_text() { grep -qF -- "$2" "$1" || fail "expected '$2' in $1, but got: $(cat "$1")"; }
