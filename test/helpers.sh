# What the scripts in this folder share. It has no #! line, so that it isn't run as a test.

fail() { echo "$1" >&2; exit 1; }

# Prints the text $1, $2 times over.
repeat() { awk -v text="$1" -v count="$2" 'BEGIN { while (count-- > 0) printf "%s", text }'; }

# Runs the command after $1, saves what it prints in the files out and err, and checks that it exits
# with $1.
expect_exit() {
  expected_code=$1
  shift
  code=0
  "$@" > out 2> err || code=$?
  [ "$code" = "$expected_code" ] ||
    fail "$*: expected exit code $expected_code, but got $code: $(head -c 1000 err)"
}

# Checks that the file $1 has the text $2.
expect_text() {
  grep -qF -- "$2" "$1" || fail "expected '$2' in $1, but got: $(head -c 1000 "$1")"
}
