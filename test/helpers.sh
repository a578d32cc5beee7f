# What the scripts in this folder share.

# Runs the program, keeps what it prints in the file out, and checks its exit code.
expect_exit() {
  expected=$1
  shift
  code=0
  "$PROGRAM" "$@" > out 2>&1 || code=$?
  [ "$code" = "$expected" ] || { echo "$*: exit code $code, not $expected: $(cat out)"; exit 1; }
}

expect_line() {
  grep -q -- "$1" out || { echo "expected '$1' in: $(cat out)"; exit 1; }
}
