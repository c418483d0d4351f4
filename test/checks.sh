# The checks that the scripts share. This file has no #! line, so it isn't run as a test itself.

fail() {
  echo "$1"
  exit 1
}

# expect_count COUNT PATTERN FILE
expect_count() {
  count=$(grep -c -- "$2" "$3" || true)
  [ "$count" = "$1" ] || fail "expected $1 of '$2' in $3, but found $count"
}

# expect_refusal FILE
# Leaves what the program said in the file `errors`.
expect_refusal() {
  code=0
  "$PROGRAM" "$1" 2027-01-12 > sheets 2> errors || code=$?
  [ "$code" = 1 ] || fail "expected exit code 1 for $1, but got $code"
  [ ! -s sheets ] || fail "sheets were printed despite the mistake in $1"
}
