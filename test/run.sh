#!/bin/sh
# Tests the output and exit codes of the built program, $PROGRAM. It runs in an empty folder.
set -e
set -u

# Runs a command, saves what it prints in the files out and err, and checks its exit code.
expect_exit() {
  expected_code=$1
  shift
  code=0
  "$@" > out 2> err || code=$?
  if [ "$code" != "$expected_code" ]; then
    echo "$*: expected exit code $expected_code, but got $code: $(cat err)"
    exit 1
  fi
}

expect_text() {
  grep -qF -- "$2" "$1" || { echo "expected '$2' in $1, but got: $(cat "$1")"; exit 1; }
}

cat > ledger <<'END'
tract Home: 160 acres, first owner Elias
1951-11-19 in Home: Elias conveys all of share to Ada, Ben and Cora
END
expect_exit 0 "$PROGRAM" ledger
expect_text out 'Cora  1/3'

cat >> ledger <<'END'
well One: 160 acres; all of Home at 1/8
2026-11-30 statement from One: Ada 0.04166666
END
expect_exit 0 "$PROGRAM" ledger
expect_exit 1 "$PROGRAM" ledger --rounding half-up
expect_text out FLAGGED

# A lost report must not pass for one that was written and has a flag.
if [ -c /dev/full ]; then
  expect_exit 4 sh -c '"$PROGRAM" ledger --rounding half-up > /dev/full'
  expect_text err "couldn't be written"
fi

echo '1960-01-01 in Home: Ada conveys 1/2 of whole to Ben' >> ledger
expect_exit 3 "$PROGRAM" - < ledger
expect_text err 'short by  1/6'

expect_exit 2 "$PROGRAM" missing
expect_text err 'no such file or folder'

expect_exit 0 "$PROGRAM" --help
expect_text out usage
