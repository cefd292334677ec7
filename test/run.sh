#!/bin/sh
# Tests the output and exit codes of the built program, $PROGRAM. It runs in an empty folder.
set -eu

# Runs a command, saves what it prints in the files out and err, and checks its exit code.
expect_exit() {
  expected_code=$1
  shift
  code=0
  "$@" > out 2> err || code=$?
  if [ "$code" != "$expected_code" ]; then
    echo "$*: expected exit code $expected_code, but got $code: $(cat err)"
    exit 1
  fi
}

expect_text() {
  grep -qF -- "$2" "$1" || { echo "expected '$2' in $1, but got: $(cat "$1")"; exit 1; }
}

cat > building.json <<'END'
{
  "businesses": ["law"],
  "suites": {"301": {"floor": 3, "area": 2000}},
  "leases": {},
  "clauses": {}
}
END
cat > deal.json <<'END'
{
  "deal": "D-1", "tenant": "Dunn", "businesses": ["law"], "area": 2000, "suites": ["301"],
  "term": {"from": "2027-01-01", "through": "2031-12-31"}, "signing": "2026-10-01"
}
END
expect_exit 0 "$PROGRAM" building.json deal.json
expect_text out 'CLEAR: deal D-1 for Dunn (law), suite 301'

sed 's/2000/2001/' deal.json > larger.json
expect_exit 4 "$PROGRAM" building.json larger.json --json
expect_text out '"verdict": "blocked"'

# These are the examples in README.md.
examples=$(dirname "$0")/../examples
expect_exit 3 "$PROGRAM" "$examples/building.json" "$examples/deal.json"
diff "$examples/report.txt" out
expect_exit 0 "$PROGRAM" "$examples/building.json" "$examples/deal.json" --find
diff "$examples/space.txt" out

expect_exit 2 "$PROGRAM" building.json missing
expect_text err 'no such file or folder'

expect_exit 0 "$PROGRAM" --help
expect_text out usage
