# What the scripts beside this file share. Each runs in an empty folder, with the built command in
# $PROGRAM.
set -eu

# The term of every deal that write_deal writes.
deal_term='"term": {"from": "2027-04-01", "through": "2032-03-31"}'

# write_deal AREA [SUITE] writes deal.json, for a law firm. With no suite, it's only good for --find.
write_deal() {
  cat > deal.json <<END
{
  "deal": "D-1", "tenant": "Dunn", "businesses": ["law"], "area": $1, ${2:+\"suites\": [\"$2\"],}
  $deal_term, "signing": "2027-02-01"
}
END
}

# expect_exit CODE ARGUMENT... runs the command, and saves what it prints in the files out and err.
# If the script has set cpu_seconds, the command is stopped after that much CPU time.
expect_exit() {
  expected_code=$1
  shift
  code=0
  (
    if [ -n "${cpu_seconds:-}" ]; then ulimit -t "$cpu_seconds"; fi
    exec "$PROGRAM" "$@" > out 2> err
  ) || code=$?
  if [ "$code" != "$expected_code" ]; then
    echo "$*: expected exit code $expected_code, but got $code: $(cat err)"
    exit 1
  fi
}

# expect_text FILE TEXT
expect_text() {
  grep -qF -- "$2" "$1" || { echo "expected '$2' in $1, but got: $(cat "$1")"; exit 1; }
}

# expect_lines COUNT PATTERN counts the lines in the file out that match.
expect_lines() {
  found=$(grep -c -- "$2" out || true)
  test "$found" = "$1" || { echo "expected $1 lines that match '$2', but got $found"; exit 1; }
}

# expect_blocks COUNT counts the blocks that --find printed.
expect_blocks() {
  expect_lines "$1" '^[0-9]*\. '
}
