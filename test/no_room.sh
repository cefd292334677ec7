#!/bin/sh
# Searches buildings whose suites have many neighbors, for more space than any six of them have.
set -eu

# Searches building.json for this area, into the file out. That has to take under 2 seconds of CPU
# time, and end with this exit code.
search() {
  cat > deal.json <<END
{
  "deal": "D-1", "tenant": "Dunn", "businesses": ["law"], "area": $1,
  "term": {"from": "2027-04-01", "through": "2032-03-31"}, "signing": "2027-02-01"
}
END
  code=0
  (ulimit -t 2 && exec "$PROGRAM" building.json deal.json --find > out) || code=$?
  test "$code" = "$2" || { echo "$layout, for $1 sq ft: expected exit code $2, but got $code"; exit 1; }
}

expect_nothing() {
  search "$1" 4
  grep -qx 'No block of up to 6 adjoining suites would do.' out
}

expect_blocks() {
  search "$1" 0
  test "$(grep -c '^[0-9]*\. ' out)" = "$2"
}

layout='a whole floor between two rows of 30 suites'
awk 'BEGIN {
  printf "{\"businesses\": [\"law\"], \"leases\": {}, \"clauses\": {}, \"suites\": {"
  printf "\"500\": {\"floor\": 5, \"area\": 30000}"
  for (floor = 4; floor <= 6; floor += 2)
    for (n = floor * 100 + 1; n <= floor * 100 + 30; n++)
      printf ", \"%d\": {\"floor\": %d, \"area\": 1000, \"adjoins\": [\"500\"%s]}\n",
        n, floor, n % 100 == 30 ? "" : ", \"" n + 1 "\""
  print "}}"
}' > building.json
expect_nothing 40000
expect_nothing 35001
expect_blocks 32000 1770

# Makes a building of this many suites of 1,000 sq ft, which all adjoin each other.
all_adjoining() {
  layout="$1 suites that all adjoin"
  awk -v count="$1" 'BEGIN {
    printf "{\"businesses\": [\"law\"], \"leases\": {}, \"clauses\": {}, \"suites\": {"
    for (n = 0; n < count; n++) {
      printf "%s\"%d\": {\"floor\": 1, \"area\": 1000, \"adjoins\": [", n ? "," : "", n
      for (other = 0; other < n; other++) printf "%s\"%d\"", other ? "," : "", other
      print "]}"
    }
    print "}}"
  }' > building.json
}

all_adjoining 50
expect_nothing 7000
all_adjoining 6
expect_blocks 6000 1
