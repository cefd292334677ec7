#!/bin/sh
# Searches buildings whose suites have many neighbors, for more space than any six of them have.
. "$(dirname "$0")/helpers.sh"
cpu_seconds=2

expect_nothing() {
  write_deal "$1"
  expect_exit 4 building.json deal.json --find
  expect_lines 1 '^No block of up to 6 adjoining suites would do.$'
}

# expect_space AREA BLOCKS
expect_space() {
  write_deal "$1"
  expect_exit 0 building.json deal.json --find
  expect_blocks "$2"
}

# The searches all look alike, so a failure says which building it was.
trap 'test $? = 0 || echo "The building was: $layout"' EXIT

layout='a whole floor between two rows of 30 suites'
awk 'BEGIN {
  printf "{\"businesses\": [\"law\"], \"leases\": {}, \"clauses\": {}, \"suites\": {"
  printf "\"500\": {\"floor\": 5, \"area\": 30000}"
  for (floor = 4; floor <= 6; floor += 2)
    for (n = floor * 100 + 1; n <= floor * 100 + 30; n++)
      printf ", \"%d\": {\"floor\": %d, \"area\": 1000, \"adjoins\": [\"500\"%s]}\n",
        n, floor, n % 100 == 30 ? "" : ", \"" n + 1 "\""
  print "}}"
}' > building.json
expect_nothing 40000
expect_nothing 35001
expect_space 32000 1770

# Makes a building of this many suites of 1,000 sq ft, which all adjoin each other.
all_adjoining() {
  layout="$1 suites that all adjoin"
  awk -v count="$1" 'BEGIN {
    printf "{\"businesses\": [\"law\"], \"leases\": {}, \"clauses\": {}, \"suites\": {"
    for (n = 0; n < count; n++) {
      printf "%s\"%d\": {\"floor\": 1, \"area\": 1000, \"adjoins\": [", n ? "," : "", n
      for (other = 0; other < n; other++) printf "%s\"%d\"", other ? "," : "", other
      print "]}"
    }
    print "}}"
  }' > building.json
}

all_adjoining 50
expect_nothing 7000
all_adjoining 6
expect_space 6000 1

# Draws a building of this many suites, with areas of all sizes, in which this many are hubs that
# each adjoin about half of the others. Some of the largest suites are leased, and an exclusive bars
# the deal from this share of the others. Each lease has a first offer on the whole building. It
# prints how much the six largest suites that are left have together.
draw() {
  awk -v seed="$1" -v count="$2" -v hubs="$3" -v barred="$4" 'BEGIN {
    srand(seed)
    file = "building.json"
    term = "\"term\": {\"from\": \"2020-01-01\", \"through\": \"2027-04-01\"}"
    printf "{\"businesses\": [\"law\"], \"suites\": {" > file
    for (n = 0; n < count; n++) {
      area = 500 + int(rand() ^ 4 * 30000)
      printf "%s\"%d\": {\"floor\": 1, \"area\": %d, \"adjoins\": [\"%d\"", n ? "," : "", n, area, n / 2 > file
      for (hub = count - hubs; hub < count; hub++)
        if (hub > n && rand() < 0.5) printf ",\"%d\"", hub > file
      print "]}" > file

      if (area > 5000 && rand() < 0.5) {
        leases = leases sprintf(",\"L%d\": {\"tenant\": \"T%d\", \"suites\": [\"%d\"], \"signed\": \"2019-01-01\", %s}\n", n, n, n, term)
        clauses = clauses sprintf(",\"F%d\": {\"lease\": \"L%d\", \"right\": \"first_offer\", \"space\": \"building\"}\n", n, n)
        lease = n
      } else if (area > 5000 && leases != "" && rand() < barred) {
        clauses = clauses sprintf(",\"E%d\": {\"lease\": \"L%d\", \"right\": \"exclusive\", \"space\": {\"suites\": [\"%d\"]}, \"businesses\": [\"law\"]}\n", n, lease, n)
      } else {
        print area
      }
    }
    printf "}, \"leases\": {%s}, \"clauses\": {%s}}\n", substr(leases, 2), substr(clauses, 2) > file
  }' | sort -rn | awk 'NR <= 6 { sum += $1 } END { print sum }'
}

for seed in 1 2 3 4 5; do
  for shape in '60 60 0' '60 60 0.7' '200 3 0.7' '500 500 0' '3000 40 0'; do
    layout="draw $seed $shape"
    most=$($layout)
    expect_nothing $((most + 1))
  done
done
