#!/bin/sh
# Searches a tower of 100 floors of 30 suites, with 1,200 clauses. Each suite adjoins those beside,
# above and below it. The vacant third is all together at the top, which makes the most blocks.
. "$(dirname "$0")/helpers.sh"

awk 'BEGIN {
  term = "\"term\": {\"from\": \"2020-01-01\", \"through\": \"2035-12-31\"}"
  printf "{\"businesses\": [\"law\"], \"suites\": {"
  for (n = 0; n < 3000; n++) {
    beside = n % 30 == 29 ? "" : "\"" n + 1 "\""
    above = n >= 2970 ? "" : "\"" n + 30 "\""
    printf "%s\"%d\": {\"floor\": %d, \"area\": 1000, \"adjoins\": [%s%s%s]}\n",
      n ? "," : "", n, n / 30, beside, beside != "" && above != "" ? ", " : "", above
  }

  printf "}, \"leases\": {"
  for (n = 0; n < 1980; n++)
    printf "%s\"L%d\": {\"tenant\": \"T%d\", \"suites\": [\"%d\"], \"signed\": \"%d-01-01\", %s}\n",
      n ? "," : "", n, n, n, 2019 - n % 20, term

  # Every floor but the top one has two rights on it. The other clauses are about leased floors.
  printf "}, \"clauses\": {"
  for (n = 0; n < 1200; n++)
    printf "%s\"C%d\": {\"lease\": \"L%d\", \"right\": \"%s\", \"space\": %s}\n", n ? "," : "", n, n,
      n % 2 ? "consent" : "first_offer", n < 198 ? "{\"floors\": [" int(n / 2) "]}" : "\"same_floor\""
  print "}}"
}' > building.json

cpu_seconds=10
write_deal 1000
expect_exit 0 building.json deal.json --find
expect_blocks 1020

# There are 216 shapes of six squares. Those of each width and height fit in the 30 by 34 vacant
# suites in (31 - width) * (35 - height) places, which comes to this many.
blocks=189464
write_deal 6000
expect_exit 0 building.json deal.json --find
expect_blocks $blocks
expect_lines 25 '^[0-9]*\. CLEAR'
grep -q '^1\. CLEAR: suites 2970, 2971, 2972, 2973, 2974, 2975, floor 99, 6,000 sq ft$' out

expect_exit 0 building.json deal.json --find --json
expect_lines $blocks '"verdict"'
