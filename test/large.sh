#!/bin/sh
# Checks a deal in a tower far larger than any real one: 100 floors of 30 suites, with 1,500 leases,
# 4,500 clauses and 1,500 waivers. Most vacant suites pass, so the search for others can't stop early.
. "$(dirname "$0")/helpers.sh"

awk -v deal_term="$deal_term" 'BEGIN {
  term = "\"term\": {\"from\": \"2020-01-01\", \"through\": \"2035-12-31\"}"
  printf "{\"businesses\": [\"law\", \"dental\"], \"suites\": {"
  for (n = 0; n < 3000; n++) {
    adjoins = n % 30 == 29 ? "" : "\"" n + 1 "\""
    printf "%s\"%d\": {\"floor\": %d, \"area\": 1000, \"adjoins\": [%s]}\n", n ? "," : "", n, n / 30, adjoins
  }

  # The lower half of the tower is leased, and each lease has three clauses.
  printf "}, \"leases\": {"
  for (n = 0; n < 1500; n++)
    printf "%s\"L%d\": {\"tenant\": \"T%d\", \"suites\": [\"%d\"], \"signed\": \"%d-01-01\", %s}\n",
      n ? "," : "", n, n, n, 2019 - n % 20, term
  printf "}, \"clauses\": {"
  for (n = 0; n < 1500; n++) {
    printf "%s\"E%d\": {\"lease\": \"L%d\", \"right\": \"exclusive\", \"space\": \"same_floor\", \"businesses\": [\"law\"]}\n", n ? "," : "", n, n
    printf ",\"A%d\": {\"lease\": \"L%d\", \"right\": \"first_offer\", \"space\": \"adjoining\"}\n", n, n
    printf ",\"R%d\": {\"lease\": \"L%d\", \"right\": \"first_refusal\", \"space\": {\"floors\": [99]}}\n", n, n
  }

  # Every other holder has turned down suite 2999 for this deal, and the rest did for an earlier one.
  printf "}, \"waivers\": {"
  for (n = 0; n < 1500; n++)
    printf "%s\"W%d\": {\"clause\": \"R%d\", \"holder\": \"T%d\", \"right\": \"first_refusal\", \"tenant\": \"Dunn\", \"suites\": [\"2999\"], \"deal\": \"D-%d\", \"businesses\": [\"law\"], %s}\n",
      n ? "," : "", n, n, n, n % 2, deal_term
  print "}}"
}' > building.json

write_deal 1000 2999
expect_exit 3 building.json deal.json
expect_lines 750 'right of first refusal'
expect_lines 750 '(waiver W'
expect_lines 1470 ' sq ft$'
grep -q '^  1\. T18: ' out
sed -n 's/^ *granted \([0-9-]*\).*/\1/p' out | sort -c

# Now the same offers are five tenants'. Each has rights from two years that are ten apart, with the
# other tenants' between them, so each gets two numbers.
sed 's/"T[0-9]*\([0-9]\)"/"T\1"/' building.json > few.json
expect_exit 3 few.json deal.json
test "$(sed -n 's/^  \([0-9]*\. T[0-9]\): .*/\1/p' out | tr '\n' ' ')" = \
  '1. T8 2. T6 3. T4 4. T2 5. T0 6. T8 7. T6 8. T4 9. T2 10. T0 '
expect_lines 740 '^     and right of first refusal'
expect_lines 0 'confirm their order'
sed -n 's/^ *granted \([0-9-]*\).*/\1/p' out | sort -c
