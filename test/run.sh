#!/bin/sh
# Tests the output and exit codes of the built command.
. "$(dirname "$0")/helpers.sh"

cat > building.json <<'END'
{
  "businesses": ["law"],
  "suites": {"301": {"floor": 3, "area": 2000}},
  "leases": {},
  "clauses": {}
}
END
write_deal 2000 301
expect_exit 0 building.json deal.json
expect_text out 'CLEAR: deal D-1 for Dunn (law), suite 301'

write_deal 2001 301
expect_exit 4 building.json deal.json --json
expect_text out '"verdict": "blocked"'

# These are the commands in README.md.
examples=$(dirname "$0")/../examples
expect_exit 3 "$examples/building.json" "$examples/deal.json"
diff "$examples/report.txt" out
expect_exit 0 "$examples/turned_down.json" "$examples/deal.json"
diff "$examples/cleared.txt" out
expect_exit 0 "$examples/building.json" "$examples/deal.json" --find
diff "$examples/space.txt" out

expect_exit 2 building.json missing
expect_text err 'no such file or folder'

expect_exit 0 --help
expect_text out usage
