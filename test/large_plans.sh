#!/bin/sh
# Runs long chains of queries and wide stars through the built program. Each takes a few seconds at
# most.
set -eu
. "$(dirname "$0")/helpers.sh"

run() { timeout 30 "$PROGRAM" "$@" || fail "$* failed, or was too slow"; }

# Prints a plan with a chain of 100,000 queries, the last one first. $1 is the rest of q0.
chain() {
  awk -v rest="$1" 'BEGIN {
    printf "{\"\":{\"query\":\"q99999\"},\"queries\":{"
    for (i = 99999; i > 0; i--) printf "\"q%d\":{\"after\":[\"q%d\"],\"takes\":1},", i, i - 1
    printf "\"q0\":{\"takes\":1%s}}}\n", rest
  }'
}

echo 1 > result
chain '' > plan
run explain result plan > out
awk 'BEGIN {
  printf "whole response: usable at 100000 ms\n  "
  for (i = 0; i < 100000; i++) printf "q%d %d-%d > ", i, i, i + 1
  print "whole response"
}' | cmp - out

chain ',"error":"down"' > plan
expect_exit 4 timeout 30 "$PROGRAM" explain result plan
[ "$(grep -o skipped out | wc -l)" -eq 99999 ]

chain ',"deadline":0' > plan
expect_exit 4 timeout 30 "$PROGRAM" explain result plan
grep -qx 'whole response: replaced at 0 ms: deadline passed' out
[ "$(grep -o skipped out | wc -l)" -eq 99999 ]

chain ',"after":["q99999"]' > plan
expect_exit 1 timeout 30 "$PROGRAM" explain result plan
[ ! -s out ]
grep -q 'waits for itself' err

# One query that waits for 100,000 others.
awk 'BEGIN {
  printf "{\"\":{\"query\":\"all\"},\"queries\":{\"all\":{\"takes\":1,\"after\":["
  for (i = 0; i < 100000; i++) printf "%s\"q%d\"", i ? "," : "", i
  printf "]}"
  for (i = 0; i < 100000; i++) printf ",\"q%d\":{\"takes\":%d}", i, i % 10
  print "}}"
}' > plan
run explain result plan > out
grep -qx '  q9 0-9 > all 9-10 > whole response' out

# A star over 300,000 items, half of which have an entry of their own too.
items="[$(repeat '{"likes":1},' 299999){\"likes\":1}]"
echo "{\"feed\":$items}" > result
queries='"queries":{"likes":{"takes":60}}'
awk -v queries="$queries" 'BEGIN {
  printf "{%s,\"/feed/*/likes\":{\"query\":\"likes\"}", queries
  for (i = 1; i < 300000; i += 2) printf ",\"/feed/%d/likes\":{\"ready\":1}", i
  print "}"
}' > plan
awk 'BEGIN {
  printf "{\"\":{}"
  for (i = 0; i < 300000; i++) printf ",\"/feed/%d/likes\":{\"ready\":%d}", i, 60 + i % 2
  print "}"
}' > plain
run encode result plan > stream
run encode result plain > expected
cmp expected stream
run explain result plan > out
[ "$(grep -cx '  likes 0-60 > /feed/1/likes and 149999 more' out)" -eq 2 ]

# The same items at the greatest depth, behind a star at every level.
echo "$(repeat '[' 998)$items$(repeat ']' 998)" > result
echo "{$queries,\"$(repeat '/*' 999)/likes\":{\"query\":\"likes\"}}" > plan
run explain result plan > out
[ "$(grep -cxF "  likes 0-60 > $(repeat /0 999)/likes and 299999 more" out)" -eq 2 ]

# A million stars are stopped by an empty list at the greatest depth, and refused if it has an item.
echo "{\"$(repeat '/*' 1000000)\":{\"ready\":5}}" > plan
echo '{}' > plain
echo "$(repeat '[' 1000)$(repeat ']' 1000)" > result
run encode result plan > stream
run encode result plain > expected
cmp expected stream
echo "$(repeat '[' 1000)1$(repeat ']' 1000)" > result
expect_exit 1 timeout 30 "$PROGRAM" explain result plan
[ ! -s out ]

# 100,000 entries behind a star that meets 300,000 empty lists.
echo "{\"feed\":[$(repeat '[],' 299999)[]]}" > result
awk 'BEGIN {
  printf "{\"\":{}"
  for (i = 0; i < 100000; i++) printf ",\"/feed/*/*/f%d\":{\"ready\":1}", i
  print "}"
}' > plan
run encode result plan > stream
run encode result plain > expected
cmp expected stream
