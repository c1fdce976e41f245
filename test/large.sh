#!/bin/sh
# Runs a wide result, and the deepest inputs that are allowed, through the built program.
set -eu
. "$(dirname "$0")/helpers.sh"

# Checks that the files result and plan come back exactly, and that the report has $1 sections.
round_trip() {
  "$PROGRAM" encode result plan > stream
  "$PROGRAM" assemble stream > assembled
  cmp result assembled
  "$PROGRAM" report stream > report
  [ "$(grep -c 'usable at' report)" = "$1" ]
}

# 200,000 streamed items, each a section, whose slow parts arrive in reverse order.
awk 'BEGIN {
  printf "["
  for (i = 0; i < 200000; i++) printf "%s{\"likes\":%d.0}", i ? "," : "", i
  print "]"
}' > result
awk 'BEGIN {
  printf "{\"\":{\"stream\":true}"
  for (i = 0; i < 200000; i++) printf ",\"/%d/likes\":{\"ready\":%d}", i, 200000 - i
  print "}"
}' > plan
round_trip 200001

# 1,000 levels, each of them a late, streamed section.
echo "$(repeat '[' 1000)$(repeat ']' 1000)" > result
awk 'BEGIN {
  printf "{\"\":{}"
  for (i = 1; i < 1000; i++) {
    pointer = pointer "/0"
    printf ",\"%s\":{\"ready\":%d,\"stream\":true,\"section\":\"optional\"}", pointer, i
  }
  print "}"
}' > plan
round_trip 1000
echo "[$(cat result)]" > deeper
expect_exit 1 "$PROGRAM" encode deeper plan
grep -Eq 'deep|nest' err

# A stream with 5,000 levels in one chunk, and one with a chunk for each level.
echo "$(repeat '[' 5000)$(repeat ']' 5000)" > result
echo "{\"at\":0,\"id\":0,\"value\":$(cat result)}" > whole
awk 'BEGIN {
  print "{\"at\":0,\"id\":0,\"value\":{\"$list\":1}}"
  for (i = 1; i < 5000; i++) printf "{\"at\":%d,\"id\":%d,\"add\":{\"$list\":%d}}\n", i, i, i + 1
  for (i = 1; i <= 5000; i++) printf "{\"at\":5000,\"id\":%d,\"end\":true}\n", i
}' > chain
for stream in whole chain; do
  "$PROGRAM" assemble "$stream" > assembled
  cmp result assembled
  [ "$("$PROGRAM" assemble "$stream" --pretty | tr -d ' \n')" = "$(cat result)" ]
  "$PROGRAM" report "$stream" > report
done
echo "{\"at\":0,\"id\":0,\"value\":[$(cat result)]}" > deeper
expect_exit 1 "$PROGRAM" assemble deeper
grep -Eq 'deep|nest' err

# A part's pointer takes time for its length, and not for its length times its depth. Here 40 parts
# have pointers of 5 MB each, which takes about a second.
name=$(repeat x 1000)
parts=$(awk 'BEGIN { for (i = 1; i <= 40; i++) printf "{\"$optional\":{\"$wait\":%d}},", i }')
{
  echo "{\"at\":0,\"id\":0,\"value\":$(repeat "{\"$name\":" 4990)[${parts}0]$(repeat '}' 4990)}"
  awk 'BEGIN { for (i = 1; i <= 40; i++) printf "{\"at\":1,\"id\":%d,\"error\":\"down\"}\n", i }'
} > long_pointers

# Checks that the command $1 prints $2 whole pointers in time.
expect_pointers() {
  expect_exit 0 timeout 20 "$PROGRAM" "$1" long_pointers
  [ "$(tr -cd / < out | wc -c)" -eq $(($2 * 4991)) ]
}

expect_pointers assemble 40
expect_pointers report 80

# 2,000 nested sections around 20,000 parts, of which one fails and the rest never come.
parts=$(awk 'BEGIN { for (i = 1; i <= 20000; i++) printf "{\"$wait\":%d},", i }')
{
  echo "{\"at\":0,\"id\":0,\"value\":$(repeat '{"a":{"$section":' 2000)[${parts}0]$(repeat '}}' 2000)}"
  echo '{"at":1,"id":1,"error":"down"}'
} > nested
expect_exit 4 timeout 20 "$PROGRAM" report nested
[ "$(grep -c 'replaced at 1 ms' out)" = 2001 ]
