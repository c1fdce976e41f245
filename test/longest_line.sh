#!/bin/sh
# Tries the longest chunk that a reader takes, and one that's a byte longer.
# It needs a few GB of memory.
set -eu
. "$(dirname "$0")/helpers.sh"

echo '{"":{"ready":1}}' > plan

# Prints a result whose second chunk has $1 bytes.
result() {
  frame='{"at":1,"id":1,"value":""}'
  printf '"'
  head -c $(($1 - ${#frame})) /dev/zero | tr '\0' x
  echo '"'
}

encode() { result "$1" | "$PROGRAM" encode - plan; }

longest=1073741823
[ "$(encode $longest | "$PROGRAM" assemble | cksum)" = "$(result $longest | cksum)" ] ||
  fail "the longest chunk didn't come back"

printed=$({ encode $((longest + 1)) || echo "exit code $?" >&2; } 2> err | wc -c)
[ "$printed" -eq 0 ] || fail "encode printed $printed bytes of a stream that can't be read back"
grep -q 'chunk for #1' err && grep -qx 'exit code 1' err ||
  fail "expected a refusal, but got: $(cat err)"
