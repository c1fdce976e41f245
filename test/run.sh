#!/bin/sh
# Tests the output and exit codes of the built program, $PROGRAM. It runs in an empty folder.
set -eu
. "$(dirname "$0")/helpers.sh"

cat > stream <<'END'
{"at":0,"id":0,"value":[{"$wait":1}]}
{"at":5,"id":1,"value":1.50}
END
expect_exit 0 "$PROGRAM" assemble stream
expect_text out '[1.50]'

expect_exit 2 "$PROGRAM" assemble missing
expect_text err 'no such file or folder'

if [ -w /dev/full ]; then
  expect_exit 2 sh -c '"$PROGRAM" assemble stream > /dev/full'
  expect_text err 'standard output'
fi

expect_exit 0 "$PROGRAM" --help
expect_text out usage
