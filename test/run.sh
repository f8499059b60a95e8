#!/bin/sh
# Tests the output and exit codes of the built program, $PROGRAM. It runs in an empty folder.
set -e

. "$(dirname "$0")/expect.sh"

cat > plan <<'END'
section "Quay" 900m a : b
feed a b
section "Weir" 400m a : b
END
expect_exit 0 "$PROGRAM" plan -o saved
expect_text saved Weir

sed 's/feed a b/feed a b to b a/' plan > crossed
expect_exit 1 "$PROGRAM" crossed
expect_text err 'without a bridge'

expect_exit 2 "$PROGRAM" missing
expect_text err 'no such file or folder'

expect_exit 0 "$PROGRAM" --help
expect_text out usage
