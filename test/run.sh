#!/bin/sh
# Tests the output and exit codes of the built program, $PROGRAM. It runs in an empty folder.
set -e

# Runs a command, saves what it prints in the files out and err, and checks its exit code.
expect_exit() {
  expected_code=$1
  shift
  code=0
  "$@" > out 2> err || code=$?
  if [ "$code" != "$expected_code" ]; then
    echo "$*: expected exit code $expected_code, but got $code: $(cat err)"
    exit 1
  fi
}

expect_text() {
  grep -qF -- "$2" "$1" || { echo "expected '$2' in $1, but got: $(cat "$1")"; exit 1; }
}

cat > plan <<'END'
section "Quay" 900m a : b
feed a b
section "Weir" 400m a : b
END
expect_exit 0 "$PROGRAM" plan -o saved
expect_text saved Weir

# Standard input can be a file or a pipe, but not the file that the output would replace.
expect_exit 0 "$PROGRAM" - -o redirected < plan
cmp saved redirected
cat plan | expect_exit 0 "$PROGRAM" - -o redirected
cmp saved redirected
cp plan original
ln -s plan link
for output in plan link; do
  expect_exit 2 "$PROGRAM" - -o $output < plan
  expect_text err 'would overwrite the plan'
  expect_exit 2 "$PROGRAM" plan -o $output
  cmp plan original
done

sed 's/feed a b/feed a b to b a/' plan > crossed
expect_exit 1 "$PROGRAM" crossed
expect_text err 'without a bridge'

expect_exit 2 "$PROGRAM" missing
expect_text err 'no such file or folder'

expect_exit 0 "$PROGRAM" --help
expect_text out usage
