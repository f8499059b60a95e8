#!/bin/sh
# Tests the output and exit codes of the built program, $PROGRAM. It runs in an empty folder.
set -e

# Runs a command, saves what it prints in the files out and err, and checks its exit code.
expect_exit() {
  expected_code=$1
  shift
  code=0
  "$@" > out 2> err || code=$?
  if [ "$code" != "$expected_code" ]; then
    echo "$*: expected exit code $expected_code, but got $code: $(cat err)"
    exit 1
  fi
}

expect_text() {
  grep -qF -- "$2" "$1" || { echo "expected '$2' in $1, but got: $(cat "$1")"; exit 1; }
}

cat > plan <<'END'
section "Quay" 900m a : b
feed a b
section "Weir" 400m a : b
END
expect_exit 0 "$PROGRAM" plan -o saved
expect_text saved Weir

# However the plan gets to the program, the output replaces an earlier one, and never the plan.
cp plan original
ln -s plan link
ln plan twin
mkfifo fifo
while read -r command <&3; do
  for earlier in '' 'Notes'; do
    echo "$earlier" > redirected
    OUT=redirected expect_exit 0 sh -c "$command"
    cmp saved redirected
  done

  OUT=redirected expect_exit 0 sh -c "$command"
  for output in plan link twin; do
    OUT=$output expect_exit 2 sh -c "$command"
    expect_text err 'would overwrite'
    cmp $output original
  done
done 3<<'END'
"$PROGRAM" plan -o $OUT
"$PROGRAM" - -o $OUT < plan
"$PROGRAM" - -o $OUT <> plan
"$PROGRAM" /dev/stdin -o $OUT < plan
cat plan | "$PROGRAM" - -o $OUT
cat plan | "$PROGRAM" /dev/stdin -o $OUT
sed 's/$/ # edited/' plan | "$PROGRAM" - -o $OUT
timeout 10 sh -c 'cat plan > fifo' & "$PROGRAM" fifo -o $OUT; code=$?; wait; exit $code
END

# Bash passes a here-string this large in a temporary file, and not through a pipe.
for at in $(seq 3000); do printf 'section "S%s" 500m a : b\nfeed a b\n' $at; done > large
echo 'section "End" 500m a : b' >> large
cp large kept
expect_exit 2 bash -c '"$PROGRAM" - -o large <<< "$(cat large)"'
cmp large kept

printf 'section "Caf\351" 500m a\n' | tee latin > kept
expect_exit 2 sh -c 'iconv -f latin1 -t utf8 latin | "$PROGRAM" - -o latin'
cmp latin kept

sed 's/feed a b/feed a b to b a/' plan > crossed
expect_exit 1 "$PROGRAM" crossed
expect_text err 'without a bridge'

expect_exit 2 "$PROGRAM" missing
expect_text err 'no such file or folder'

expect_exit 0 "$PROGRAM" --help
expect_text out usage
