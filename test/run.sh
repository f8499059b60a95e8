#!/bin/sh
# Tests the output and exit codes of the built program, $PROGRAM. It runs in an empty folder.
set -e

# Runs a command, saves what it prints in the files out and err, and checks its exit code.
expect_exit() {
  expected_code=$1
  shift
  code=0
  "$@" > out 2> err || code=$?
  if [ "$code" != "$expected_code" ]; then
    echo "$*: expected exit code $expected_code, but got $code: $(cat err)"
    exit 1
  fi
}

expect_text() {
  grep -qF -- "$2" "$1" || { echo "expected '$2' in $1, but got: $(cat "$1")"; exit 1; }
}

cat > plan <<'END'
section "Quay" 900m a : b
feed a b
section "Weir" 400m a : b
END
expect_exit 0 "$PROGRAM" plan -o saved
expect_text saved Weir

# Runs $command with a file that holds $1 as its output, and checks that it's replaced.
expect_replaced() {
  printf %s "$1" > redirected
  OUT=redirected expect_exit 0 bash -c "$command"
  cmp saved redirected
}

# Runs $command with the output $1, and checks that it's refused with $2 and left alone.
expect_kept() {
  cp "$1" kept
  OUT=$1 expect_exit 2 bash -c "$command"
  expect_text err "$2"
  cmp "$1" kept
}

# The comments make the plan too large for bash to pass a here-string through a pipe.
seq 20000 | sed 's/^/# /' >> plan
ln -s plan link
ln plan twin
ln -s /dev/stdin input
cp plan copy
echo Notes > notes
mkfifo fifo

# If the command names the plan's file, the output replaces anything but that.
for command in '"$PROGRAM" plan -o $OUT' '"$PROGRAM" link -o $OUT' '"$PROGRAM" plan -o $OUT < plan'; do
  for earlier in '' Notes "$(cat saved)"; do expect_replaced "$earlier"; done
  for output in plan link twin; do expect_kept $output 'would overwrite the plan'; done
done

# However else the plan gets to the program, the output only replaces an earlier one.
while read -r command <&3; do
  for earlier in '' "$(cat saved)" "$("$PROGRAM" plan --report)"; do expect_replaced "$earlier"; done
  for output in plan link twin notes; do expect_kept $output "won't overwrite"; done
  rm redirected
  OUT=redirected expect_exit 0 bash -c "$command"
  OUT=/dev/null expect_exit 0 bash -c "$command"

  # Standard output is added to, and not replaced.
  OUT=/dev/stdout expect_exit 0 bash -c "echo Notes; $command"
  cat notes saved | cmp - out
  OUT=/dev/stdout expect_exit 2 bash -c "exec >> plan; $command"
  cmp plan copy
done 3<<'END'
"$PROGRAM" - -o $OUT < plan
"$PROGRAM" - -o $OUT <> plan
"$PROGRAM" - -o $OUT < copy
"$PROGRAM" - -o $OUT <<< "$(cat plan)"
"$PROGRAM" /dev/stdin -o $OUT < plan
"$PROGRAM" /dev/stdin -o $OUT <> copy
"$PROGRAM" /dev/stdin -o $OUT <<< "$(cat plan)"
"$PROGRAM" /dev/fd/0 -o $OUT < copy
"$PROGRAM" input -o $OUT < copy
"$PROGRAM" /dev/fd/4 -o $OUT 4<<< "$(cat plan)"
"$PROGRAM" <(cat plan) -o $OUT
cat plan | "$PROGRAM" - -o $OUT
cat plan | "$PROGRAM" /dev/stdin -o $OUT
sed 's/$/ # edited/' plan | "$PROGRAM" - -o $OUT
timeout 10 sh -c 'cat plan > fifo' & "$PROGRAM" fifo -o $OUT; code=$?; wait; exit $code
END

# Bash passes a here-string this large in a temporary file, and not through a pipe.
for at in $(seq 3000); do printf 'section "S%s" 500m a : b\nfeed a b\n' $at; done > large
echo 'section "End" 500m a : b' >> large
cp large kept
expect_exit 2 bash -c '"$PROGRAM" - -o large <<< "$(cat large)"'
cmp large kept

printf 'section "Caf\351" 500m a\n' | tee latin > kept
expect_exit 2 sh -c 'iconv -f latin1 -t utf8 latin | "$PROGRAM" - -o latin'
cmp latin kept

sed 's/feed a b/feed a b to b a/' plan > crossed
expect_exit 1 "$PROGRAM" crossed
expect_text err 'without a bridge'

expect_exit 2 "$PROGRAM" missing
expect_text err 'no such file or folder'

expect_exit 0 "$PROGRAM" --help
expect_text out usage
