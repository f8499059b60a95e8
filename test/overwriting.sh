#!/bin/sh
# Tests which files -o replaces, for each way of handing a plan to the built program.
set -e

. "$(dirname "$0")/expect.sh"

# In these helpers, $1 is a command for bash, which saves its output to $OUT.

# Runs it on a file that holds $2, and checks that this is replaced by the picture in `saved`.
expect_replaced() {
  printf %s "$2" > redirected
  OUT=redirected expect_exit 0 bash -c "$1"
  cmp saved redirected
}

# Runs it on the file $2, and checks that it's refused with the message $3 and leaves the file alone.
expect_kept() {
  cp "$2" kept
  OUT=$2 expect_exit 2 bash -c "$1"
  expect_text err "$3"
  cmp "$2" kept
}

cat > plan <<'END'
section "Quay" 900m a : b
feed a b
section "Weir" 400m a : b
END
expect_exit 0 "$PROGRAM" plan -o saved

# The comments make the plan too large for bash to pass a here-string through a pipe.
seq 20000 | sed 's/^/# /' >> plan
ln -s plan link
ln plan twin
ln -s /dev/stdin input
cp plan copy
echo Notes > notes
mkfifo fifo

# If the command names the plan's file, the output replaces anything but that.
for command in '"$PROGRAM" plan -o $OUT' '"$PROGRAM" link -o $OUT' '"$PROGRAM" plan -o $OUT < plan'; do
  for earlier in '' Notes "$(cat saved)"; do expect_replaced "$command" "$earlier"; done
  for output in plan link twin; do expect_kept "$command" $output 'would overwrite the plan'; done
done

# However else the plan gets to the program, the output only replaces an earlier one.
while read -r command <&3; do
  for earlier in '' "$(cat saved)" "$("$PROGRAM" plan --report)"; do
    expect_replaced "$command" "$earlier"
  done
  for output in plan link twin notes; do expect_kept "$command" $output "won't overwrite"; done
  rm redirected
  OUT=redirected expect_exit 0 bash -c "$command"
  OUT=/dev/null expect_exit 0 bash -c "$command"

  # Standard output is added to, and not replaced.
  OUT=/dev/stdout expect_exit 0 bash -c "echo Notes; $command"
  cat notes saved | cmp - out
  OUT=/dev/stdout expect_exit 2 bash -c "exec >> plan; $command"
  cmp plan copy
done 3<<'END'
"$PROGRAM" - -o $OUT < plan
"$PROGRAM" - -o $OUT <> plan
"$PROGRAM" - -o $OUT < copy
"$PROGRAM" - -o $OUT <<< "$(cat plan)"
"$PROGRAM" /dev/stdin -o $OUT < plan
"$PROGRAM" /dev/stdin -o $OUT <> copy
"$PROGRAM" /dev/stdin -o $OUT <<< "$(cat plan)"
"$PROGRAM" /dev/fd/0 -o $OUT < copy
"$PROGRAM" input -o $OUT < copy
"$PROGRAM" /dev/fd/4 -o $OUT 4<<< "$(cat plan)"
"$PROGRAM" <(cat plan) -o $OUT
cat plan | "$PROGRAM" - -o $OUT
cat plan | "$PROGRAM" /dev/stdin -o $OUT
sed 's/$/ # edited/' plan | "$PROGRAM" - -o $OUT
timeout 10 sh -c 'cat plan > fifo' & "$PROGRAM" fifo -o $OUT; code=$?; wait; exit $code
END

# Bash passes a here-string this large in a temporary file, and not through a pipe.
for at in $(seq 3000); do printf 'section "S%s" 500m a : b\nfeed a b\n' $at; done > large
echo 'section "End" 500m a : b' >> large
expect_kept '"$PROGRAM" - -o $OUT <<< "$(cat large)"' large "won't overwrite"

# This file isn't a valid plan until the pipe has repaired it.
printf 'section "Caf\351" 500m a\n' > latin
expect_kept 'iconv -f latin1 -t utf8 latin | "$PROGRAM" - -o $OUT' latin "won't overwrite"
