# Helpers for the scripts that check pictures in Chromium. Without it, those are skipped.

skip() {
  echo "$1" > "$SKIP_FILE"
  exit 0
}

command -v chromium > /dev/null || skip 'it needs Chromium'

# Loads a page with the $2 pictures in the file $1, browser.js and the JavaScript on standard input.
# It fails unless that finishes and finds no fault.
check_in_browser() {
  {
    echo '<!doctype html><meta charset="utf-8"><body>'
    cat "$1"
    echo '<script>'
    cat "$(dirname "$0")/browser.js" -
    echo '</script>'
  } > page.html

  # The page is the one that was just written, and Chromium's own sandbox doesn't start as root.
  timeout 120 chromium --headless --no-sandbox --disable-gpu --user-data-dir=profile \
    --dump-dom page.html > measured 2> errors || { cat errors; exit 1; }
  grep -qx "$2 pictures, 0 faults" measured || { head -n 20 measured; exit 1; }
}
