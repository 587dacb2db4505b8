#!/bin/sh
# The built server refuses a short word, and with a good one it draws the form for joining without
# giving the word away. Scenes can't see a page that the server has drawn.
set -e
if JOIN_WORD=pickles timeout 20 "$PROGRAM" 2>refusal.txt; then exit 1; fi
grep -q "JOIN_WORD: must have at least 12 characters" refusal.txt

JOIN_WORD=back-seat-pickles timeout 60 "$PROGRAM" &
trap 'kill $! && wait' EXIT
python3 - <<'END'
import os, time, urllib.request

browser = urllib.request.build_opener(urllib.request.ProxyHandler({}))
for _ in range(300):
    try:
        page = browser.open(os.environ["URL"], timeout=5).read().decode()
        break
    except OSError:
        time.sleep(0.1)
assert "Get a bus pass" in page and "pickles" not in page
END
