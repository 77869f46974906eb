#!/bin/sh
# Starts the built server, opens its first screen in Chromium, and saves a picture in tmp/frames.png.
# It fails on a 500, or if the page is blank, or logs or throws an error.
# It's skipped if Chromium doesn't start. To have it fail instead, as in CI, remove --skip-without-chromium.
cd "$(dirname "$0")/.." || exit

# The tool sometimes fails to remove Chromium's profile when it's done. A run whose only failure is
# that one says nothing about the app, so it's made again. Passing still takes a run that's clean.
cleanup='ENOTEMPTY: directory not empty, rmdir .*/browser-'
for _ in 1 2 3 4 5 6; do
  output=$(node "$STET_ROOT/web/browser/screenshots.mjs" --skip-without-chromium "$PROGRAM" tmp/frames.png 2>&1)
  status=$?
  printf '%s\n' "$output"
  failures=$(printf '%s\n' "$output" | grep FAILED)
  if [ "$status" -ne 2 ] || printf '%s\n' "$failures" | grep -qv "$cleanup"; then break; fi
done
exit "$status"
