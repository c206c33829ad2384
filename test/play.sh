#!/bin/sh
# Starts the built server, opens its first screen in Chromium, and saves a picture in tmp/frames.png.
# It fails on a 500, or if the page is blank, or logs or throws an error.
# It's skipped if Chromium doesn't start. To have it fail instead, as in CI, remove --skip-without-chromium.
cd "$(dirname "$0")/.." || exit

# A full Chromium can still be writing to its profile when screenshots.mjs removes that, which then
# fails with ENOTEMPTY. So it's given a profile somewhere else, which is removed a little later.
if REAL_CHROME=$(command -v "${CHROME:-chromium}"); then
  folder=$(mktemp -d) || exit
  trap 'sleep 1; rm -rf "$folder"' EXIT
  export REAL_CHROME CHROME_PROFILE="$folder/profile" CHROME="$folder/chromium"
  cat >"$CHROME" <<'END'
#!/bin/sh
for flag; do
  shift
  case $flag in --user-data-dir=*) flag=--user-data-dir=$CHROME_PROFILE ;; esac
  set -- "$@" "$flag"
done
exec "$REAL_CHROME" "$@"
END
  chmod +x "$CHROME"
fi

node "$STET_ROOT/web/browser/screenshots.mjs" --skip-without-chromium "$PROGRAM" tmp/frames.png
