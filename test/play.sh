#!/bin/sh
# Starts the built server, opens its first screen in Chromium, and saves a picture in tmp/frames.png.
# It fails on a 500, or if the page is blank, or logs or throws an error.
# It's skipped if Chromium doesn't start. To have it fail instead, as in CI, remove --skip-without-chromium.
cd "$(dirname "$0")/.." || exit

# The last line kills Chromium and at once removes its profile. Chromium's network process lives a
# moment longer and saves a file in its profile, which can fail that removal with ENOTEMPTY. So
# Chromium starts through a wrapper that swaps in another profile, in TMPDIR, which stet clears.
if REAL_CHROME=$(command -v "${CHROME:-chromium}"); then
  scratch=$(mktemp -d) || exit
  export REAL_CHROME CHROME="$scratch/chromium"
  cat >"$CHROME" <<'END'
#!/bin/sh
for arg; do
  shift
  case $arg in --user-data-dir=*) arg="--user-data-dir=$(dirname "$0")/profile" ;; esac
  set -- "$@" "$arg"
done
exec "$REAL_CHROME" "$@"
END
  chmod +x "$CHROME" || exit
fi

exec node "$STET_ROOT/web/browser/screenshots.mjs" --skip-without-chromium "$PROGRAM" tmp/frames.png
