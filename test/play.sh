#!/bin/sh
# Starts the built server, opens its first screen in Chromium, and saves a picture in tmp/frames.png.
# It fails on a 500, or if the page is blank, or logs or throws an error.
# It's skipped if Chromium doesn't start. To have it fail instead, as in CI, remove --skip-without-chromium.
cd "$(dirname "$0")/.." || exit

# Chromium's helpers outlive it for a moment, and if one writes to its profile while that's being
# removed, the run fails. So the profile is made a link, whose target stet removes with this script's folder.
if REAL_CHROME=$(command -v "${CHROME:-${CHROME_PATH:-chromium}}"); then
  CHROME=$(mktemp) || exit
  cat >"$CHROME" <<'END'
#!/bin/sh
for argument; do
  case $argument in --user-data-dir=*)
    profile=${argument#*=}
    mv "$profile" "$profile.target" && ln -s "$profile.target" "$profile"
  esac
done
exec "$REAL_CHROME" "$@"
END
  chmod +x "$CHROME" || exit
  export CHROME REAL_CHROME
fi

exec node "$STET_ROOT/web/browser/screenshots.mjs" --skip-without-chromium "$PROGRAM" tmp/frames.png
