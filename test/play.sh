#!/bin/sh
# Starts the built server, opens its first screen in Chromium, and saves a picture in tmp/frames.png.
# It fails on a 500, or if the page is blank, or logs or throws an error.
# It's skipped if Chromium doesn't start. To have it fail instead, as in CI, remove --skip-without-chromium.

# Chromium's network process can outlive the browser, and save a file in the profile while that's
# being deleted, which fails the run with ENOTEMPTY. So keep networking in the browser's own process.
# The launcher goes in the empty folder that stet starts each script in.
if command -v chromium >/dev/null; then
  export CHROME="$PWD/launch_chromium"
  cat >"$CHROME" <<'END'
#!/bin/sh
exec chromium --enable-features=NetworkServiceInProcess2 "$@"
END
  chmod +x "$CHROME" || exit
fi

cd "$(dirname "$0")/.." || exit
exec node "$STET_ROOT/web/browser/screenshots.mjs" --skip-without-chromium "$PROGRAM" tmp/frames.png
