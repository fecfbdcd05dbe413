#!/bin/sh
# Starts the built server, opens its first screen in Chromium, and saves a picture in tmp/frames.png.
# It fails on a 500, or if the page is blank, or logs or throws an error.
# It's skipped if Chromium doesn't start. To have it fail instead, as in CI, remove --skip-without-chromium.

# screenshots.mjs kills Chromium, and at once removes the profile that it named. On a busy machine, Chromium's
# helper processes are still writing there, and the removal fails. So start Chromium with a profile of our own.
CHROMIUM=${CHROME:-${CHROME_PATH:-$(command -v chromium || command -v google-chrome)}}
if [ -n "$CHROMIUM" ]; then
    export CHROMIUM CHROME="$PWD/start_chromium"
    cat > "$CHROME" <<'END'
#!/bin/sh
for flag; do
    shift
    case $flag in --user-data-dir=*) flag="--user-data-dir=$(dirname "$0")/profile" ;; esac
    set -- "$@" "$flag"
done
exec "$CHROMIUM" "$@"
END
    chmod +x "$CHROME"
fi

cd "$(dirname "$0")/.." || exit
exec node "$STET_ROOT/web/browser/screenshots.mjs" --skip-without-chromium "$PROGRAM" tmp/frames.png
