#!/bin/sh
# Starts the built server, opens its first screen in Chromium, and saves a picture in tmp/frames.png.
# It fails on a 500, or if the page is blank, or logs or throws an error.
# It's skipped if Chromium doesn't start. To have it fail instead, as in CI, remove --skip-without-chromium.
cd "$(dirname "$0")/.." || exit

# screenshots.mjs removes Chromium's profile while Chromium's helpers may still be writing to it, and
# then fails with ENOTEMPTY. So start Chromium with another profile, and remove that a little later.
browser=${CHROME:-${CHROME_PATH:-$(command -v chromium)}}
if [ -n "$browser" ]; then
  mkdir -p tmp && scratch=$(mktemp -d "$PWD/tmp/play.XXXXXX") || exit
  trap 'sleep 1; rm -rf "$scratch"' EXIT
  cat > "$scratch/chromium" <<'END'
#!/bin/sh
for argument do
  shift
  case $argument in --user-data-dir=*) argument=--user-data-dir=$PLAY_PROFILE ;; esac
  set -- "$@" "$argument"
done
exec "$PLAY_BROWSER" "$@"
END
  chmod +x "$scratch/chromium"
  export PLAY_BROWSER="$browser" PLAY_PROFILE="$scratch/profile"
  export CHROME="$scratch/chromium" CHROME_PATH="$scratch/chromium"
fi

node "$STET_ROOT/web/browser/screenshots.mjs" --skip-without-chromium "$PROGRAM" tmp/frames.png
