#!/bin/sh
# Starts Chromium for test/play.sh, with its profile in PLAY_PROFILE.
#
# The screenshot script kills Chromium and at once removes the profile folder that it made.
# Chromium's network process lives a moment longer and saves a file in the profile, so on a busy
# machine the removal fails with ENOTEMPTY. With the profile elsewhere, that folder stays empty.
for argument; do
  shift
  case $argument in --user-data-dir=*) argument=--user-data-dir=$PLAY_PROFILE ;; esac
  set -- "$@" "$argument"
done
exec "$PLAY_CHROME" "$@"
