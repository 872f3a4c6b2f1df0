#!/bin/sh
set -eu
# Plays the built program, $PROGRAM, in an empty folder.

expect_text() {
  grep -qF -- "$1" out || { echo "expected '$1', but got: $(tail -n 30 out)"; exit 1; }
}

# A whole game, which has to stop by itself although the input goes on.
{ printf 'pinch kettle, go\ngo\ngo\nwedge kettle kapok, leave\n'; yes go; } | "$PROGRAM" --seed 3 > out
expect_text 'Found my kettle 5 metres up the kapok tree'
expect_text 'Dry season 7'
expect_text 'THE EXPEDITION GOES HOME'

# A huge word, a huge number of orders, and bytes that aren't text.
{
  head -c 10000000 /dev/zero | tr '\0' x
  echo
  yes 'pinch kettle,' | head -n 100000 | tr -d '\n'
  printf '\n\377\033[2J\n'
} | "$PROGRAM" > out
expect_text "The pod doesn't know 'xxxxxxxxxxxxxxxxxxxxxxxx...'"
expect_text 'tries for the kettle'
expect_text "?[2j'"
expect_text 'admitting nothing'

# Input that can't be read is reported, and isn't taken for the player quitting.
code=0
"$PROGRAM" < . > out 2>&1 || code=$?
[ "$code" = 1 ] || { echo "expected exit code 1, but got $code"; exit 1; }
expect_text "can't read your orders"

# The week has to be on the screen before the game waits for orders.
mkfifo orders
"$PROGRAM" < orders > out &
exec 3> orders
tries=0
until grep -q 'Your orders' out || [ "$tries" = 100 ]; do
  sleep 0.1
  tries=$((tries + 1))
done
expect_text 'Your orders'
exec 3>&-
wait $!
