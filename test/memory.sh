#!/bin/sh
# A file that's too large for memory counts as one that can't be read. A simulated machine has no
# limit on memory, so this runs the built demo.
set -e

folder=$(mktemp -d)
trap 'rm -rf "$folder"' EXIT
stet build demo/main.stet -o "$folder/demo"
cd "$folder"

# expect CODE STDOUT STDERR ARGUMENT...
expect() {
  wanted="$1, $2, $3"
  shift 3
  code=0
  ./demo "$@" > out 2> err || code=$?
  got="$code, $(cat out), $(cat err)"
  if [ "$got" != "$wanted" ]; then
    printf 'demo %s\nwanted: %s\ngot: %.1000s\n' "$*" "$wanted" "$got"
    exit 1
  fi
}

# Makes a file of zeros that takes no room on the disk.
sparse() { dd if=/dev/null of="$1" bs=1 seek="$2" 2> /dev/null; }

echo '(kp|kt)' > ok.log
echo '(kp|kt)G' > bad.log
sparse big.log 4000000000000

ok_check='ok.log is possible, and it ends after the final whistle'
ok_audit='ok.log games: 1, bad: 0'
too_large="it's too large"

expect 1 "$ok_audit
bad.log game 1 is impossible at byte 7: a goal after the final whistle
bad.log stopped at game 1, bad: 1" "error: \"big.log\": $too_large" \
  --games --limit 1 ok.log big.log bad.log
expect 1 "$ok_check" "error: \"big.log\": $too_large" big.log ok.log

# With this little memory, each way of filling it is quick to try. A file has half of it.
export STET_MEMORY=16M
room=8388608
sparse fits.log $room
sparse over.log $((room + 1))

unknown='impossible at byte 0: an unknown event after the final whistle'
expect 1 "fits.log is $unknown
fits.log is $unknown" '' fits.log fits.log

for options in '' '--games' '--games --limit 1'; do
  if [ -z "$options" ]; then ok=$ok_check; else ok=$ok_audit; fi
  expect 1 "$ok" "error: \"over.log\": $too_large" $options over.log ok.log

  # A pipe has no size to ask for.
  cat over.log | expect 1 "$ok" "error: \"/dev/stdin\": $too_large" $options /dev/stdin ok.log
done

# A file that fits may still have too many bad games. Each of these takes 2 bytes, and 40 to list.
most=$((room / 42))
yes G | head -n $most > most.log
yes G | head -n $((most + 1)) > many.log

too_many='error: many.log: its bad games are too many for memory, so give a lower --limit'
expect 1 "$ok_audit" "$too_many" --games many.log ok.log
expect 1 "$ok_audit" "$too_many" --games --limit 1000000000 many.log ok.log

test "$(./demo --games most.log | tail -n 1)" = "most.log games: $most, bad: $most"
test "$(./demo --games --limit $most many.log | tail -n 1)" \
  = "many.log stopped at game $most, bad: $most"
