#!/bin/sh
# A file that's too large for memory counts as one that can't be read. A simulated machine has no
# limit on memory, so this runs the built demo.
set -e

folder=$(mktemp -d)
trap 'rm -rf "$folder"' EXIT
stet build demo/main.stet -o "$folder/demo"
cd "$folder"

# expect CODE STDOUT STDERR ARGUMENT...
expect() {
  wanted="$1, $2, $3"
  shift 3
  code=0
  ./demo "$@" > out 2> err || code=$?
  got="$code, $(cat out), $(cat err)"
  if [ "$got" != "$wanted" ]; then
    printf 'demo %s\nwanted: %s\ngot: %.1000s\n' "$*" "$wanted" "$got"
    exit 1
  fi
}

# Makes a file of zeros that takes no room on the disk.
sparse() { dd if=/dev/null of="$1" bs=1 seek="$2" 2> /dev/null; }

echo '(kp|kt)' > ok.log
echo '(kp|kt)G' > bad.log
sparse big.log 4000000000000

ok_check='ok.log is possible, and it ends after the final whistle'
ok_audit='ok.log games: 1, bad: 0'
too_large="it's too large"

expect 1 "$ok_audit
bad.log game 1 is impossible at byte 7: a goal after the final whistle
bad.log stopped at game 1, bad: 1" "error: \"big.log\": $too_large" \
  --games --limit 1 ok.log big.log bad.log
expect 1 "$ok_check" "error: \"big.log\": $too_large" big.log ok.log
