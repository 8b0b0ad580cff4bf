#!/bin/sh
# Times a club's season of tournaments, and prints a checksum of each one's output.
# Usage: slow/season.sh PROGRAM [SCALE], where SCALE multiplies the rounds.
set -eu

program=$1
scale=${2:-1}
top=$(dirname "$0")/..
field=$(mktemp -d)
trap 'rm -r "$field"' EXIT

# The field has 40 robots: variations on the samples and on test/club/, and two of random bytes.
vary() {
  source=$1
  name=$(basename "$source" .asm)
  for n in $(seq "$2"); do
    case $n in
      1) edit='' ;;
      2) edit='s/, right/, left/; s/throttle, 3/throttle, 2/' ;;
      3) edit='s/1  *; margin/2/; s/throttle, 1/throttle, 2/; s/less a, [23]$/less a, 5/' ;;
      4) edit='s/, right/, left/; s/1  *; margin/3/; s/throttle, 1/throttle, 3/; s/add a, a/add a, 0/' ;;
    esac
    sed "$edit" "$source" > "$field/$n-$name.asm"
  done
}

for name in bull fox rock sumo; do vary "$top/robots/$name.asm" 4; done
for name in guard hunter matador crab; do vary "$top/test/club/$name.asm" 4; done
for name in tally shifter; do vary "$top/test/club/$name.asm" 2; done
for name in ponder idler; do vary "$top/test/club/$name.asm" 1; done
for n in 1 3; do
  awk -v x="$n" 'BEGIN {
    for (i = 0; i < 256; i++) { x = (x * 75 + 74) % 65537; print "byte", int(x / 7) % 256 }
  }' > "$field/$n-noise.asm"
done

run() {
  title=$1
  shift
  /usr/bin/time -f "$title: %e s, %M KB" "$program" tournament "$@" > "$field/output"
  cksum < "$field/output"
}

run pairs "$field"/*.asm --rounds $((1000 * scale))
run fours "$field"/1-*.asm $(ls "$field"/2-*.asm | head -n 7) --seats 4 --rounds $((10 * scale))
run list "$field"/*.asm --rounds $((100 * scale)) --list
