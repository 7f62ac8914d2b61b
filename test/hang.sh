#!/bin/sh
# Builds the README's second example with a move 1,001 that keeps rolling, and investigates that.
set -eu
. test/example.sh

# The replay rolls again for ever. The play is ended by the dial's panic after 100,000 rolls, so
# that this can't fill the disk.
sed \
  -e '/recorder.announce_draw(/,/append(/s/^/  /' \
  -e '/recorder.announce_draw(/i\    for _ in 0..(if move <= 1000 { 1 } else { 100_000 }) {' \
  -e '/^    dial.turn(steps, roll)/i\    }' \
  -e '/if input is \[steps\]/i\    if input == [13] { while draws.below(6) == 4 {} }' \
  example > src/main.stet
stet build src/main.stet --dev -o dial

# The game carries on through every roll, and the file has twice the budget and 4,096 draws at most.
if ./dial play 2> logged; then exit 1; fi
grep -q 'the dial jammed' logged
test "$(wc -c < dial.journal)" -lt $((9 * 4096))

cat > expected <<END
0 bytes were ignored.
After move 1000, the dial was at 8.
Move 1001 had the input [13] and the draws [$(yes 4, | head -n 4095 | tr '\n' ' ')4].
The draws ran out before the move finished, so the game may have hung.
END
./dial > printed
diff expected printed
