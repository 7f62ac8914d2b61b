#!/bin/sh
# Builds the README's second example in a new project, lets it crash, and replays the crash from the
# file that it left.
set -eu
. test/example.sh

cat > expected <<'END'
0 bytes were ignored.
After move 1000, the dial was at 8.
Move 1001 had the input [13] and the draws [4].
END

crash_and_replay() {
  stet build src/main.stet --dev -o dial
  if ./dial play 2> crashed; then exit 1; fi
  if ./dial > printed 2> crashed_again; then exit 1; fi
  diff expected printed
  grep 'the dial jammed' crashed > first_panic
  grep 'the dial jammed' crashed_again | diff first_panic -
}

# First with one journal that's never replaced.
sed 's/if recorder.is_fresh_journal_due() {/if move > 1001 {/' example > src/main.stet
crash_and_replay
test "$(wc -c < dial.journal)" -gt 28000
cp dial.journal first.journal

# Then as it's written, which keeps the file short, and keeps the journal of the crash before.
cp example src/main.stet
crash_and_replay
test "$(wc -c < dial.journal)" -lt 8192
cmp first.journal previous.journal

# A game that journals can still use the `must` line that the README advises.
printf 'must only panic explicitly\n\n' | cat - example > src/main.stet
stet prove --thorough
