#!/bin/sh
# Adds the package to a new project, and proves and runs the README's first example there. An
# importer has to prove some of the package's claims again for its own game, which no proof here
# would show.
set -eu

package=$(pwd)
project=$(mktemp -d)
trap 'rm -rf "$project"' EXIT
cd "$project"

stet new . tool empty
stet add "$package" games/retrace
rm -f src/main.tests

# First it's run just as it's shown.
awk '/^```/ { fences++; next } fences == 1' "$package/README.md" > example
cp example src/main.stet
stet run | grep -q '^Ten moves ago'

# Then its game is made as awkward as a Game may be: it can't be copied, and saving it logs.
# The program also gets the `must` line that the README advises.
printf 'must only panic explicitly\n\n' > src/main.stet
sed \
  -e 's/^data Dial /unique type Dial /' \
  -e 's/{ out.push(@angle) }$/{\n    Log.line("saving")\n    out.push(@angle)\n  }/' \
  example >> src/main.stet
grep -q '^unique type Dial' src/main.stet

stet prove --thorough
stet run > printed 2> logged
grep -q saving logged
grep -q '^Ten moves ago' printed
test "$(wc -l < printed)" -eq 1
