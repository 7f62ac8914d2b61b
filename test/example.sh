# Other scripts source this. It leaves them in a new project that imports the package, with the
# README's second example in the file `example`.
package=$(pwd)
project=$(mktemp -d)
trap 'rm -rf "$project"' EXIT
cd "$project"

stet new . tool empty
echo "  may edit dial.journal, previous.journal" >> package.stet
stet add "$package" games/retrace
rm -f src/main.tests
awk '/^```/ { fences++; next } fences == 3' "$package/README.md" > example
