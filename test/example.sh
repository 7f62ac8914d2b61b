# Other scripts source this. It leaves them in a new project that imports the package, with the
# README's limits in package.stet and its second example in the file `example`.
package=$(pwd)
project=$(mktemp -d)
trap 'rm -rf "$project"' EXIT
cd "$project"

# Prints the README's nth block of code.
block() { awk -v n="$1" '/^```/ { fences++; next } fences == 2 * n - 1' "$package/README.md"; }

stet new . tool empty
sed -i '/^limits /,$d' package.stet
block 2 >> package.stet
stet add "$package" games/retrace
rm -f src/main.tests
block 3 > example
