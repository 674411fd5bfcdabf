#!/bin/sh
# Adds the package to a new program as a user would, and runs the README's first example there. Some
# mistakes, such as an import from the project's root, only show from outside.
set -eu

package=$(pwd)
program=$(mktemp -d)
trap 'rm -rf "$program"' EXIT
cd "$program"

stet new . tool empty > /dev/null
stet add "$package" contests/standings
rm -f src/*.tests
awk '/^```$/ && inside { exit } inside { print } /^```stet$/ { inside = 1 }' "$package/README.md" \
  > src/main.stet

stet run src/main.stet > printed
diff - printed <<'END'
1. Ann 10
2. Bo 4
Ann led longest
Bo went ahead for good at 1970-01-07T00:00:00.000Z
Bo came back from 10 behind
END
