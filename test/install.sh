#!/bin/sh
# Adds the package to a new program as a user would, and runs the README's programs there. Some
# mistakes, such as an import from the project's root, only show from outside.
set -eu

package=$(pwd)
program=$(mktemp -d)
trap 'rm -rf "$program"' EXIT
cd "$program"

stet new . tool empty > /dev/null
stet add "$package" contests/standings
rm -f src/*.tests

# Runs the README's nth block of Stet.
run_example() {
  awk -v n="$1" '/^```$/ { inside = 0 } inside { print } /^```stet$/ { inside = (++seen == n) }' \
    "$package/README.md" > src/main.stet
  stet run src/main.stet
}

run_example 1 > printed
run_example 3 >> printed
run_example 4 >> printed
run_example 5 >> printed
diff - printed <<'END'
1. Ann 10
2. Bo 4
Ann led longest
Bo went ahead for good at 1970-01-07T00:00:00.000Z
Bo came back from 10 behind
Ann came back from 2 goals behind
Cy's best rank was 2
Ann finished 2 rounds on top
Ann led from round 1 to 2
1. Bo 5
2. Ann 5
END
