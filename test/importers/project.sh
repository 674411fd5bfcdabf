# Moves to a new project that has added the package, by the README's own commands. A script in the
# package's top folder reads this with `.`.

package=$(pwd)
importers=$package/test/importers
project=$(mktemp -d)
trap 'rm -rf "$project"' EXIT
cd "$project"

# Prints the first block in a language under one of the README's headings.
readme_block() {
  awk -v heading="## $1" -v fence='```'"$2" '
    inside && /^```$/ { exit }
    inside { print }
    /^## / { is_under = ($0 == heading) }
    is_under && $0 == fence { inside = 1 }
  ' "$package/README.md"
}

readme_block "Getting started" sh | sed 's/DIR/"$package"/' | package=$package sh -e > /dev/null

# The numbers of the README's blocks of Stet that are whole programs.
whole_examples() {
  awk '/^```stet$/ { ++seen } /^fn main/ { print seen }' "$package/README.md"
}

# Makes the README's nth block of Stet the project's program.
use_example() {
  awk -v n="$1" '/^```$/ { inside = 0 } inside { print } /^```stet$/ { inside = (++seen == n) }' \
    "$package/README.md" > src/main.stet
}

# Makes one of this folder's programs the project's.
use_program() {
  cp "$importers/questions.stet" src/
  cp "$importers/$1.stet" src/main.stet
}

# Proves and releases the program, and then runs what was released. Whether a proof is found can
# depend on the program's types, so one that has no claims mustn't have to prove any of ours again.
ship() {
  stet prove -v > verdicts || { cat verdicts >&2; exit 1; }
  if grep '^deps/.*: proved' verdicts >&2; then
    echo "the program had to prove those claims of the package's" >&2
    exit 1
  fi

  stet release >&2
  out/main
}
