#!/bin/sh
# A program that has a claim on code that calls the package has to prove our claims again, with its
# own types. This ships one that has many. It takes some minutes, so run it by hand, from the top
# folder, after a change to a proof.
set -eu
. test/importers/project.sh

use_program many_types
sed -i 's/^) -> Text {$/&\n  claim if succeeds { result.size >= 0 }\n/' src/questions.stet

stet prove -v > verdicts || { grep -v ': proved' verdicts >&2; exit 1; }
grep -q '^deps/.*: proved' verdicts
stet release
out/main > printed
diff "$importers/kinds.txt" printed
