#!/bin/sh
# Ships programs that have their own types of entrant and score, from a new project.
set -eu
. test/importers/project.sh

for program in teams dates own_equality; do
  use_program $program
  ship >> printed
done

diff - printed <<'END'
1. Albion 1, 1. Albion 2, won by nobody
1. Albion 2, 2. Albion 1, won by Albion 2 from 1970-01-02T00:00:00.000Z
1. Albion 1, 1. Albion 2, won by nobody
1. Albion 2, 2. Albion 1, won by Albion 2 from 1970-01-02T00:00:00.000Z
Rounds on top: 1 and 1
2027-03-02 won from 1970-01-15T00:00:00.000Z
No comeback
Leaders: ["Ann", "Bo"], and then ["Ann", "Bo"]
Leaders: ["Bo"], and then ["Ann"]
END

use_program many_types
ship > printed
diff "$importers/kinds.txt" printed
