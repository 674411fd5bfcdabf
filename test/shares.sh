#!/bin/sh
# Tries the README's program that ranks by share on drawn scores, and follows its advice on
# arithmetic that could overflow.
set -eu
. test/importers/project.sh

readme_block "Ranking by share" stet > src/main.stet
cp "$importers/share.tests" src/main.tests
stet test --thorough
rm src/main.tests

# None of its own code can panic.
sed -i '1i must only panic explicitly\n' src/main.stet
ship > exact

# With the obvious arithmetic it still ships, and `stet check -v` names the line that could overflow.
readme_block "Ranking by share" stet > src/main.stet
sed -i 's|games.won.mul_div(.* else 0|if games.played == 0 { 0 } else { games.won * 1000 / games.played }|' \
  src/main.stet
ship > obvious
diff exact obvious
line=$(grep -n '^fn share' src/main.stet | cut -d: -f1)
stet check -v 2>&1 | grep "^src/main.stet:$line:.*overflow guard"
